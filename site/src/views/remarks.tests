import test_tabs { css, open_tab }
import ../helpers/playing { type_in }

with test_tabs

test "a comparison lights its two sides, while it's pointed at or pressed" {
  tab = open_tab("/")
  expect tab.texts(css(".remark .words"))
    == ["More yellow warblers than redstarts in the rigging over all days."]
  tab.hover(css(".remark"))
  expect tab.count(css(".spot.lit")) == 2 and tab.count(css(".spot.fewer")) == 2
  expect tab.count(css(".lit[aria-label^='Yellow warblers in the rigging']")) == 2
  expect tab.count(css(".fewer[aria-label^='Redstarts in the rigging']")) == 2
  tab.hover(css("h1"))
  expect tab.count(css(".spot.fewer")) == 0

  tab.click(css(".remark"))
  tab.hover(css("h1"))
  expect tab.count(css(".spot.fewer")) == 2
  tab.click("Redstarts on the cargo on Monday")
  expect tab.count(css(".spot.fewer")) == 0
}

test "its thumbnail follows the grouping" {
  tab = open_tab("/")
  expect tab.count(css(".footprint .added[y='0']")) == 2
    and tab.count(css(".footprint .subtracted[y='7']")) == 2
  tab.click("By species")
  expect tab.count(css(".footprint .added[x='0']")) == 2
    and tab.count(css(".footprint .subtracted[x='25']")) == 2
}

test "a tie breaks a comparison" {
  tab = open_tab("/")
  type_in(tab, "Yellow warblers in the rigging on Monday", "3")
  type_in(tab, "Redstarts in the rigging on Tuesday", "0")
  expect tab.attribute(css(".remark"), "data-standing") == "open"
  type_in(tab, "Yellow warblers in the rigging on Tuesday", "1")
  expect tab.attribute(css(".remark"), "data-standing") == "broken"
  tab.press("2")
  expect tab.attribute(css(".remark"), "data-standing") == "met"
}

test "a comparison is marked while a count on either side is selected" {
  tab = open_tab("/")
  expect tab.count(css(".remark.related")) == 1
  tab.click("Redstarts on the cargo on Tuesday")
  expect tab.count(css(".remark.related")) == 0
  tab.click("Redstarts in the rigging on Tuesday")
  expect tab.count(css(".remark.related")) == 1
}
