import test_tabs { css, open_tab }
import ./helpers/playing { add }

with test_tabs

test "a line that a key takes from under the pointer leaves nothing lit" {
  tab = open_tab("/")
  add(tab, "Birds in the rigging on Monday")
  tab.click("Redstarts on the cargo on Tuesday")
  tab.press("h")
  (line, key) = each((".hint li", "h"), (".slate .line:first-child", "control+z"))
  tab.hover(css(line))
  expect tab.count(css(".spot.lit")) == 2
  tab.press(key)
  expect tab.count(css(line)) == 0 and tab.count(css(".spot.lit")) == 0
}

test "a hint that closes under the pointer leaves nothing lit" {
  tab = open_tab("/")
  tab.click("Hint")
  tab.hover(css(".hint li"))
  expect tab.count(css(".spot.lit")) == 2
  tab.press("3")
  expect tab.count(css(".spot.lit")) == 0
}
