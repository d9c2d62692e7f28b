import test_tabs { BrowserTab, css, open_tab }
import ../helpers/names { last_box }
import ../helpers/playing { enter_all_but_last, finish_by_hints, go_to_voyage, type_in, voyage_of }

with test_tabs

test "the voyage ends when every tally matches, and not when the grids are merely full" {
  tab = open_tab("/")
  expect tab.texts(css(".progress")) == ["2 of 12 counts settled"]
  enter_all_but_last(tab)
  expect tab.texts(css(".progress")) == ["11 of 12 counts settled"]
  type_in(tab, last_box, "2")
  expect tab.texts(css(".progress")) == ["4 tallies don't match"]
  expect tab.count(css(".landfall")) == 0 and tab.count(css(".island")) == 0

  tab.press("1")
  expect tab.texts(css(".progress")) == ["Every tally matches"] and tab.count(css(".island")) == 1
  expect tab.is_visible("You counted 28 warblers over 2 days.")
  expect tab.texts(css(".landfall b")) == ["17", "11"]
}

test "a table that fits every total but not the comparison isn't the answer" {
  tab = open_tab("/")
  enter_all_but_last(tab)
  type_in(tab, "Yellow warblers in the rigging on Tuesday", "2")
  type_in(tab, "Yellow warblers on the cargo on Tuesday", "3")
  type_in(tab, "Redstarts in the rigging on Tuesday", "1")
  type_in(tab, "Redstarts on the cargo on Tuesday", "0")
  type_in(tab, last_box, "1")
  expect tab.texts(css(".progress")) == ["1 tally doesn't match"]
    and tab.count(css(".landfall")) == 0
}

fn finish_voyage(route: Str, number: Str) -> BrowserTab {
  tab = open_tab("/")
  go_to_voyage(tab, route, number)
  finish_by_hints(tab)
  expect tab.is_visible("Land ho! Every tally matches.")
  tab
}

test "a route's last voyage only offers a harder route" {
  set_time_limit(120s)
  tab = finish_voyage("Harbor", "999")
  expect tab.texts(css(".landfall button")) == ["Try a harder route"]
  tab.click("Try a harder route")
  expect voyage_of(tab) == "Coast 1"
}

test "the hardest route only offers to sail on, and its last voyage offers nothing" {
  set_time_limit(120s)
  number = each("1", "999")
  offers: List<Text> = if number == "1" { ["Sail on"] } else { [] }
  expect finish_voyage("Gale", number).texts(css(".landfall button")) == offers
}
