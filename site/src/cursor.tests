// A digit goes to the selected spot, so no other spot may have the focus and its ring.
import test_tabs { css, open_tab }
import ./helpers/names { first_box }

with test_tabs

const start = "Redstarts on the cargo on Tuesday"

test "whichever keys are pressed on the grids, the focus is on the selected spot" {
  set_time_limit(120s)
  keys = ["h", "escape", "g", "n", "7", "backspace", "left", "enter", "control+z"]
  tab = open_tab("/")
  opening = each(keys)
  for key in keys {
    tab.click(start)
    for pressed in [opening, key] {
      tab.press(pressed)
      expect tab.is_focused(css(".spot.selected"))
    }
  }
}

test "the focus and the cursor stay together, whichever of them something else moves" {
  (tab, other) = (open_tab("/"), open_tab("/"))
  tab.click(start)
  each(other.click("Next voyage"), other.click("Coast"), tab.focus("Birds on the crane on Monday"))

  expect tab.is_focused(css(".spot.selected"))
}

test "the cursor doesn't take the focus from another control" {
  tab = open_tab("/")
  tab.click(start)
  control = each("Hint", "Next voyage", "Coast")
  tab.click(control)
  expect tab.is_focused(control)
}

test "a smaller table doesn't leave the cursor or a pressed comparison behind" {
  tab = open_tab("/")
  tab.click("Gale")
  tab.click("Blackpolls on the crane on Wednesday")
  tab.click(css("li:first-child .remark"))
  tab.click("Harbor")
  expect tab.texts(css(".caption strong")) == [first_box] and tab.count(css(".spot.lit")) == 0
}
