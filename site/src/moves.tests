import test_tabs { open_tab }
import ./helpers/names { first_box }
import ./helpers/playing { clear_sheet, grid, type_in }

with test_tabs

const photographed = "Yellow warblers on the crane on Monday"

test "a count can be typed or tapped, replaced and erased" {
  tab = open_tab("/")
  tab.press("7")
  tab.click("Redstarts on the cargo on Tuesday")
  tab.click("0")
  expect grid(tab, 1)[0] == "7 . 4 ." and grid(tab, 2)[1] == ". 0 . ."
  tab.click("Erase")
  type_in(tab, first_box, "3")
  expect grid(tab, 1)[0] == "3 . 4 ." and grid(tab, 2)[1] == ". . . ."
  tab.press("delete")
  expect grid(tab, 1)[0] == ". . 4 ."
}

test "the crew's tallies can't be written over" {
  tab = open_tab("/")
  for name in [photographed, "Redstarts aboard on Monday"] {
    type_in(tab, name, "1")
    tab.press("backspace")
    expect tab.is_disabled("1")
  }

  expect grid(tab, 1) == [". . 4 .", "4 . . 9", "7 . . ."] and tab.is_disabled("Undo")
}

test "undo goes back one real change at a time, even past starting over" {
  tab = open_tab("/")
  type_in(tab, first_box, "133")
  tab.click("By perch")
  tab.click("By day")
  clear_sheet(tab)
  expect grid(tab, 1)[0] == ". . 4 ." and tab.is_disabled("Start over")
  tab.click("Undo")
  expect grid(tab, 1)[0] == "3 . 4 ."
  tab.press("control+z")
  expect grid(tab, 1)[0] == "1 . 4 ."
  tab.click("Redo")
  expect grid(tab, 1)[0] == "3 . 4 ."
}
