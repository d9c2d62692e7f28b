// Regrouping never changes an entry or a note.
import test_tabs { css, open_tab }
import ./helpers/names { first_box }
import ./helpers/playing { grid, notes, type_in }
import ./helpers/tabs { save_of }

with test_tabs

test "regrouping moves entries, notes and jottings with their birds, and changes none" {
  tab = open_tab("/")
  type_in(tab, "Redstarts on the cargo on Monday", "2")
  type_in(tab, "Birds in the rigging over all days", "10")
  tab.click("Notes")
  type_in(tab, "Yellow warblers on the crane on Tuesday", "510")
  by_day = [grid(tab, 1), grid(tab, 2), grid(tab, 3)]

  tab.press("g")
  expect grid(tab, 2)[0] == "4 2 . 9" and grid(tab, 3)[2] == "10 . . 28"
  expect notes(tab, "Yellow warblers on the crane on Tuesday") == ["0", "1", "5"]
  tab.press("g")
  expect grid(tab, 2)[1] == "2 . ." and grid(tab, 1)[2] == "7 3 10"
  expect tab.is_focused("Yellow warblers on the crane on Tuesday")
  tab.press("g")
  expect [grid(tab, 1), grid(tab, 2), grid(tab, 3)] == by_day
  expect notes(tab, "Yellow warblers on the crane on Tuesday") == ["0", "1", "5"]
  expect tab.count(css(".notes")) == 1
}

test "no way of regrouping changes what's saved, with Notes on or off, whatever is selected" {
  set_time_limit(120s)
  (entered, noted) = ("Redstarts on the cargo on Monday", "Redstarts on the crane on Monday")
  jotted = "Birds on the crane on Monday"
  tab = open_tab("/")
  type_in(tab, entered, "2")
  type_in(tab, jotted, "12")
  tab.click("Notes")
  type_in(tab, noted, "35")
  if each(false, true) { tab.click("Notes") }
  saved = save_of(tab)

  for spot in [entered, noted, jotted, first_box] {
    tab.click(spot)
    for (way, title) in [("g", "Yellow"), ("g", "Rigging"), ("g", "Monday")] {
      tab.press(way)
      expect tab.texts(css("caption"))[0] == title and save_of(tab) == saved
    }

    for (way, title) in [("By perch", "Rigging"), ("By species", "Yellow"), ("By day", "Monday")] {
      tab.click(way)
      expect tab.texts(css("caption"))[0] == title and save_of(tab) == saved
    }

    for (way, title) in [("end", "Rigging"), ("left", "Yellow"), ("home", "Monday")] {
      tab.press(way)
      expect tab.texts(css("caption"))[0] == title and save_of(tab) == saved
    }
  }
}
