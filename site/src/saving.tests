// Work is kept in the browser, earlier saves still open, and play goes on if it can't be kept.
import test_tabs { css, open_blank_tab, open_tab, wait }
import ./helpers/names { first_box }
import ./helpers/playing { feet, grid, notes, type_in, voyage_of }

with test_tabs

test "work is kept through a reload, and while other voyages are open" {
  tab = open_tab("/")
  type_in(tab, first_box, "3")
  type_in(tab, "Birds on the crane on Monday", "12")
  tab.click("Notes")
  type_in(tab, "Redstarts on the cargo on Monday", "21")
  tab.click("Next voyage")
  expect tab.count(css(".entry")) == 0 and tab.is_disabled("Undo")
  tab.click("Gale")
  expect tab.count(css(".spot.count")) == 36 and tab.value("Voyage") == "1"

  tab.reload()
  expect tab.count(css(".spot.count")) == 36
  tab.click("Harbor")
  expect tab.value("Voyage") == "2"
  tab.click("Previous voyage")
  expect grid(tab, 1) == ["3 . 4 .", "4 . . 9", "7 . 12 ."] and tab.is_disabled("Previous voyage")
  expect notes(tab, "Redstarts on the cargo on Monday") == ["1", "2"]
}

test "play goes on when the browser can't save" {
  tab = open_tab("/")
  tab.set_storage_full(true)
  type_in(tab, first_box, "3")
  type_in(tab, "Redstarts on the cargo on Monday", "2")
  expect grid(tab, 1) == ["3 . 4 .", "4 2 . 9", "7 . . ."]
}

test "voyages can be opened when the browser can't save" {
  tab = open_blank_tab()
  tab.set_storage_full(true)
  tab.visit("/")
  for label in ["Next voyage", "Coast", "Harbor"] { tab.click(label) }
  expect voyage_of(tab) == "Harbor 2"
}

// The page wrote this when all tabs shared one voyage.
const save_with_one_voyage =
  `{"route":"gale","numbers":[["harbor",2],["gale",2]],"sheets":[[{"route":"harbor","number":1},`
    + `{"entries":[[{"species":"yellow","perch":"rigging","day":"monday"},3]],"notes":[],`
    + `"jottings":[[{"perch":"crane","day":"monday"},12]]}],[{"route":"gale","number":1},`
    + `{"entries":[],"notes":[[{"species":"yellow","perch":"rigging","day":"monday"},[2]]],`
    + `"jottings":[]}]]}`

test "a save from the earlier page opens on its voyage, with all of its sheets" {
  tab = open_blank_tab()
  tab.store(:local, "warblers", save_with_one_voyage)
  tab.visit("/")
  expect voyage_of(tab) == "Gale 2"
  tab.click("Previous voyage")
  expect notes(tab, first_box) == ["2"]
  for label in ["Harbor", "Previous voyage"] { tab.click(label) }
  expect grid(tab, 1) == ["3 . 4 .", "4 . . 9", "7 . 12 ."]
}

// The page wrote this before it had a slate.
const save_without_slate =
  `{"route":"harbor","numbers":[],"sheets":[[{"route":"harbor","number":1},`
    + `{"entries":[[{"species":"yellow","perch":"rigging","day":"monday"},3]],`
    + `"notes":[[{"species":"yellow","perch":"cargo","day":"monday"},[2]]],`
    + `"jottings":[[{"perch":"crane","day":"monday"},12]]}]]}`

test "a save from before the slate opens with its work, an empty slate and no notice" {
  tab = open_blank_tab()
  tab.store(:local, "warblers", save_without_slate)
  tab.visit("/")
  wait(1s)
  expect tab.texts(css(".entry, .jotting")) == ["3", "12"]
  expect notes(tab, "Yellow warblers on the cargo on Monday") == ["2"]
  expect feet(tab) == [] and tab.count(css(".toast")) == 0
}
