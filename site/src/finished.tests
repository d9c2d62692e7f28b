// A finished table stays finished, even in a tab that hasn't heard that it is.
import test_tabs { BrowserTab, css, open_tab, role }
import ./helpers/names { first_box, last_box, missing_total, second_box }
import ./helpers/playing {
  add, clear_sheet, enter_all_but_last, feet, finish_by_hints, grid, strike, type_in,
}
import ./helpers/tabs { save_of, work_unheard }

with test_tabs

test "a finished table is safe from a stray key, and stays finished" {
  tab = open_tab("/")
  enter_all_but_last(tab)
  type_in(tab, last_box, "17")
  for key in ["backspace", "h"] { tab.press(key) }
  expect grid(tab, 2)[1] == "0 1 1 2" and tab.is_disabled("Hint")
  tab.click("Sail on")
  expect tab.value("Voyage") == "2" and tab.count(css(".landfall")) == 0
  tab.click("Previous voyage")
  tab.click("Try a harder route")
  expect tab.count(css(".spot.count")) == 18
}

test "a finished table's slate is locked, until Undo reopens the table" {
  tab = open_tab("/")
  add(tab, "Birds on the crane on Tuesday")
  enter_all_but_last(tab)
  tab.click("Enter 1")
  saved = save_of(tab)
  tab.click("Birds on the crane on Tuesday")
  for key in ["+", "-", "-"] { strike(tab, key) }
  expect feet(tab) == ["Nothing is blank in this sum."] and save_of(tab) == saved
  for label in ["Add", "Subtract", "Remove line 1", "Wipe the slate"] {
    expect tab.is_disabled(label)
  }

  for label in ["Undo", "Add"] { tab.click(label) }
  expect feet(tab) == ["2a is 2"]
}

test "Start over reopens a finished table, and Undo brings it back locked" {
  set_time_limit(120s)
  tab = open_tab("/")
  finish_by_hints(tab)
  tab.reload()
  expect tab.is_disabled("Undo")
  clear_sheet(tab)
  expect tab.texts(css(".progress")) == ["2 of 12 counts settled"]
  tab.click("Undo")
  expect tab.texts(css(".progress")) == ["Every tally matches"]
  type_in(tab, first_box, "9")
  expect grid(tab, 1)[0] == "3 4 4 11"
  tab.click("Redo")
  expect tab.texts(css(".progress")) == ["2 of 12 counts settled"]
}

test "the slate is locked in a tab that hasn't yet heard that the table is finished" {
  tab = open_tab("/")
  add(tab, "Birds on the crane on Tuesday")
  ahead = work_unheard(tab, other => {
    enter_all_but_last(other)
    other.click("Enter 1")
  })

  tab.click(each("Subtract", "Remove line 1", "Wipe the slate"))
  expect save_of(tab) == save_of(ahead)
  expect tab.count(css(".landfall")) == 1
}

fn press_keys(tab: BrowserTab, keys: [Str]) {
  for key in keys { tab.press(key) }
}

test "a tab that hasn't heard that the table is finished can't write on it" {
  set_time_limit(120s)
  tab = open_tab("/")
  type_in(tab, first_box, "3")
  other = work_unheard(tab, finish_by_hints)
  each(
    tab.press("9"),
    tab.press("backspace"),
    press_keys(tab, ["n", "2"]),
    type_in(tab, missing_total, "9"),
  )
  other.store(:local, "warblers", save_of(tab))
  for either in [tab, other] {
    for _ in 0..2 {
      expect either.texts(css(".progress")) == ["Every tally matches"]
      expect grid(either, 1) == ["3 4 4 11", "4 2 3 9", "7 6 7 20"]
      either.reload()
    }
  }
}

// The keys and then the buttons that are pressed, on a sheet with a wrong entry, a sum that offers
// a wrong count, and a box selected that's blank. Some would change nothing on that sheet.
const attempts: List<(List<Text>, List<Text>)> = [
  (["9"], []),
  (["n", "2"], []),
  (["backspace"], []),
  (["f"], []),
  (["h"], []),
  (["control+z"], []),
  ([], ["0"]),
  ([], [second_box, "1"]),
  ([], [second_box, "Erase"]),
  ([], [missing_total, "9"]),
  ([], [missing_total, "Erase"]),
  ([], ["Enter 4"]),
  ([], ["Redstarts aboard on Monday", "Add"]),
  ([], ["Remove line 1"]),
  ([], ["Wipe the slate"]),
  ([], ["Start over", "Clear the sheet"]),
]

fn expect_finished_as_it_was(tab: BrowserTab, other: BrowserTab) {
  expect save_of(tab) == save_of(other)
  expect tab.texts(css(".progress")) == ["Every tally matches"] and tab.is_disabled("Undo")
}

test "whatever that tab tries, nothing is saved, and it shows the table finished" {
  set_time_limit(120s)
  tab = open_tab("/")
  type_in(tab, second_box, "1")
  for label in ["Redstarts aboard on Monday", "Add", first_box] { tab.click(label) }
  other = work_unheard(tab, finish_by_hints)
  (keys, buttons) = each(attempts)
  for key in keys { tab.press(key) }
  for button in buttons { tab.click(role(:button, button)) }
  expect_finished_as_it_was(tab, other)
}

test "that's so for each button of a hint that was already open" {
  set_time_limit(120s)
  tab = open_tab("/")
  (keys, button) = each(("h", "Show the working"), ("hh", "Enter 3"), ("5h", "Erase it"))
  for key in keys.chars { tab.press("{key}") }
  other = work_unheard(tab, finish_by_hints)
  tab.click(button)
  expect_finished_as_it_was(tab, other)
}
