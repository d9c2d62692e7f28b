import test_tabs { BrowserTab, css, open_tab }
import ./helpers/names { first_box, more_yellow }
import ./helpers/playing { add, feet, hold, notes, pick, type_in }
import ./helpers/tabs { save_of, work_unheard }

with test_tabs

// One press fills the first box and this one, and the next press fills the other.
const also_filled = "Yellow warblers on the crane on Tuesday"
const filled_next = "Redstarts on the crane on Tuesday"

fn said(tab: BrowserTab) -> Text { tab.texts(css(".filled")).join("") }

// Each box's entry, or a dot for a blank.
fn counts_in(tab: BrowserTab, names: [Str]) -> Text {
  names.map(name => tab.texts(css("[aria-label='{name}'] .entry")).first() else ".").join(" ")
}

test "a press fills the boxes that were last blanks before it, and is one step of Undo" {
  tab = open_tab("/")
  boxes = [first_box, also_filled, filled_next]
  tab.press("f")
  expect counts_in(tab, boxes) == "3 1 ." and said(tab) == "Filled 2 boxes."
  expect tab.is_visible("4 of 12 counts settled")
  tab.press("f")
  expect counts_in(tab, boxes) == "3 1 1" and said(tab) == "Filled 1 box."
  for (label, left) in [("Undo", "3 1 ."), ("Undo", ". . ."), ("Redo", "3 1 .")] {
    tab.click(label)
    expect counts_in(tab, boxes) == left and said(tab) == ""
  }
}

test "a press that fills nothing is no step of Undo, and Fill can end the voyage" {
  tab = open_tab("/")
  last = ["Redstarts on the cargo on Monday"]
  for _ in 0..4 { tab.press("f") }
  expect tab.is_visible("7 of 12 counts settled") and counts_in(tab, last) == "2"
  tab.press("f")
  expect said(tab) == "Nothing to fill."
  tab.click("Undo")
  expect tab.is_visible("6 of 12 counts settled") and counts_in(tab, last) == "."
  tab.click("Redo")
  type_in(tab, "Redstarts in the rigging on Tuesday", "0")
  for message in ["Filled 2 boxes.", "Filled 1 box.", "Filled 1 box."] {
    tab.press("f")
    expect said(tab) == message
  }

  expect tab.is_visible("Land ho! Every tally matches.") and tab.is_disabled("Fill")
  (screen, saved) = (tab.screen(), save_of(tab))
  tab.press("f")
  expect tab.screen() == screen and save_of(tab) == saved
}

test "a held F makes entries once, and keeps the notes, the selection, the grouping and Notes" {
  tab = open_tab("/")
  for label in ["By perch", "Notes"] { tab.click(label) }
  type_in(tab, first_box, "23")
  tab.click("Birds aboard over all days")
  hold(tab, "f")
  expect counts_in(tab, [first_box, also_filled]) == "3 1" and tab.count(css(".entry")) == 2
  expect tab.texts(css(".caption strong")) == ["Birds aboard over all days"]
  expect tab.texts(css("caption"))[0] == "Rigging"
  expect tab.attribute("Notes", "aria-pressed") == "true"
  for label in [first_box, "Erase"] { tab.click(label) }
  expect notes(tab, first_box) == ["2", "3"]
}

test "a jotting plays no part, and a press that fills nothing leaves a hint open" {
  tab = open_tab("/")
  tab.click("Coast")
  type_in(tab, "Birds on the crane on Tuesday", "3")
  for key in ["h", "f"] { tab.press(key) }
  expect said(tab) == "Nothing to fill." and tab.count(css(".hint .nudge")) == 1
  type_in(tab, filled_next, "1")
  tab.press("f")
  expect counts_in(tab, ["Redstarts on the crane on Monday"]) == "4"
  type_in(tab, "Yellow warblers on the crane on Monday", "5")
  tab.press("f")
  expect counts_in(tab, ["Ceruleans on the crane on Monday"]) == "0"
  expect tab.texts(css(".jotting")) == ["3"]
}

test "the button closes a hint and keeps the slate's line, and another tab sees the entries" {
  (tab, other) = (open_tab("/"), open_tab("/"))
  add(tab, "Birds in the rigging on Monday")
  tab.press("h")
  expect tab.count(css(".hint")) == 1
  tab.click("Fill")
  expect tab.count(css(".hint")) == 0 and tab.count(css(".slate [aria-label^=Remove]")) == 1
  expect feet(tab) == ["Nothing is blank in this sum."]
  expect counts_in(other, [first_box, also_filled]) == "3 1" and said(other) == ""
  other.reload()
  expect counts_in(other, [first_box, also_filled]) == "3 1"
}

test "the message stays through a regrouping, and goes for good once the player moves on" {
  set_time_limit(120s)
  (tab, other) = (open_tab("/"), open_tab("/"))
  for key in ["f", "g", "n"] { tab.press(key) }
  expect said(tab) == "Filled 2 boxes."
  match each("spot", "comparison", "note", "voyage", "other tab") {
    "spot" => for name in [also_filled, first_box] { pick(tab, name) }
    "comparison" => for _ in 0..2 { pick(tab, more_yellow) }
    "note" => for key in ["5", "control+z"] { tab.press(key) }
    "voyage" => for label in ["Coast", "Harbor"] { tab.click(label) }
    else => for key in ["5", "control+z"] { other.press(key) }
  }

  expect said(tab) == "" and counts_in(tab, [first_box, also_filled]) == "3 1"
}

test "a wrong entry is trusted and kept, and a last blank that no count fits stays blank" {
  tab = open_tab("/")
  (wrong, last) = ("Redstarts on the crane on Monday", "Redstarts on the cargo on Monday")
  type_in(tab, wrong, "6")
  tab.press("f")
  expect counts_in(tab, [wrong, last, first_box]) == "6 . 3"
  tab.click("Undo")
  type_in(tab, wrong, "1")
  tab.press("f")
  expect counts_in(tab, [wrong, last, first_box]) == "1 4 3"
}

test "a press that fills nothing leaves Redo alone" {
  tab = open_tab("/")
  tab.click("Coast")
  type_in(tab, filled_next, "1")
  for key in ["control+z", "f"] { tab.press(key) }
  expect said(tab) == "Nothing to fill." and tab.is_disabled("Undo")
  tab.click("Redo")
  expect counts_in(tab, [filled_next]) == "1"
}

test "a tab that's behind doesn't fill over another's entry, and its Undo keeps that entry" {
  tab = open_tab("/")
  work_unheard(tab, other => type_in(other, first_box, "6"))
  tab.press("f")
  expect counts_in(tab, [first_box, also_filled]) == "6 1" and said(tab) == "Filled 1 box."
  tab.click("Undo")
  expect counts_in(tab, [first_box, also_filled]) == "6 ." and tab.is_disabled("Undo")
}
