// Filling the slate's sums.
import test_tabs { BrowserTab, css, open_tab }
import ./helpers/names { first_box, monday_rigging, more_yellow, tuesday_rigging }
import ./helpers/playing { add, clear_sheet, feet, hold, pick, strike, subtract, type_in }
import ./helpers/tabs { save_of, work_unheard }

with test_tabs

fn reason_shown(tab: BrowserTab) -> Text { tab.texts(css(".refusal")).join("") }

test "the keys and the buttons put the pressed comparison in, or else the selected total" {
  tab = open_tab("/")
  type_in(tab, first_box, "3")
  pick(tab, tuesday_rigging)
  tab.hover(css(".remark"))
  hold(tab, "+")
  expect feet(tab) == ["a + b is 3"]
  pick(tab, more_yellow)
  tab.press("-")
  expect feet(tab) == ["2a is at most 1"]
  tab.click("Add")
  expect feet(tab) == ["a + b is 3"]
  pick(tab, more_yellow)
  tab.click("Subtract")
  expect feet(tab) == []
}

test "a plus may need Shift, but a browser's own zoom keys put nothing in" {
  tab = open_tab("/")
  pick(tab, monday_rigging)
  modifier = each("shift", "control")
  tab.key_down(modifier)
  strike(tab, "+")
  tab.key_up(modifier)
  tab.press("control+-")
  expect feet(tab).size == if modifier == "shift" { 1 } else { 0 }
}

test "a held key makes one line, a ninth is refused, and a hint stays open throughout" {
  tab = open_tab("/")
  tab.press("h")
  pick(tab, monday_rigging)
  hold(tab, "-")
  expect feet(tab) == ["−a is −3"]
  for _ in 0..7 { tab.press("-") }
  expect feet(tab) == ["−8a is −24"] and reason_shown(tab) == ""
  tab.press("-")
  expect feet(tab) == ["−8a is −24"] and reason_shown(tab) == "A sum holds eight lines at most."
  tab.click("Undo")
  expect feet(tab) == ["−7a is −21"] and reason_shown(tab) == ""
  expect tab.count(css(".hint .nudge")) == 1 and tab.count(css(".hint .working")) == 0
}

test "a count, a photograph and a missing total are each refused, with the reason" {
  tab = open_tab("/")
  type_in(tab, "Birds on the crane on Monday", "4")
  type_in(tab, "Redstarts on the cargo on Monday", "2")
  saved = save_of(tab)
  for (name, reason) in [
    (first_box, "A count can't"),
    ("Redstarts in the rigging on Monday", "A photograph can't"),
    ("Redstarts on the cargo on Monday", "A count can't"),
    ("Birds on the crane on Monday", "A missing total can't"),
    ("Birds on the cargo on Monday", "A missing total can't"),
  ] {
    pick(tab, name)
    expect reason_shown(tab) == ""
    tab.click("Add")
    expect reason_shown(tab).starts_with(reason) and save_of(tab) == saved
  }

  tab.click("Undo")
  expect tab.count(css(".entry")) == 0
}

test "a comparison that goes the other way is refused, and taken in the other sum" {
  tab = open_tab("/")
  tab.click("Gale")
  add(tab, "More redstarts than blackpolls aboard over all days")
  before = feet(tab)
  subtract(tab, "More birds in the rigging than on the cargo on Tuesday")
  expect reason_shown(tab) == "A sum's comparisons must be all added or all subtracted."
  expect feet(tab) == before
  for label in ["Second sum", "Subtract"] { tab.click(label) }
  expect reason_shown(tab) == "" and feet(tab).size == 2 and feet(tab)[1].ends_with("is at most 1")
}

test "the sums are saved with their voyage, shared by tabs, and cleared by Start over" {
  (tab, other) = (open_tab("/"), open_tab("/"))
  other.click("Second sum")
  add(tab, monday_rigging)
  expect feet(tab) == ["a is 3"] and feet(other) == ["a is 3"]
  expect tab.attribute("First sum", "aria-pressed") == "true"
  for either in [tab, other] { either.reload() }
  expect feet(tab) == ["a is 3"] and feet(other) == ["a is 3"]
  for label in ["Second sum", "Next voyage"] { other.click(label) }
  expect feet(other) == [] and other.attribute("First sum", "aria-pressed") == "true"
  clear_sheet(tab)
  expect feet(tab) == []
  tab.click("Undo")
  expect feet(tab) == ["a is 3"]
}

test "a tab that's behind adds to the newest sum, or says why it can't" {
  tab = open_tab("/")
  type_in(tab, "Redstarts on the cargo on Monday", "2")
  lines = each(7, 8)
  pick(tab, monday_rigging)
  ahead = work_unheard(tab, other => {
    pick(other, monday_rigging)
    for _ in 0..lines { strike(other, "+") }
  })

  strike(tab, "+")
  expect feet(tab) == ["8a is 24"] and (reason_shown(tab) != "") == (lines == 8)

  // Undo can't go back past the other tab's work.
  for _ in 0..2 { tab.press("control+z") }
  expect save_of(tab) == save_of(ahead)
}

test "a saved line that isn't one of the voyage's tallies is ignored" {
  tab = open_tab("/")
  add(tab, monday_rigging)
  tab.store(:local, "warblers", save_of(tab).replace(",7]", ",8]"))
  expect feet(tab) == [] and tab.is_enabled("Start over")
}
