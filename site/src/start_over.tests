// Start over asks first.
import test_tabs { BrowserTab, css, open_tab, role }
import ./helpers/names { first_box, second_box }
import ./helpers/playing { clear_sheet, entries, hold, type_in, voyage_of }
import ./helpers/tabs { work_unheard }

with test_tabs

fn is_asking(tab: BrowserTab) -> Bool { tab.count(css("dialog")) == 1 }

test "the sheet is kept unless the player agrees, and a clearing can be undone" {
  tab = open_tab("/")
  type_in(tab, first_box, "3")
  tab.click("Start over")
  expect tab.is_visible("Start over on Harbor, voyage 1?") and tab.is_focused("Keep my work")
  tab.press("5")
  each(tab.press("escape"), tab.press("enter"), tab.click("Keep my work"))
  expect not is_asking(tab) and entries(tab) == ["3"]
  tab.reload()
  expect entries(tab) == ["3"]
  clear_sheet(tab)
  expect entries(tab) == []
  each(tab.click("Undo"), tab.press("control+z"))
  expect entries(tab) == ["3"]
}

test "the game's keys do nothing while it's asking, and Escape leaves a hint open" {
  set_time_limit(120s)
  tab = open_tab("/")
  for key in ["2", "3", "4", "control+z", "h"] { tab.press(key) }
  tab.click(first_box)
  shown = tab.texts(css("main"))
  tab.click("Start over")
  for key in ["5", "backspace", "delete", "n", "g", "h", "right", "control+y", "control+z"] {
    tab.press(key)
    expect is_asking(tab) and tab.texts(css("main")) == shown
  }

  hold(tab, "escape")
  expect not is_asking(tab) and tab.texts(css("main")) == shown
  expect tab.attribute("Notes", "aria-pressed") == "false"
}

test "neither a double click nor a held Enter answers the question" {
  tab = open_tab("/")
  type_in(tab, first_box, "3")
  tab.focus("Start over")
  each(tab.double_click(role(:button, "Start over")), hold(tab, "enter"))
  expect is_asking(tab)
  tab.press("escape")
  expect entries(tab) == ["3"]
}

test "nor does a double click when the question puts its Clear button under the pointer" {
  tab = open_tab("/")
  tab.resize(390, 394)
  tab.press("3")
  button = tab.bounding_box("Start over")
  tab.double_click(role(:button, "Start over"))
  expect tab.bounding_box("Clear the sheet").overlaps(button) and entries(tab) == ["3"]
}

test "the question closes if another tab changes that sheet" {
  (tab, other) = (open_tab("/"), open_tab("/"))
  type_in(tab, first_box, "3")
  tab.click("Start over")
  type_in(other, second_box, "2")
  expect not is_asking(tab) and tab.is_disabled("Undo")
  expect entries(tab) == ["3", "2"] and entries(other) == ["3", "2"]
}

test "a note or a jotting in another tab closes it too" {
  (tab, other) = (open_tab("/"), open_tab("/"))
  type_in(tab, first_box, "3")
  tab.click("Start over")
  other.click("Notes")
  type_in(other, each(second_box, "Birds on the crane on Monday"), "2")
  expect not is_asking(tab) and entries(tab) == ["3"]
}

test "work that the tab hasn't heard of by the time that the player agrees isn't cleared" {
  tab = open_tab("/")
  type_in(tab, first_box, "3")
  tab.click("Start over")
  work_unheard(tab, other => type_in(other, second_box, "2"))
  tab.click("Clear the sheet")
  expect entries(tab) == ["3", "2"] and tab.is_disabled("Undo")
}

test "the question outlasts work on another voyage, and clears only the one that it names" {
  (tab, other) = (open_tab("/"), open_tab("/"))
  for label in ["Coast", "Next voyage", "7", "Start over"] { tab.click(label) }
  for label in ["Next voyage", "8"] { other.click(label) }
  expect tab.is_visible("Start over on Coast, voyage 2?")
  tab.click("Clear the sheet")
  expect entries(tab) == [] and entries(other) == ["8"]
}

// On some phones a tap on a button leaves the focus in the field, until the question takes it.
test "the question closes if a number that was still being typed changes the voyage" {
  tab = open_tab("/")
  type_in(tab, first_box, "3")
  tab.type("Voyage", "2")
  tab.fire_event("Start over", "click")
  expect not is_asking(tab) and voyage_of(tab) == "Harbor 2"
  tab.click("Previous voyage")
  expect entries(tab) == ["3"]
}
