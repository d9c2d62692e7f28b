// Each tab has its own voyage.
import test_tabs { css, open_tab }
import ./helpers/names { first_box, second_box }
import ./helpers/playing { entries, type_in, voyage_of }
import ./helpers/tabs { work_unheard }

with test_tabs

test "opening a voyage moves only that tab, and a reload neither moves a tab nor is a choice" {
  (tab, other) = (open_tab("/"), open_tab("/"))
  type_in(tab, first_box, "3")
  other.click("Gale")
  type_in(other, first_box, "2")
  expect voyage_of(tab) == "Harbor 1" and entries(tab) == ["3"]
  tab.click("Undo")
  expect tab.count(css(".entry")) == 0 and entries(other) == ["2"]

  tab.reload()
  expect voyage_of(tab) == "Harbor 1"
  newest = open_tab("/")
  expect voyage_of(newest) == "Gale 1" and entries(newest) == ["2"]
}

test "a tab that has never chosen or written anything keeps its voyage too" {
  other = open_tab("/")
  other.click("Coast")
  tab = open_tab("/")
  other.click("Next voyage")
  tab.reload()
  expect voyage_of(tab) == "Coast 1"
}

test "a route's button goes to its last chosen voyage, unless the tab is already on that route" {
  (tab, other) = (open_tab("/"), open_tab("/"))
  for label in ["Next voyage", "Coast"] { other.click(label) }
  type_in(tab, first_box, "3")
  tab.click("Harbor")
  expect voyage_of(tab) == "Harbor 1" and tab.is_enabled("Undo")
  expect voyage_of(open_tab("/")) == "Coast 1"

  for label in ["Coast", "Harbor"] { tab.click(label) }
  expect voyage_of(tab) == "Harbor 2" and voyage_of(open_tab("/")) == "Harbor 2"
}

test "a tab that's behind on another voyage keeps its Undo, and finds the latest choice" {
  tab = open_tab("/")
  type_in(tab, first_box, "34")
  work_unheard(tab, other => {
    for label in ["Coast", "Next voyage", "7"] { other.click(label) }
  })

  if each(true, false) {
    tab.click("Undo")
    expect entries(tab) == ["3"] and tab.is_enabled("Undo") and tab.is_enabled("Redo")
  }

  tab.click("Coast")
  expect voyage_of(tab) == "Coast 2" and entries(tab) == ["7"]
}

test "nothing that another tab does on another voyage changes this one" {
  set_time_limit(120s)
  (tab, other) = (open_tab("/"), open_tab("/"))
  type_in(tab, second_box, "25")
  for key in ["control+z", "h", "h", "down"] { tab.press(key) }
  shown = tab.texts(css("main"))
  writing: List<Text> = [
    "7", "Undo", "Redo", "Erase", "Notes", "4", "Start over", "Clear the sheet",
  ]
  for label in ["Next voyage", "Coast"] + writing {
    other.click(label)
    expect voyage_of(tab) == "Harbor 1" and tab.texts(css("main")) == shown
    expect tab.is_focused("Redstarts in the rigging on Monday") and tab.is_visible("Enter 3")
    expect tab.is_enabled("Undo") and tab.is_enabled("Redo")
  }
}
