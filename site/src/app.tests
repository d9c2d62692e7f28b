import test_tabs { css, open_tab, wait }
import ./helpers/playing { grid, outlast_double_click, type_in }

with test_tabs

test "README.md's example plays as it's shown" {
  tab = open_tab("/")
  expect grid(tab, 1) == [". . 4 .", "4 . . 9", "7 . . ."] and grid(tab, 3)[0] == ". . 5 ."
  tab.press("3")
  type_in(tab, "Yellow warblers on the crane on Tuesday", "1")
  tab.press("f")
  expect tab.is_visible("Filled 1 box.") and grid(tab, 2) == [". . 1 .", ". . 1 .", "3 3 2 ."]
  tab.press("h")
  expect tab.texts(css(".hint li")) == ["Bosun: Redstarts on the crane over all days: 4."]
  tab.click("Show the working")
  outlast_double_click()
  tab.click("Enter 3")
  expect tab.is_visible("6 of 12 counts settled")
}

test "the guide shows until a hint takes its place, and Escape brings it back" {
  tab = open_tab("/")
  tab.click("Tips and keys")
  expect tab.is_visible("Regroup the grids") and tab.is_visible("Add a tally on the slate")
  expect tab.has_text(css(".guide"), "To add up tallies yourself, use the slate.")
  expect tab.is_visible("Fill in the last blanks") and tab.has_text(css(".guide"), "Fill (F)")
  tab.press("h")
  expect tab.count(css(".guide")) == 0
  tab.press("escape")
  expect tab.count(css(".guide")) == 1
}

test "the largest table fits the screen, however it's grouped" {
  set_time_limit(120s)
  tab = open_tab("/")
  tab.click("Gale")
  for key in ["h", "h"] { tab.press(key) }
  for width in [360, 768, 1280] {
    tab.resize(width, 800)
    for grouping in ["By species", "By perch", "By day"] {
      tab.click(grouping)
      wait(1s)
      expect not tab.overflows_horizontally(css("html"))
      expect not tab.overflows_horizontally(css(".board"))
    }
  }
}

test "clicking and typing at random never breaks the page" {
  set_time_limit(120s)
  open_tab("/").run_random_steps(80)
}
