import test_tabs { css, open_tab, wait }

with test_tabs

test "the guide shows until a hint takes its place, and Escape brings it back" {
  tab = open_tab("/")
  tab.click("Tips and keys")
  expect tab.is_visible("Regroup the grids") and tab.is_visible("Add a tally on the slate")
  expect tab.has_text(css(".guide"), "To add up tallies yourself, use the slate.")
  expect tab.is_visible("Fill in the last blanks") and tab.has_text(css(".guide"), "Fill (F)")
  tab.press("h")
  expect tab.count(css(".guide")) == 0
  tab.press("escape")
  expect tab.count(css(".guide")) == 1
}

test "the largest table fits the screen, however it's grouped" {
  set_time_limit(120s)
  tab = open_tab("/")
  tab.click("Gale")
  for key in ["h", "h"] { tab.press(key) }
  for width in [360, 768, 1280] {
    tab.resize(width, 800)
    for grouping in ["By species", "By perch", "By day"] {
      tab.click(grouping)
      wait(1s)
      expect not tab.overflows_horizontally(css("html"))
      expect not tab.overflows_horizontally(css(".board"))
    }
  }
}

test "clicking and typing at random never breaks the page" {
  set_time_limit(120s)
  open_tab("/").run_random_steps(80)
}
