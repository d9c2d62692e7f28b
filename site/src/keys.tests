import test_tabs { css, open_tab }
import ./helpers { fill, grid, hold, notes }

with test_tabs

const first = "Yellow warblers in the rigging on Monday"

test "holding H names the tallies, and it takes another press to show the working" {
  tab = open_tab("/")
  hold(tab, "h")
  expect tab.texts(css(".hint li")) == ["Lookout: Birds in the rigging on Monday: 7."]
  expect tab.count(css(".working")) == 0
  tab.press("h")
  expect tab.count(css(".working")) == 1 and tab.is_visible("Enter 3")
}

test "holding Backspace erases an entry but not its notes, and G and N act once too" {
  tab = open_tab("/")
  for key in ["n", "2", "3", "n", "3"] { tab.press(key) }
  hold(tab, "backspace")
  expect grid(tab, 1)[0] == ". . 4 ." and notes(tab, first) == ["2", "3"]
  hold(tab, "g")
  expect tab.texts(css("caption")) == ["Yellow", "Redstart", "All species"]
  hold(tab, "n")
  expect tab.attribute("Notes", "aria-pressed") == "true"
}
