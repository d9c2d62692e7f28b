import test_tabs { css, open_tab, wait }
import ../helpers/playing { grid }

with test_tabs

test "each day has a grid, with the crew's totals at the ends of its lines" {
  tab = open_tab("/")
  expect tab.texts(css("caption")) == ["Monday", "Tuesday", "All days"]
  expect tab.texts(css(".sums th"))
    == ["Rigging", "Cargo", "Crane", "All", "Yellow", "Redstart", "All"]
  expect grid(tab, 1) == [". . 4 .", "4 . . 9", "7 . . ."]
  expect grid(tab, 2) == [". . . .", ". . . .", "3 3 2 ."]
  expect grid(tab, 3) == [". . 5 .", ". . 4 11", ". . . 28"]
}

test "the same totals are there by species and by perch" {
  tab = open_tab("/")
  tab.click("By species")
  expect tab.texts(css("caption")) == ["Yellow", "Redstart", "All species"]
  expect grid(tab, 1) == [". . 4 .", ". . . .", ". . 5 ."]
  expect grid(tab, 2) == ["4 . . 9", ". . . .", ". . 4 11"]
  expect grid(tab, 3) == ["7 . . .", "3 3 2 .", ". . . 28"]
  tab.click("By perch")
  expect tab.texts(css("caption")) == ["Rigging", "Cargo", "Crane", "All perches"]
  expect tab.texts(css(".sums th")) == ["Mon", "Tue", "All", "Yellow", "Redstart", "All"]
  expect grid(tab, 3) == ["4 . 5", ". . 4", ". 2 ."]
  expect grid(tab, 4) == [". . .", "9 . 11", ". . 28"]
}

test "selecting a total lights the counts that it adds up" {
  tab = open_tab("/")
  tab.click("Redstarts on the cargo over all days")
  expect tab.count(css(".lit")) == 2
  expect tab.count(css(".lit[aria-label^='Redstarts on the cargo']")) == 2
}

test "the arrows cross from grid to grid, and the cursor keeps its birds through a regrouping" {
  tab = open_tab("/")
  for key in ["up", "left", "down", "right", "right", "right", "right"] { tab.press(key) }
  expect tab.is_focused("Redstarts in the rigging on Tuesday")
  tab.click("By perch")
  tab.press("left")
  expect tab.texts(css("caption"))[0] == "Yellow"
  expect tab.attribute(css(".spot.selected"), "aria-label") == "Redstarts in the rigging on Tuesday"
}

test "on a phone, each species has its name and its picture right above the grids" {
  set_time_limit(120s)
  tab = open_tab("/")
  tab.resize(390, 800)
  expect tab.texts(css(".species-key li")) == ["Yellow", "Redstart"]
  tab.click("Gale")
  for grouping in ["By species", "By perch", "By day"] {
    tab.click(grouping)
    wait(1s)
    for name in ["Yellow", "Redstart", "Cerulean", "Blackpoll"] {
      expect tab.texts(css(".species-key li:has([data-species={name.lower_ascii()}])")) == [name]
    }

    (names, grids) = (tab.bounding_box(css(".species-key")), tab.bounding_box(css(".board")))
    expect names.height >= 12.0 and 0.0 <= grids.y - (names.y + names.height) <= 10.0
    expect not tab.overflows_horizontally(css("html, .species-key"))
  }
}
