// The puzzle can be played in a window as small as 320 by 225.
import test_tabs { BrowserTab, css, wait }
import ./helpers/names { first_box }
import ./helpers/playing { add, add_second_sum, feet, grid, start_long_sum }
import ./helpers/windows { Screen, is_seen_whole, open_on }

with test_tabs

const zoomed_laptop = Screen { width: 320, height: 225 }
const phone_on_its_side = Screen { width: 568, height: 270, is_touch: true }

fn scroll_to(tab: BrowserTab, target: Str) {
  tab.scroll_by(css("body"), 0.0, tab.bounding_box(target).y)
}

// This scrolls to the target, and fails if something covers it. Without the wait, two targets that
// were scrolled to the same place would be taken for a double press.
fn press(tab: BrowserTab, target: Str, screen: Screen) {
  if screen.is_touch { tab.tap(target) } else { tab.click(target) }
  wait(600ms)
}

test "in a short window, a grid can be seen whole and written in, and the buttons pressed" {
  set_time_limit(120s)
  screen = each(zoomed_laptop, phone_on_its_side)
  (tab, monday) = (open_on(screen), css(".grid:nth-of-type(1)"))
  wait(1s)
  scroll_to(tab, monday)
  expect is_seen_whole(tab, monday, screen.height)
  for target in [first_box, css(".digit", text: "3")] { press(tab, target, screen) }

  expect grid(tab, 1)[0] == "3 . 4 ."
  for key in ["down", "down"] { tab.press(key) }
  expect tab.name_of(css(".spot.selected")) == "Birds in the rigging on Monday"
  expect is_seen_whole(tab, css(".spot.selected"), screen.height)
  for label in ["Undo", "Add", "Hint"] { press(tab, label, screen) }
  expect grid(tab, 1)[0] == ". . 4 ." and feet(tab) == ["a is 3"] and tab.count(css(".hint")) == 1
}

test "an arrow key brings the selected box back into view, even at the edge of the grids" {
  tab = open_on(zoomed_laptop)
  tab.click(first_box)
  scroll_to(tab, css(".desk"))
  expect not is_seen_whole(tab, css(".spot.selected"), zoomed_laptop.height)
  tab.press(each("up", "left", "down", "right"))
  expect is_seen_whole(tab, css(".spot.selected"), zoomed_laptop.height)
}

test "on the largest table, every spot, comparison and button can be pressed there" {
  set_time_limit(480s)
  screen = each(zoomed_laptop, phone_on_its_side)
  tab = open_on(screen)
  press(tab, "Gale", screen)
  wait(1s)
  for number in 1..=4 {
    for row in 1..=5 {
      for column in 1..=4 {
        spot =
          ".grid:nth-of-type({number}) tbody tr:nth-child({row}) td:nth-of-type({column}) .spot"
        press(tab, css(spot), screen)
        expect tab.count(css("{spot}.selected")) == 1
      }
    }
  }

  for number in 1..=13 {
    remark = css(".remarks li:nth-child({number}) button")
    press(tab, remark, screen)
    expect tab.attribute(remark, "aria-pressed") == "true"
  }

  for label in [
    "Second sum", "Subtract", "Remove line 1", "First sum", "Add", "Wipe the slate", "Fill",
    "By species", "By perch", "By day", "Undo", "Redo", "Hint", "Show the working",
    "Close the hint", "Notes", "0", "9", "Erase", "Start over", "Keep my work", "Start over",
    "Clear the sheet", "Tips and keys", "Next voyage", "Previous voyage", "Harbor",
  ] {
    press(tab, label, screen)
    expect not tab.overflows_horizontally(css("html"))
  }
}

// The slate's bar is at its tallest, with a foot of 28 letters, an offer and a refusal.
fn open_with_tallest_bar(is_touch: Bool) -> BrowserTab {
  tab = open_on(Screen { width: 1280, height: 800, is_touch })
  start_long_sum(tab)
  add_second_sum(tab)
  tab.click("First sum")
  add(tab, "Birds aboard over all days")
  tab
}

// These have one on each side of 736 and 1,024, where the keypad and the bar need less height.
const widths = [320, 390, 568, 735, 740, 1020, 1030, 1280]

test "a grid that fits the window can be seen whole, whatever the window's size" {
  set_time_limit(480s)
  is_touch = each(false, true)
  (tab, monday) = (open_with_tallest_bar(is_touch), css(".grid:nth-of-type(1)"))
  for width in widths {
    for height in 300..=680 by 20 {
      tab.resize(width, height)
      scroll_to(tab, monday)
      expect is_seen_whole(tab, monday, height)
    }
  }
}

test "the arrow keys keep the selected box in view, whatever the window's size" {
  set_time_limit(480s)
  is_touch = each(false, true)
  tab = open_with_tallest_bar(is_touch)
  for width in widths {
    for height in [225, 480, 560, 640] {
      tab.resize(width, height)
      tab.focus("Blackpolls on the crane on Tuesday")
      for key in ["down", "right", "right", "up", "up", "up", "up", "left", "left"] {
        tab.press(key)
        expect is_seen_whole(tab, css(".spot.selected"), height)
      }
    }
  }
}
