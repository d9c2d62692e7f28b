// The puzzle can be played in a window as small as 320 by 225.
import test_tabs { BrowserTab, css, open_blank_tab, wait }
import ./helpers { feet, grid }

with test_tabs

data Screen { width: Int, height: Int, is_touch: Bool = false }

const zoomed_laptop = Screen { width: 320, height: 225 }
const phone_on_its_side = Screen { width: 568, height: 270, is_touch: true }

fn open_on(screen: Screen) -> BrowserTab {
  tab = open_blank_tab()
  if screen.is_touch { tab.add_touch_screen() }
  tab.resize(screen.width, screen.height)
  tab.visit("/")
  tab
}

// All of it is in the window, and none of it is under the keypad or the slate's bar.
fn is_seen_whole(tab: BrowserTab, target: Str, screen: Screen) -> Bool {
  box = tab.bounding_box(target)
  box.y >= -1.0
    and box.y + box.height <= F64(screen.height) + 1.0
    and not tab.bounding_box(css(".desk")).overlaps(box)
}

fn scroll_to(tab: BrowserTab, target: Str) {
  tab.scroll_by(css("body"), 0.0, tab.bounding_box(target).y)
}

// A press fails if something covers its target.
fn press(tab: BrowserTab, target: Str, screen: Screen) {
  if screen.is_touch { tab.tap(target) } else { tab.click(target) }
}

test "in a short window, a grid can be seen whole and written in, and the buttons pressed" {
  set_time_limit(120s)
  screen = each(zoomed_laptop, phone_on_its_side)
  (tab, monday) = (open_on(screen), css(".grid:nth-of-type(1)"))
  wait(1s)
  scroll_to(tab, monday)
  expect is_seen_whole(tab, monday, screen)
  for target in ["Yellow warblers in the rigging on Monday", css(".digit", text: "3")] {
    press(tab, target, screen)
  }

  expect grid(tab, 1)[0] == "3 . 4 ."
  for key in ["down", "down"] { tab.press(key) }
  expect tab.name_of(css(".spot.selected")) == "Birds in the rigging on Monday"
  expect is_seen_whole(tab, css(".spot.selected"), screen)
  for label in ["Undo", "Add", "Hint"] { press(tab, label, screen) }
  expect grid(tab, 1)[0] == ". . 4 ." and feet(tab) == ["a is 3"] and tab.count(css(".hint")) == 1
}
