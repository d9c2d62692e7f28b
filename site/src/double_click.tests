// A double click or tap is one press, on a hint's buttons and on the slate's.
import test_tabs { BrowserTab, css, open_tab, wait }
import ./helpers/names { first_box }
import ./helpers/playing { add, add_second_sum, entries, feet, type_in }
import ./helpers/windows { Screen, open_on }

with test_tabs

// Every press is at the same place in the window, whatever the first one has put there.
fn press_in_a_row(tab: BrowserTab, target: Str, screen: Screen, times: Int, gap: Duration) {
  tab.hover(target)
  box = tab.bounding_box(target)
  for _ in 0..times {
    if screen.is_touch {
      top = tab.bounding_box(css("body")).y
      tab.finger_down(css("body"), box.x + box.width / 2.0, box.y + box.height / 2.0 - top)
      tab.finger_up()
    } else {
      tab.pointer_down()
      tab.pointer_up()
    }

    wait(gap)
  }
}

test "a double click or tap on Show the working doesn't enter the count" {
  set_time_limit(120s)
  screen =
    each(Screen { width: 1280, height: 800 }, Screen { width: 390, height: 800, is_touch: true })
  tab = open_on(screen)
  tab.click("Hint")
  press_in_a_row(tab, "Show the working", screen, 2, 120ms)
  expect tab.texts(css(".progress")) == ["2 of 12 counts settled"]
  expect tab.texts(css(".hint .foot :is(.words, .amount)")) == ["A is", "3"]
  wait(1s)
  tab.click("Enter 3")
  expect entries(tab) == ["3"]
}

test "a double click on Hint doesn't show the working, but two quick presses of H do" {
  set_time_limit(120s)
  screen = Screen { width: 1920, height: 1080 }
  tab = open_on(screen)
  press_in_a_row(tab, "Hint", screen, 2, 120ms)
  expect tab.count(css(".working")) == 0 and tab.is_visible("Show the working")
  expect tab.texts(css(".hint li")) == ["Lookout: Birds in the rigging on Monday: 7."]
  tab.click("Close the hint")
  for key in ["h", "h"] { tab.press(key) }
  expect tab.count(css(".working")) == 1
}

// A hint's buttons, each with the keys that bring it up.
const buttons: List<(Text, List<Text>)> = [
  ("Hint", []),
  ("Hint", ["h"]),
  ("Show the working", ["h"]),
  ("Enter 3", ["h", "h"]),
  ("Erase it", ["5", "h"]),
]

// The window's size decides what the later presses land on.
const screens: List<Screen> = [
  Screen { width: 1920, height: 1080 },
  Screen { width: 1280, height: 800 },
  Screen { width: 320, height: 225 },
  Screen { width: 390, height: 800, is_touch: true },
  Screen { width: 568, height: 270, is_touch: true },
]

// What the player has been told, and has written, after a single or a double press of a button.
fn outcome(screen: Screen, button: Str, keys: [Text], is_double: Bool) -> (List<Text>, Text?) {
  tab = open_on(screen, browser: "double: {is_double}")
  for key in keys { tab.press(key) }

  // Only `double_click` numbers its clicks as a mouse does, which Stet's own guard goes by.
  if is_double and not screen.is_touch {
    tab.double_click(button)
  } else {
    press_in_a_row(tab, button, screen, if is_double { 2 } else { 1 }, 120ms)
  }

  (tab.texts(css(".hint, .caption")), tab.stored(:local, "warblers"))
}

test "in any window, a double click or tap on any of a hint's buttons is the same as one press" {
  set_time_limit(120s)
  screen = each(screens)
  (button, keys) = each(buttons)
  expect outcome(screen, button, keys, true) == outcome(screen, button, keys, false)
}

test "a click is double for half a second after the last, but Enter on the button always counts" {
  set_time_limit(120s)
  screen = Screen { width: 1920, height: 1080 }
  (gap, workings) = each((450ms, 0), (550ms, 1))
  tab = open_on(screen)
  press_in_a_row(tab, "Hint", screen, 3, gap)
  expect tab.count(css(".working")) == workings
  tab.press("escape")
  for _ in 0..2 { tab.press_in("Hint", "enter") }
  expect tab.count(css(".working")) == 1
}

test "a double click on a phone's offer doesn't also take the offer that comes next" {
  set_time_limit(120s)
  tab = open_on(Screen { width: 390, height: 800 })
  tab.click("Gale")
  add(tab, "Ceruleans aboard on Wednesday")
  add_second_sum(tab)
  type_in(tab, "Ceruleans in the rigging on Wednesday", "5")
  tab.double_click(css(".slate-bar button", text: "Enter 3"))
  expect tab.texts(css("[aria-label='Ceruleans on the cargo on Tuesday'] .entry")) == ["3"]
  expect entries(tab) == ["3", "5"]
  expect tab.texts(css(".slate-bar .offer > *"))
    == ["Ceruleans on the cargo on Wednesday", "Enter 0"]
}

test "a double click removes one line, and leaves nothing lit" {
  tab = open_tab("/")
  for _ in 0..3 { add(tab, "Birds in the rigging on Monday") }
  tab.click(first_box)
  tab.double_click("Remove line 1")
  expect feet(tab) == ["2a is 6"]
  wait(1s)
  tab.click("Wipe the slate")
  expect tab.count(css(".spot.lit")) == 0
}
