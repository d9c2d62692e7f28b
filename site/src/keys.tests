import test_tabs { BrowserTab, css, open_tab }
import ./helpers/names { first_box }
import ./helpers/playing { grid, hold, notes, strike, type_in }
import ./helpers/tabs { save_of }

with test_tabs

test "holding H names the tallies, and it takes another press to show the working" {
  tab = open_tab("/")
  hold(tab, "h")
  expect tab.texts(css(".hint li")) == ["Lookout: Birds in the rigging on Monday: 7."]
  expect tab.count(css(".working")) == 0
  tab.press("h")
  expect tab.count(css(".working")) == 1 and tab.is_visible("Enter 3")
}

test "holding Backspace erases an entry but not its notes, and G and N act once too" {
  tab = open_tab("/")
  for key in ["n", "2", "3", "n", "3"] { tab.press(key) }
  hold(tab, "backspace")
  expect grid(tab, 1)[0] == ". . 4 ." and notes(tab, first_box) == ["2", "3"]
  hold(tab, "g")
  expect tab.texts(css("caption")) == ["Yellow", "Redstart", "All species"]
  hold(tab, "n")
  expect tab.attribute("Notes", "aria-pressed") == "true"
}

// An entry over two notes, so that a second erasure would show.
fn begin(browser: Str) -> BrowserTab {
  tab = open_tab("/", browser: browser)
  for key in ["n", "2", "3", "n", "3"] { tab.press(key) }
  tab
}

// Comparing after every repeat keeps a toggle from coming round to the right place by luck.
fn expect_same_as_one_press(held: BrowserTab, pressed: BrowserTab, key: Str) {
  strike(pressed, key)
  held.key_down(key)
  for _ in 0..2 {
    held.key_repeat(key)
    expect held.screen() == pressed.screen()
    expect save_of(held) == save_of(pressed)
  }
}

test "holding a digit, or the key of any command but Undo and Redo, is the same as one press" {
  set_time_limit(120s)
  others = (commands + synonyms)
    .filter(command => command.id is not :undo | :redo)
    .map(command => command.keys.replace("plus", "+"))
  (held, pressed) = (begin("held"), begin("pressed"))
  for tab in [held, pressed] { tab.press("n") }
  keys = each(others + ["7"])
  for tab in [held, pressed] {
    if keys.starts_with("shift+") { tab.key_down("shift") }
  }

  expect_same_as_one_press(held, pressed, keys.strip_prefix("shift+") else keys)
}

test "holding Enter on a button that writes or hints is the same as one press" {
  set_time_limit(120s)
  button = each("Hint", "Show the working", "Erase", "Notes", "Fill", "7")
  (held, pressed) = (begin("held"), begin("pressed"))
  for tab in [held, pressed] {
    tab.press(if button == "Show the working" { "h" } else { "n" })
    tab.focus(button)
  }

  expect_same_as_one_press(held, pressed, "enter")
}

test "the arrows, Undo and Redo repeat" {
  tab = open_tab("/")
  type_in(tab, first_box, "12345678")
  tab.key_down("control")
  hold(tab, "z")
  expect grid(tab, 1)[0] == "2 . 4 ."
  hold(tab, "y")
  expect grid(tab, 1)[0] == "8 . 4 ."
  tab.key_up("control")
  hold(tab, "right")
  expect tab.is_focused("Yellow warblers on the crane on Tuesday")
}

test "typing in the voyage's number repeats" {
  tab = open_tab("/")
  tab.type("Voyage", "12")
  hold(tab, "7")
  expect tab.value("Voyage") == "12777777"
  hold(tab, "backspace")
  expect tab.value("Voyage") == "12"
}

test "a browser's own shortcut isn't taken for a count" {
  tab = open_tab("/")
  tab.press("control+1")
  expect grid(tab, 1)[0] == ". . 4 ."
}
