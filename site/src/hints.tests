import test_tabs { BrowserTab, css, open_tab }
import ./helpers/names { first_box, second_box }
import ./helpers/playing { clear_sheet, entries, grid, outlast_double_click, type_in }

with test_tabs

test "a hint names its tallies, then shows its working, and then enters the count, even with Notes on" {
  tab = open_tab("/")
  tab.click("Notes")
  tab.click("Hint")
  expect tab.texts(css(".hint li")) == ["Lookout: Birds in the rigging on Monday: 7."]
  expect tab.attribute(css(".spot.cited"), "aria-label") == "Birds in the rigging on Monday"
  expect tab.texts(css("[aria-label='{first_box}'] .letter")) == ["A"]
    and tab.count(css(".working")) == 0

  tab.click("Show the working")
  expect tab.texts(css(".working .amount")) == ["+7", "−4", "3"]
  expect tab.texts(css(".foot .words")) == ["A is"]
  expect tab.count(css(".line:nth-child(2) .subtracted[x='0'][y='7']")) == 1
  outlast_double_click()
  tab.click("Enter 3")
  expect grid(tab, 1)[0] == "3 . 4 ." and tab.count(css(".hint")) == 0 and tab.is_focused(first_box)
  tab.click("Undo")
  expect grid(tab, 1)[0] == ". . 4 ." and tab.count(css(".hint")) == 0
}

test "a hint subtracts overlapping tallies" {
  tab = open_tab("/")
  type_in(tab, first_box, "3")
  type_in(tab, "Yellow warblers on the crane on Tuesday", "1")
  type_in(tab, "Redstarts on the crane on Tuesday", "1")
  type_in(tab, "Redstarts on the crane on Monday", "3")
  type_in(tab, "Redstarts on the cargo on Monday", "2")
  tab.press("h")
  tab.press("h")

  // Tuesday's rigging held 3. The yellow warblers were one behind after Monday and ended up ahead,
  // so the redstarts can't have had any of those.
  expect tab.texts(css(".hint h2")) == ["A Redstarts in the rigging on Tuesday"]
  expect tab.texts(css(".working .amount")) == ["+3", "−1", "−4", "+3", "1"]
  expect tab.texts(css(".foot .words")) == ["2A is at most"]
  expect tab.texts(css(".conclusion")) == ["Counts are whole, so A is 0."]
  expect tab.count(css(".foot .added")) == 1 and tab.count(css(".foot .subtracted")) == 0
  expect tab.count(css(".remark.cited")) == 1
}

test "a squeeze shows a ceiling and a floor" {
  tab = open_tab("/")
  tab.click("Open sea")
  type_in(tab, "Yellow warblers on the crane on Tuesday", "2")
  type_in(tab, "Yellow warblers on the cargo on Wednesday", "2")
  type_in(tab, "Ceruleans in the rigging on Monday", "2")
  type_in(tab, "Ceruleans on the cargo on Monday", "1")
  for key in ["h", "h"] { tab.press(key) }

  // The crane had 8 in all, with 2 on Tuesday and over 2 on Wednesday, and over 2 on Monday too.
  expect tab.texts(css(".hint h2")) == ["A Yellow warblers on the crane on Monday"]
  expect tab.texts(css(".working .amount")) == ["+8", "−1", "−4", "3", "+1", "+2", "3"]
  expect tab.texts(css(".foot .words")) == ["A is at most", "A is at least"]
  expect tab.is_visible("Only 3 fits both.")
}

test "the other blanks in a sum get their letters once the working is shown" {
  tab = open_tab("/")
  tab.click("Coast")
  tab.type("Voyage", "11")
  tab.click("Hint")
  expect tab.texts(css(".spot .letter")) == ["A"]
  tab.click("Show the working")
  expect tab.texts(css("[aria-label='Redstarts on the crane on Tuesday'] .letter")) == ["B"]
  expect tab.texts(css(".working .words"))
    == ["Redstarts on the crane over all days (Bosun)", "A + B is at most"]
  expect tab.texts(css(".conclusion")) == ["No count is below zero, so A is 0."]
}

test "a wrong count is pointed out, without its answer" {
  tab = open_tab("/")
  type_in(tab, "Redstarts on the cargo on Tuesday", "2")
  tab.click(first_box)
  tab.click("Hint")
  expect tab.texts(css(".hint h2")) == ["Redstarts on the cargo on Tuesday"]
  expect tab.texts(css(".caption strong")) == ["Redstarts on the cargo on Tuesday"]
  tab.click("Erase it")
  expect tab.count(css(".entry")) == 0
}

test "a hint outlasts a regrouping and a note, but not a new count or another voyage" {
  tab = open_tab("/")
  for key in ["h", "g", "n", "5", "n"] { tab.press(key) }
  expect tab.count(css(".hint")) == 1
  each(tab.press("3"), tab.click("Next voyage"), tab.click("Close the hint"))
  expect tab.count(css(".hint")) == 0 and tab.count(css(".cited")) == 0
}

test "the focus goes with the cursor to a hint's box" {
  tab = open_tab("/")
  tab.click("Redstarts on the cargo on Tuesday")
  for key in ["h", "escape"] { tab.press(key) }
  expect tab.attribute(css(".spot.selected"), "aria-label") == first_box
  expect tab.is_focused(first_box)
}

test "a hint doesn't come back when a count is erased, or its voyage is opened again" {
  tab = open_tab("/")
  for key in ["h", "h", "5", "backspace"] { tab.press(key) }
  expect tab.count(css(".hint")) == 0
  tab.press("h")
  expect tab.texts(css(".hint li")) == ["Lookout: Birds in the rigging on Monday: 7."]
  expect tab.count(css(".working")) == 0
  tab.press("h")
  for label in ["Next voyage", "Previous voyage"] { tab.click(label) }
  expect tab.count(css(".hint")) == 0
}

type Detour = entry | erasure | undo | start_over | voyage | route | escape | close_button

// Each of these closes a hint, and `come_back` then puts the table back as it was.
fn leave(tab: BrowserTab, detour: Detour) {
  match detour {
    :entry => type_in(tab, first_box, "5")
    :erasure => for label in [second_box, "Erase"] { tab.click(label) }
    :undo => tab.click("Undo")
    :start_over => clear_sheet(tab)
    :voyage => tab.click("Next voyage")
    :route => tab.click("Coast")
    :escape => tab.press("escape")
    :close_button => tab.click("Close the hint")
  }
}

fn come_back(tab: BrowserTab, detour: Detour) {
  match detour {
    :entry | :start_over => tab.click("Undo")
    :erasure => tab.press("2")
    :undo => tab.click("Redo")
    :voyage => tab.click("Previous voyage")
    :route => tab.click("Harbor")
    :escape | :close_button => for label in ["Undo", "Redo"] { tab.click(label) }
  }
}

fn expect_hint_stays_closed(tab: BrowserTab, closer: BrowserTab, detour: Detour, asks: Int) {
  type_in(closer, second_box, "2")
  for _ in 0..asks { tab.press("h") }
  expect tab.count(css(".hint")) == 1
  leave(closer, detour)
  expect tab.count(css(".hint")) == 0
  come_back(closer, detour)
  expect entries(tab) == ["2"] and tab.count(css(".hint, .cited, .letter")) == 0
  tab.press("h")
  expect tab.count(css(".nudge")) == 1 and tab.count(css(".working")) == 0
}

test "whatever closes a hint, it stays closed, and the next one starts with its tallies" {
  set_time_limit(120s)
  tab = open_tab("/")
  expect_hint_stays_closed(tab, tab, each(Detour.all), each(1, 2))
}

test "that's so when another tab closes it too" {
  set_time_limit(120s)
  detour = each(Detour.entry, Detour.erasure, Detour.start_over)
  expect_hint_stays_closed(open_tab("/"), open_tab("/"), detour, each(1, 2))
}

// The signed figures in each column of a hint's working have to add up to the one at its foot.
fn expect_working_adds_up(tab: BrowserTab) {
  columns = tab.count(css(".working"))
  expect columns > 0
  for n in 1..=columns {
    amounts = tab.texts(css(".working:nth-of-type({n}) .amount"))
      .map(amount => amount.replace("−", "-").to_int() else panic("it's no number"))
    expect amounts[..amounts.size - 1].sum() == amounts.last()
  }
}

test "following the hints finishes a voyage on the hardest route" {
  set_time_limit(120s)
  tab = open_tab("/")
  tab.click("Gale")
  while not tab.is_disabled("Hint") {
    tab.click("Hint")
    tab.click("Show the working")
    expect_working_adds_up(tab)
    outlast_double_click()
    tab.click(css(".hint .primary"))
  }

  expect tab.is_visible("Land ho! Every tally matches.")
}
