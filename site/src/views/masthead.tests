import test_tabs { css, open_tab, role }
import ../helpers/names { first_box }
import ../helpers/playing { hold, voyage_of }

with test_tabs

test "a voyage can be chosen by number, which isn't taken for a count" {
  tab = open_tab("/")
  tab.press_in("Voyage", "7")
  expect tab.count(css(".entry")) == 0
  tab.type("Voyage", "999")
  tab.press("enter")
  expect tab.is_disabled("Next voyage")
  tab.type("Voyage", each("0", "1000", "gull", ""))
  tab.press("enter")
  tab.click(first_box)
  expect tab.is_disabled("Next voyage") and tab.value("Voyage") == "999"
}

test "whatever is refused as a voyage's number gets the same advice, until one is accepted" {
  tab = open_tab("/")
  for typed in ["1000", "0", "gull", "", "-1", "2.5", "1,000", "7 7", "99999999999999999999"] {
    tab.type("Voyage", typed)
    tab.press("enter")
    expect tab.texts(css(".toast span")) == ["Choose a voyage from 1 to 999."]
    expect voyage_of(tab) == "Harbor 1"
  }

  tab.type("Voyage", "12")
  tab.press("enter")
  expect tab.count(css(".toast")) == 0 and voyage_of(tab) == "Harbor 12"
}

test "after Enter on a voyage's number, a digit goes to the grids" {
  tab = open_tab("/")
  for digit in ["3", "5"] {
    tab.type("Voyage", "7")
    for key in ["enter", digit] { tab.press(key) }
    expect voyage_of(tab) == "Harbor 7"
    expect tab.texts(css("[aria-label='{first_box}'] .entry")) == [digit]
  }

  tab.type("Voyage", "1000")
  tab.press("enter")
  expect tab.is_visible("Choose a voyage from 1 to 999.") and tab.is_focused("Voyage")
}

test "Enter sends the keys to the selected box just when the number is accepted" {
  set_time_limit(120s)
  tab = open_tab("/")
  tab.click("Yellow warblers on the cargo on Tuesday")

  // Harbor 1 keeps its selection. Another voyage starts on its own first blank.
  (typed, number) = each(
    ("1", some(1)),
    (" 01", some(1)),
    ("2", some(2)),
    ("999", some(999)),
    ("۷", some(7)),
    ("0", none),
    ("1000", none),
    ("", none),
    ("gull", none),
  )
  tab.type("Voyage", typed)
  each(tab.press("enter"), tab.press("shift+enter"), hold(tab, "enter"))
  expect voyage_of(tab) == "Harbor {number else 1}"
  if number is none {
    expect tab.is_focused("Voyage")
    return
  }

  expect tab.is_focused(css(".spot.selected"))
  expect (tab.name_of(css(".spot.selected")) == "Yellow warblers on the cargo on Tuesday")
    == (number == 1)
  tab.press("3")
  expect tab.texts(css(".selected .entry")) == ["3"] and tab.value("Voyage") == "{number else 1}"
}

test "a number that's left without Enter doesn't take the keys from where they went" {
  tab = open_tab("/")
  tab.type("Voyage", "7")
  tab.press("tab")
  expect voyage_of(tab) == "Harbor 7" and tab.is_focused(role(:button, "Next voyage"))
}
