import test_tabs { BrowserTab, css, open_tab }
import ../helpers/playing { add, feet, finish_by_hints, go_to_voyage, grid, outlast_double_click, strike, type_in, voyage_of }
import ../helpers/tabs { save_of, work_unheard }

with test_tabs

const last = "Redstarts on the crane on Tuesday"

// These were worked out by hand from the first voyage's tallies.
fn enter_all_but_last(tab: BrowserTab) {
  type_in(tab, "Yellow warblers in the rigging on Monday", "3")
  type_in(tab, "Yellow warblers on the cargo on Monday", "4")
  type_in(tab, "Redstarts on the cargo on Monday", "2")
  type_in(tab, "Redstarts on the crane on Monday", "3")
  type_in(tab, "Yellow warblers in the rigging on Tuesday", "3")
  type_in(tab, "Yellow warblers on the cargo on Tuesday", "2")
  type_in(tab, "Yellow warblers on the crane on Tuesday", "1")
  type_in(tab, "Redstarts in the rigging on Tuesday", "0")
  type_in(tab, "Redstarts on the cargo on Tuesday", "1")
}

test "the voyage ends when every tally matches, and not when the grids are merely full" {
  tab = open_tab("/")
  expect tab.texts(css(".progress")) == ["2 of 12 counts settled"]
  enter_all_but_last(tab)
  expect tab.texts(css(".progress")) == ["11 of 12 counts settled"]
  type_in(tab, last, "2")
  expect tab.texts(css(".progress")) == ["4 tallies don't match"]
  expect tab.count(css(".landfall")) == 0 and tab.count(css(".island")) == 0

  tab.press("1")
  expect tab.texts(css(".progress")) == ["Every tally matches"] and tab.count(css(".island")) == 1
  expect tab.is_visible("You counted 28 warblers over 2 days.")
  expect tab.texts(css(".landfall b")) == ["17", "11"]
}

test "a table that fits every total but not the comparison isn't the answer" {
  tab = open_tab("/")
  enter_all_but_last(tab)
  type_in(tab, "Yellow warblers in the rigging on Tuesday", "2")
  type_in(tab, "Yellow warblers on the cargo on Tuesday", "3")
  type_in(tab, "Redstarts in the rigging on Tuesday", "1")
  type_in(tab, "Redstarts on the cargo on Tuesday", "0")
  type_in(tab, last, "1")
  expect tab.texts(css(".progress")) == ["1 tally doesn't match"]
    and tab.count(css(".landfall")) == 0
}

test "a finished table is safe from a stray key, and stays finished" {
  tab = open_tab("/")
  enter_all_but_last(tab)
  type_in(tab, last, "17")
  for key in ["backspace", "h"] { tab.press(key) }
  expect grid(tab, 2)[1] == "0 1 1 2" and tab.is_disabled("Hint")
  tab.click("Sail on")
  expect tab.value("Voyage") == "2" and tab.count(css(".landfall")) == 0
  tab.click("Previous voyage")
  tab.click("Try a harder route")
  expect tab.count(css(".spot.count")) == 18
}

test "a finished table's slate is locked, until Undo reopens the table" {
  tab = open_tab("/")
  add(tab, "Birds on the crane on Tuesday")
  enter_all_but_last(tab)
  tab.click("Enter 1")
  saved = save_of(tab)
  tab.click("Birds on the crane on Tuesday")
  for key in ["+", "-", "-"] { strike(tab, key) }
  expect feet(tab) == ["Nothing is blank in this sum."] and save_of(tab) == saved
  for label in ["Add", "Subtract", "Remove line 1", "Wipe the slate"] {
    expect tab.is_disabled(label)
  }

  for label in ["Undo", "Add"] { tab.click(label) }
  expect feet(tab) == ["2a is 2"]
}

test "it's locked in a tab that hasn't yet heard that the table is finished" {
  tab = open_tab("/")
  add(tab, "Birds on the crane on Tuesday")
  ahead = work_unheard(tab, other => {
    enter_all_but_last(other)
    other.click("Enter 1")
  })

  tab.click(each("Subtract", "Remove line 1", "Wipe the slate"))
  expect save_of(tab) == save_of(ahead)
  expect tab.count(css(".landfall")) == 1
}

// The signed figures in each column of a hint's working have to add up to the one at its foot.
fn expect_working_adds_up(tab: BrowserTab) {
  columns = tab.count(css(".working"))
  expect columns > 0
  for n in 1..=columns {
    amounts = tab.texts(css(".working:nth-of-type({n}) .amount"))
      .map(amount => amount.replace("−", "-").to_int() else panic("it's no number"))
    expect amounts[..amounts.size - 1].sum() == amounts.last()
  }
}

test "following the hints finishes a voyage on the hardest route" {
  set_time_limit(120s)
  tab = open_tab("/")
  tab.click("Gale")
  while not tab.is_disabled("Hint") {
    tab.click("Hint")
    tab.click("Show the working")
    expect_working_adds_up(tab)
    outlast_double_click()
    tab.click(css(".hint .primary"))
  }

  expect tab.is_visible("Land ho! Every tally matches.")
}

fn finish_voyage(route: Str, number: Str) -> BrowserTab {
  tab = open_tab("/")
  go_to_voyage(tab, route, number)
  finish_by_hints(tab)
  expect tab.is_visible("Land ho! Every tally matches.")
  tab
}

test "a route's last voyage only offers a harder route" {
  set_time_limit(120s)
  tab = finish_voyage("Harbor", "999")
  expect tab.texts(css(".landfall button")) == ["Try a harder route"]
  tab.click("Try a harder route")
  expect voyage_of(tab) == "Coast 1"
}

test "the hardest route only offers to sail on, and its last voyage offers nothing" {
  set_time_limit(120s)
  number = each("1", "999")
  offers: List<Text> = if number == "1" { ["Sail on"] } else { [] }
  expect finish_voyage("Gale", number).texts(css(".landfall button")) == offers
}
