import test_tabs { BrowserTab, css, open_tab }
import ../helpers/names { first_box, monday_rigging, more_yellow, tuesday_rigging }
import ../helpers/playing {
  add, add_second_sum, feet, grid, notes, start_long_sum, subtract, type_in,
}
import ../helpers/tabs { work_unheard }

with test_tabs

fn letters_on(tab: BrowserTab, name: Str) -> List<Text> {
  tab.texts(css("[aria-label='{name}'] .small-letter"))
}

test "the working has each line, what's settled and the foot, and follows the entries" {
  tab = open_tab("/")
  type_in(tab, first_box, "3")
  subtract(tab, more_yellow)
  add(tab, tuesday_rigging)
  expect tab.texts(css(".slate .words")) == [
    "{more_yellow}. That's a lead of at least 1.",
    "{tuesday_rigging} (Lookout)",
    "Take off what's settled",
    "Add back what's settled",
    "2a is at most 1",
  ]
  expect tab.texts(css(".slate .amount")) == ["−1", "+3", "−4", "+3"]
  expect tab.texts(css(".spot .small-letter")) == ["a"]
  expect letters_on(tab, "Redstarts in the rigging on Tuesday") == ["a"]

  tab.click(first_box)
  tab.click("Erase")
  expect tab.texts(css(".slate .foot")) == ["−a + 2b is at most −2"]
    and letters_on(tab, first_box) == ["a"]
  expect tab.attribute(first_box, "aria-description")?.ends_with(" It's a on the slate.") == true
}

test "any line can be removed, and that and a wipe are each one step of Undo" {
  tab = open_tab("/")
  for name in [monday_rigging, tuesday_rigging, monday_rigging] { add(tab, name) }
  tab.click("Second sum")
  add(tab, more_yellow)
  both: List<Text> = ["2a + b + c is 9", "a + b − c is at least 5"]
  expect feet(tab) == both
  tab.click(css("[data-side=first] [aria-label='Remove line 1']"))
  expect tab.texts(css("[data-side=first] .amount")) == ["+3", "+7", "−4"]
  tab.click(css("[data-side=second] [aria-label='Remove line 1']"))
  expect feet(tab) == ["a + b + c is 6"]
  for _ in 0..2 { tab.click("Undo") }
  expect feet(tab) == both
  tab.click("Wipe the slate")
  expect feet(tab) == [] and tab.count(css(".small-letter, .working")) == 0
  expect tab.is_disabled("Wipe the slate") and tab.is_disabled("Start over")
  tab.press("control+z")
  expect feet(tab) == both
}

test "a tab that's behind doesn't wipe lines that it hasn't shown" {
  tab = open_tab("/")
  add(tab, monday_rigging)
  work_unheard(tab, other => add(other, monday_rigging))
  tab.click("Wipe the slate")
  expect feet(tab) == ["2a is 6"] and tab.is_disabled("Undo")
}

test "the letters stay with their birds in every grouping, and go on past z" {
  set_time_limit(120s)
  tab = open_tab("/")
  start_long_sum(tab)
  expect feet(tab)[0].starts_with("a + b + c + 2d")
  expect feet(tab)[0].ends_with("− z − aa − ab is at least 22")
  for grouping in ["By species", "By perch", "By day"] {
    tab.click(grouping)
    expect tab.count(css(".spot .small-letter")) == 28 and findings(tab) == []
    expect letters_on(tab, "Blackpolls on the crane on Wednesday") == ["ab"]
  }
}

const contradiction = "Something you've entered can't be right."

fn findings(tab: BrowserTab) -> List<Text> {
  tab.texts(css(".findings .limits, .findings small, .findings button, .findings p"))
}

test "three totals come down to one count, which is entered even with Notes on" {
  tab = open_tab("/")
  tab.click("Open sea")
  add(tab, "Birds aboard on Monday")
  expect feet(tab) == ["a + b + c + d + e + f is 15"] and findings(tab) == []
  subtract(tab, monday_rigging)
  expect feet(tab) == ["a + b + c is 6"]
  expect findings(tab) == ["a is at most 6", "b is at most 6", "c is at most 6"]
  subtract(tab, "Birds on the crane on Monday")
  box = "Ceruleans on the cargo on Monday"
  expect feet(tab) == ["a is 1"] and findings(tab) == ["a is 1", box, "Enter 1"]
  for grouping in ["By species", "By perch", "By day"] {
    tab.click(grouping)
    expect letters_on(tab, box) == ["a"]
  }

  for label in ["Notes", "Enter 1"] { tab.click(label) }
  expect tab.texts(css("[aria-label='{box}'] .entry")) == ["1"]
    and tab.count(css(".entry, .notes")) == 1
  expect tab.count(css(".slate [aria-label^=Remove]")) == 3 and findings(tab) == []
  expect feet(tab) == ["Nothing is blank in this sum."]
}

test "two sums squeeze a count, and follow an entry as it changes" {
  tab = open_tab("/")
  tab.click("Coast")
  entered = "Redstarts on the crane on Monday"
  type_in(tab, entered, "4")
  add(tab, "Birds on the crane on Monday")
  tab.click("Second sum")
  add(tab, "More yellow warblers than redstarts on the crane on Monday")
  expect feet(tab) == ["a + b is 5", "a is at least 5"]
  expect findings(tab)
    == ["a is 5", "Yellow warblers on the crane on Monday", "Enter 5", "b is at most 5"]
  type_in(tab, entered, "3")
  expect findings(tab) == ["a is at least 4 and at most 6", "b is at most 6"]
  tab.press("5")
  expect feet(tab) == ["a + b is 4", "a is at least 6"] and findings(tab) == [contradiction]
}

test "half a bird rounds down to an offer of zero" {
  tab = open_tab("/")
  type_in(tab, first_box, "3")
  add(tab, tuesday_rigging)
  subtract(tab, more_yellow)
  expect findings(tab) == ["a is 0", "Redstarts in the rigging on Tuesday", "Enter 0"]
  tab.click("Add")
  expect feet(tab) == ["a + b is 3"] and tab.count(css(".slate [aria-label^=Remove]")) == 1
}

test "it works from a wrong entry without a warning, until no count is left" {
  tab = open_tab("/")
  wrong = "Redstarts on the crane on Monday"
  type_in(tab, wrong, "1")
  add(tab, "Redstarts aboard on Monday")
  expect feet(tab) == ["a is 4"]
  expect findings(tab) == ["a is 4", "Redstarts on the cargo on Monday", "Enter 4"]
  type_in(tab, wrong, "6")
  expect feet(tab) == ["a is −1"] and findings(tab) == [contradiction]
}

test "nothing on the grids changes until Enter is pressed, and then only that box's entry" {
  tab = open_tab("/")
  type_in(tab, "Birds on the crane on Monday", "12")
  tab.click("Notes")
  type_in(tab, first_box, "25")
  tab.press("h")
  for _ in 0..8 {
    subtract(tab, monday_rigging)
    expect findings(tab) == ["a is 3", first_box, "Enter 3"]
  }

  expect grid(tab, 1) == [". . 4 .", "4 . . 9", "7 . 12 ."] and notes(tab, first_box) == ["2", "5"]
  expect tab.count(css(".hint .nudge")) == 1
  tab.click("Enter 3")
  expect grid(tab, 1) == ["3 . 4 .", "4 . . 9", "7 . 12 ."] and tab.count(css(".entry")) == 1
  for label in [first_box, "Erase"] { tab.click(label) }
  expect notes(tab, first_box) == ["2", "5"] and feet(tab) == ["−8a is −24"]
}

test "a voyage with fewer boxes can follow one whose slate has limits" {
  tab = open_tab("/")
  tab.click("Gale")
  add(tab, "Ceruleans aboard on Wednesday")
  expect findings(tab).size == 3
  tab.click("Harbor")
  expect findings(tab) == []
}

test "only a phone has the slate's first offer by the foot, and the next one takes its place" {
  tab = open_tab("/")
  by_foot = css(".slate-bar .offer > *")
  tab.click("Gale")
  add(tab, "Ceruleans aboard on Wednesday")
  add_second_sum(tab)
  expect tab.texts(by_foot) == []
  tab.resize(390, 800)
  expect tab.texts(by_foot) == ["Ceruleans on the cargo on Tuesday", "Enter 3"]
  type_in(tab, "Ceruleans in the rigging on Wednesday", "5")
  expect tab.count(css(".findings button")) == 3
  tab.click(css(".slate-bar .offer button"))
  expect tab.texts(by_foot) == ["Ceruleans on the cargo on Wednesday", "Enter 0"]
  tab.click("Harbor")
  expect tab.texts(by_foot) == []
}
