import test_tabs { BrowserTab, css, open_tab, wait }
import ../helpers { add, feet, fill, pick, subtract }

with test_tabs

const first = "Yellow warblers in the rigging on Monday"
const monday = "Birds in the rigging on Monday"
const tuesday = "Birds in the rigging on Tuesday"
const more_yellow = "More yellow warblers than redstarts in the rigging over all days"

fn letters_on(tab: BrowserTab, name: Str) -> List<Text> {
  tab.texts(css("[aria-label='{name}'] .small-letter"))
}

test "the working has each line, what's settled and the foot, and follows the entries" {
  tab = open_tab("/")
  fill(tab, first, "3")
  subtract(tab, more_yellow)
  add(tab, tuesday)
  expect tab.texts(css(".slate .words")) == [
    "{more_yellow}. That's a lead of at least 1.",
    "{tuesday} (Lookout)",
    "Take off what's settled",
    "Add back what's settled",
    "2a is at most 1",
  ]
  expect tab.texts(css(".slate .amount")) == ["−1", "+3", "−4", "+3"]
  expect tab.texts(css(".spot .small-letter")) == ["a"]
  expect letters_on(tab, "Redstarts in the rigging on Tuesday") == ["a"]

  tab.click(first)
  tab.click("Erase")
  expect tab.texts(css(".slate .foot")) == ["−a + 2b is at most −2"]
    and letters_on(tab, first) == ["a"]
  expect tab.attribute(first, "aria-description")?.ends_with(" It's a on the slate.") == true
}

test "any line can be removed, and that and a wipe are each one step of Undo" {
  tab = open_tab("/")
  for name in [monday, tuesday, monday] { add(tab, name) }
  tab.click("Second sum")
  add(tab, more_yellow)
  both: List<Text> = ["2a + b + c is 9", "a + b − c is at least 5"]
  expect feet(tab) == both
  tab.click(css("[data-side=first] [aria-label='Remove line 1']"))
  expect tab.texts(css("[data-side=first] .amount")) == ["+3", "+7", "−4"]
  tab.click(css("[data-side=second] [aria-label='Remove line 1']"))
  expect feet(tab) == ["a + b + c is 6"]
  for _ in 0..2 { tab.click("Undo") }
  expect feet(tab) == both
  tab.click("Wipe the slate")
  expect feet(tab) == [] and tab.count(css(".small-letter, .working")) == 0
  expect tab.is_disabled("Wipe the slate") and tab.is_disabled("Start over")
  tab.press("control+z")
  expect feet(tab) == both
}

test "a double click removes one line, and leaves nothing lit" {
  tab = open_tab("/")
  for _ in 0..3 { add(tab, monday) }
  tab.click(first)
  tab.double_click("Remove line 1")
  expect feet(tab) == ["2a is 6"]
  wait(1s)
  tab.click("Wipe the slate")
  expect tab.count(css(".spot.lit")) == 0
}

test "a tab that's behind doesn't wipe lines that it hasn't shown" {
  (tab, other) = (open_tab("/"), open_tab("/", browser: "other"))
  for either in [tab, other] { add(either, monday) }
  other.click("Add")
  tab.store(:local, "warblers", other.stored(:local, "warblers"), is_heard: false)
  tab.click("Wipe the slate")
  expect feet(tab) == ["2a is 6"] and tab.is_disabled("Undo")
}

test "the letters stay with their birds in every grouping, and go on past z" {
  set_time_limit(120s)
  tab = open_tab("/")
  tab.click("Gale")
  add(tab, "More redstarts than blackpolls aboard over all days")
  add(tab, "More redstarts than ceruleans aboard over all days")
  for day in ["Monday", "Wednesday"] { add(tab, "Yellow warblers aboard on {day}") }
  expect feet(tab)[0].starts_with("a + b + c + 2d")
  expect feet(tab)[0].ends_with("− z − aa − ab is at least 22")
  for grouping in ["By species", "By perch", "By day"] {
    tab.click(grouping)
    expect tab.count(css(".spot .small-letter")) == 28
    expect letters_on(tab, "Blackpolls on the crane on Wednesday") == ["ab"]
  }
}
