// What a player does on the page, and reads from it.
import test_tabs { BrowserTab, css, wait }

// Reads one of the grids, a row at a time, with a dot for each spot that has no figure.
pub fn grid(tab: BrowserTab, number: Int) -> List<Text> {
  rows = ".grid:nth-of-type({number}) tbody tr"
  List.filled_by(tab.count(css(rows)), row => {
    spots = "{rows}:nth-child({row + 1}) td"
    List
      .filled_by(tab.count(css(spots)), column => {
        tab.texts(css("{spots}:nth-of-type({column + 1}) .figure")).first() else "."
      })
      .join(" ")
  })
}

// Selects a spot by its name, and types each of the digits.
pub fn type_in(tab: BrowserTab, name: Str, digits: Str) {
  tab.click(name)
  for digit in digits.chars { tab.press("{digit}") }
}

// Every entry on the grids, in the order that they're drawn.
pub fn entries(tab: BrowserTab) -> List<Text> { tab.texts(css(".entry")) }

pub fn notes(tab: BrowserTab, name: Str) -> List<Text> {
  tab.texts(css("[aria-label='{name}'] .notes i"))
}

// Presses one key. `press` can't send a plus, which it takes for the join in a chord.
pub fn strike(tab: BrowserTab, key: Str) {
  tab.key_down(key)
  tab.key_up(key)
}

// Presses a key, and lets go after five repeats.
pub fn hold(tab: BrowserTab, key: Str) {
  tab.key_down(key)
  for _ in 0..5 { tab.key_repeat(key) }
  tab.key_up(key)
}

// Waits until another click on the same button is a press of its own.
pub fn outlast_double_click() { wait(500ms) }

pub fn go_to_voyage(tab: BrowserTab, route: Str, number: Str) {
  tab.click(route)
  tab.type("Voyage", number)
  tab.press("enter")
}

// The route and the number in the masthead, such as "Harbor 1".
pub fn voyage_of(tab: BrowserTab) -> Text {
  "{tab.texts(css(".masthead [aria-pressed=true]")).join(", ")} {tab.value("Voyage")}"
}

pub fn clear_sheet(tab: BrowserTab) {
  for label in ["Start over", "Clear the sheet"] { tab.click(label) }
}

// Selects a spot by its name, or presses a comparison by its sentence.
pub fn pick(tab: BrowserTab, name: Str) {
  tab.click(if name.starts_with("More ") { css(".remark .words", text: "{name}.") } else { name })
}

pub fn add(tab: BrowserTab, name: Str) {
  pick(tab, name)
  tab.click("Add")
}

pub fn subtract(tab: BrowserTab, name: Str) {
  pick(tab, name)
  tab.click("Subtract")
}

// Opens Gale 1, and fills the first sum so that its foot has 28 letters.
pub fn start_long_sum(tab: BrowserTab) {
  tab.click("Gale")
  add(tab, "More redstarts than blackpolls aboard over all days")
  add(tab, "More redstarts than ceruleans aboard over all days")
  for day in ["Monday", "Wednesday"] { add(tab, "Yellow warblers aboard on {day}") }
}

// On Gale 1, this has the second sum offer 3 for Ceruleans on the cargo on Tuesday.
pub fn add_second_sum(tab: BrowserTab) {
  tab.click("Second sum")
  add(tab, "Ceruleans aboard on Tuesday")
}

// The foot of each sum on the slate that has any lines.
pub fn feet(tab: BrowserTab) -> List<Text> { tab.texts(css(".feet b")) }

pub fn finish_by_hints(tab: BrowserTab) {
  while not tab.is_disabled("Hint") {
    for key in ["h", "h"] { tab.press(key) }
    tab.press_in(css(".hint .primary"), "enter")
  }
}

// Leaves only `last_box` blank on Harbor 1. These were worked out by hand from its tallies.
pub fn enter_all_but_last(tab: BrowserTab) {
  type_in(tab, "Yellow warblers in the rigging on Monday", "3")
  type_in(tab, "Yellow warblers on the cargo on Monday", "4")
  type_in(tab, "Redstarts on the cargo on Monday", "2")
  type_in(tab, "Redstarts on the crane on Monday", "3")
  type_in(tab, "Yellow warblers in the rigging on Tuesday", "3")
  type_in(tab, "Yellow warblers on the cargo on Tuesday", "2")
  type_in(tab, "Yellow warblers on the crane on Tuesday", "1")
  type_in(tab, "Redstarts in the rigging on Tuesday", "0")
  type_in(tab, "Redstarts on the cargo on Tuesday", "1")
}
