import test_tabs { BrowserTab, css }

// Reads one of the grids, a row at a time, with a dot for each spot that has no figure.
pub fn grid(tab: BrowserTab, number: Int) -> List<Text> {
  rows = ".grid:nth-of-type({number}) tbody tr"
  List.filled_by(tab.count(css(rows)), row => {
    spots = "{rows}:nth-child({row + 1}) td"
    List
      .filled_by(tab.count(css(spots)), column => {
        tab.texts(css("{spots}:nth-of-type({column + 1}) .figure")).first() else "."
      })
      .join(" ")
  })
}

// Selects a spot by its name, and types each of the digits.
pub fn fill(tab: BrowserTab, name: Str, digits: Str) {
  tab.click(name)
  for digit in digits.chars { tab.press("{digit}") }
}

pub fn notes(tab: BrowserTab, name: Str) -> List<Text> {
  tab.texts(css("[aria-label='{name}'] .notes i"))
}

// Presses a key, and lets go after five repeats.
pub fn hold(tab: BrowserTab, key: Str) {
  tab.key_down(key)
  for _ in 0..5 { tab.key_repeat(key) }
  tab.key_up(key)
}

// The route and the number in the masthead, such as "Harbor 1".
pub fn voyage_of(tab: BrowserTab) -> Text {
  "{tab.texts(css(".masthead [aria-pressed=true]")).join(", ")} {tab.value("Voyage")}"
}

pub fn clear_sheet(tab: BrowserTab) {
  for label in ["Start over", "Clear the sheet"] { tab.click(label) }
}
