// A finished table stays finished, even in a tab that hasn't heard that it is.
import test_tabs { BrowserTab, css, open_tab }
import ./helpers { fill, grid }

with test_tabs

const first = "Yellow warblers in the rigging on Monday"

fn strike_all(tab: BrowserTab, keys: [Str]) {
  for key in keys { tab.press(key) }
}

// Follows the hints to the end of the voyage in another tab, and keeps the news from this one.
fn finish_elsewhere(tab: BrowserTab) -> BrowserTab {
  other = open_tab("/", browser: "other")
  other.store(:local, "warblers", tab.stored(:local, "warblers"))
  while not other.is_disabled("Hint") {
    strike_all(other, ["h", "h"])
    other.press_in(css(".hint .primary"), "enter")
  }

  tab.store(:local, "warblers", other.stored(:local, "warblers"), is_heard: false)
  other
}

test "a tab that hasn't heard that the table is finished can't write on it" {
  set_time_limit(120s)
  tab = open_tab("/")
  fill(tab, first, "3")
  other = finish_elsewhere(tab)
  each(
    tab.press("9"),
    tab.press("backspace"),
    strike_all(tab, ["n", "2"]),
    fill(tab, "Birds on the crane on Monday", "9"),
  )
  other.store(:local, "warblers", tab.stored(:local, "warblers"))
  for either in [tab, other] {
    for _ in 0..2 {
      expect either.texts(css(".progress")) == ["Every tally matches"]
      expect grid(either, 1) == ["3 4 4 11", "4 2 3 9", "7 6 7 20"]
      either.reload()
    }
  }
}
