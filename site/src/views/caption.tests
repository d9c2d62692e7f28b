import test_tabs { BrowserTab, css, open_tab }
import ../helpers/playing { type_in }

with test_tabs

fn caption(tab: BrowserTab) -> Text { tab.texts(css(".caption span")).join("") }

test "the caption says how a box, a photograph and a missing total each stand" {
  tab = open_tab("/")
  expect caption(tab) == "How many? Type a digit, or use the keypad."
  tab.press("3")
  expect caption(tab) == "You've entered 3."
  tab.click("Yellow warblers on the crane on Monday")
  expect caption(tab) == "The radio officer's photograph shows 4."
  tab.click("Yellow warblers aboard on Monday")
  expect caption(tab) == "This total is missing. You can jot your own figure here."
  type_in(tab, "Yellow warblers on the cargo on Monday", "5")
  tab.click("Yellow warblers aboard on Monday")
  expect caption(tab) == "This total is missing. Your counts come to 12."
}
