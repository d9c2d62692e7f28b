// Which digits join the figure that's jotted on a missing total, and which start a new one.
import test_tabs { BrowserTab, css, open_tab }
import ./helpers { fill }

with test_tabs

const first = "Yellow warblers in the rigging on Monday"
const missing = "Birds on the crane on Monday"

fn jotting(tab: BrowserTab) -> Text { tab.texts(css("[aria-label='{missing}'] .jotting")).join("") }

test "typing over a jotting replaces it" {
  tab = open_tab("/")
  fill(tab, missing, "9")
  tab.reload()
  fill(tab, missing, "12")
  expect jotting(tab) == "12"
  tab.click(first)
  fill(tab, missing, "7")
  expect jotting(tab) == "7"
  fill(tab, missing, "75")
  expect jotting(tab) == "75"
  tab.click("Undo")
  expect jotting(tab) == "7"
  tab.press("4")
  expect jotting(tab) == "4"
}

test "quick presses of the keypad each count, and a digit past 99 starts a new figure" {
  tab = open_tab("/")
  tab.click(missing)
  tab.double_click(css(".digit", text: "1"))
  expect jotting(tab) == "11"
  tab.press("3")
  expect jotting(tab) == "3"
  tab.press("0")
  expect jotting(tab) == "30"
  tab.reload()
  expect jotting(tab) == "30"
}
