// A message lasts until the player moves on from what it's about, and then doesn't come back.
import test_tabs { BrowserTab, css, open_tab }

with test_tabs

fn messages(tab: BrowserTab) -> List<Text> {
  tab.texts(css(".filled, .refusal")).filter(message => message != "")
}

test "Fill's message and a refusal show together, and only the refusal goes with the chosen sum" {
  tab = open_tab("/")
  filled: List<Text> = ["Filled 2 boxes."]
  both = filled + ["A count can't go in a sum. Pick a total or a comparison."]
  tab.press("f")
  tab.click("Add")
  expect messages(tab) == both
  tab.press("g")
  expect messages(tab) == both
  for (label, left) in [
    ("Second sum", filled),
    ("First sum", filled),
    ("Add", both),
    ("Undo", []),
    ("Redo", []),
  ] {
    tab.click(label)
    expect messages(tab) == left
  }
}
