import test_tabs { BrowserTab, css, open_tab }
import ../helpers/playing { grid, type_in }

with test_tabs

const total = "Redstarts aboard on Monday"

// Selects the cook's total of 9, and reads its corner and its caption.
fn read_total(tab: BrowserTab) -> (Text, Text, Text) {
  tab.click(total)
  corner = css("[aria-label='{total}'] .remainder")
  (
    tab.attribute(corner, "data-standing") else "",
    tab.texts(corner).join(""),
    tab.texts(css(".caption span"))[0],
  )
}

test "a total says what's left, and then whether it matches" {
  tab = open_tab("/")
  expect read_total(tab) == ("open", "5", "The cook counted 9. That leaves 5 for 2 blanks.")
  type_in(tab, "Redstarts on the cargo on Monday", "7")
  expect read_total(tab) == ("broken", "", "The cook counted 9. You have 2 too many.")
  type_in(tab, "Redstarts on the cargo on Monday", "2")
  expect read_total(tab) == ("open", "3", "The cook counted 9. That leaves 3 for 1 blank.")
  type_in(tab, "Redstarts on the crane on Monday", "2")
  expect read_total(tab) == ("broken", "", "The cook counted 9. You have 1 too few.")
  expect tab.count(css(".spot.broken")) == 1
  type_in(tab, "Redstarts on the crane on Monday", "3")
  expect read_total(tab) == ("met", "", "The cook counted 9. Your counts match.")
}

test "a missing total adds up the player's counts, but never replaces a jotting" {
  tab = open_tab("/")
  type_in(tab, "Birds on the crane on Monday", "12")
  type_in(tab, "Yellow warblers in the rigging on Monday", "1")
  type_in(tab, "Redstarts on the crane on Monday", "2")
  expect grid(tab, 1) == ["1 . 4 .", "4 . 2 9", "7 . 12 ."]
  type_in(tab, "Yellow warblers on the cargo on Monday", "3")
  expect grid(tab, 1) == ["1 3 4 8", "4 . 2 9", "7 . 12 ."]
}
