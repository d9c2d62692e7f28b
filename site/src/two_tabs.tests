// A tab can write before it has heard of another's change to the same voyage.
import test_tabs { open_tab }
import ./helpers { fill, grid }

with test_tabs

const first = "Yellow warblers in the rigging on Monday"

test "a count that's typed in a tab that's behind joins those from the other tab" {
  other = open_tab("/", browser: "other")
  fill(other, "Redstarts on the cargo on Monday", "2")
  fill(other, "Redstarts on the crane on Monday", "3")

  tab = open_tab("/")
  tab.store(:local, "warblers", other.stored(:local, "warblers"), is_heard: false)
  fill(tab, first, "3")
  expect grid(tab, 1) == ["3 . 4 .", "4 2 3 9", "7 . 7 ."]
}
