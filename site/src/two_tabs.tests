// A tab can write before it has heard of another's change to the same voyage.
import test_tabs { BrowserTab, open_tab, wait }
import ./helpers { clear_sheet, fill, grid }

with test_tabs

const first = "Yellow warblers in the rigging on Monday"
const second = "Redstarts on the cargo on Monday"
const third = "Redstarts on the crane on Monday"
const missing = "Birds on the crane on Monday"

test "a count that's typed in a tab that's behind joins those from the other tab" {
  other = open_tab("/", browser: "other")
  fill(other, second, "2")
  fill(other, third, "3")

  tab = open_tab("/")
  tab.store(:local, "warblers", other.stored(:local, "warblers"), is_heard: false)
  fill(tab, first, "3")
  expect grid(tab, 1) == ["3 . 4 .", "4 2 3 9", "7 . 7 ."]
}

fn write_notes(tab: BrowserTab, name: Str, digits: Str) {
  tab.press("n")
  fill(tab, name, digits)
  tab.press("n")
}

// Returns a tab that has something to undo and to redo, and another that has since made one change
// of each kind. The first hasn't heard of those.
fn fall_behind() -> (BrowserTab, BrowserTab) {
  (behind, ahead) = (open_tab("/"), open_tab("/", browser: "other"))
  fill(behind, second, "2")
  fill(behind, "Redstarts on the cargo on Tuesday", "1")
  fill(behind, third, "8")
  behind.click("Undo")

  ahead.store(:local, "warblers", saved(behind))
  ahead.click("Redstarts on the cargo on Tuesday")
  ahead.click("Erase")
  fill(ahead, "Yellow warblers on the cargo on Tuesday", "2")
  write_notes(ahead, third, "35")
  fill(ahead, missing, "1")
  behind.store(:local, "warblers", saved(ahead), is_heard: false)
  (behind, ahead)
}

fn saved(tab: BrowserTab) -> Text {
  tab.stored(:local, "warblers") else panic("nothing was saved")
}

type Writing = entry | note | jotting | erasure | hint

test "whatever is written in a tab that's behind, it's as if that tab had been up to date" {
  set_time_limit(120s)
  (behind, ahead) = fall_behind()
  writing = each(Writing.all)
  for tab in [behind, ahead] {
    match writing {
      :entry => fill(tab, first, "6")
      :note => write_notes(tab, third, "4")
      :jotting => fill(tab, missing, "2")
      :erasure => {
        tab.click(second)
        tab.click("Erase")
      }
      :hint => for label in ["Hint", "Show the working", "Enter 3"] {
        tab.click(label)
        wait(500ms)
      }
    }
  }

  expect saved(behind) == saved(ahead)

  // Undo takes back just that, and never goes to a sheet from before the other tab's work.
  for _ in 0..3 { behind.press("control+z") }
  ahead.press("control+z")
  expect saved(behind) == saved(ahead)
}

test "a tab that's behind can't replace a sheet that it hasn't shown, and catches up instead" {
  set_time_limit(120s)
  (behind, ahead) = fall_behind()
  each(behind.click("Undo"), behind.click("Redo"), clear_sheet(behind))
  expect saved(behind) == saved(ahead) and grid(behind, 2) == grid(ahead, 2)
  expect behind.is_disabled("Undo") and behind.is_disabled("Redo")
}
