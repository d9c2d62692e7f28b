// Tabs on the same voyage share its sheet, even if one writes before it has heard of another's
// change.
import test_tabs { BrowserTab, open_tab }
import ./helpers/names { first_box, missing_total, second_box, third_box }
import ./helpers/playing { clear_sheet, grid, outlast_double_click, type_in }
import ./helpers/tabs { save_of, work_unheard }

with test_tabs

test "a count that's typed in a tab that's behind joins those from the other tab" {
  tab = open_tab("/")
  work_unheard(tab, other => {
    type_in(other, second_box, "2")
    type_in(other, third_box, "3")
  })

  type_in(tab, first_box, "3")
  expect grid(tab, 1) == ["3 . 4 .", "4 2 3 9", "7 . 7 ."]
}

fn write_notes(tab: BrowserTab, name: Str, digits: Str) {
  tab.press("n")
  type_in(tab, name, digits)
  tab.press("n")
}

// Returns a tab that has something to undo and to redo, and another that has since made one change
// of each kind. The first hasn't heard of those.
fn fall_behind() -> (BrowserTab, BrowserTab) {
  behind = open_tab("/")
  type_in(behind, second_box, "2")
  type_in(behind, "Redstarts on the cargo on Tuesday", "1")
  type_in(behind, third_box, "8")
  behind.click("Undo")

  ahead = work_unheard(behind, other => {
    other.click("Redstarts on the cargo on Tuesday")
    other.click("Erase")
    type_in(other, "Yellow warblers on the cargo on Tuesday", "2")
    write_notes(other, third_box, "35")
    type_in(other, missing_total, "1")
  })

  (behind, ahead)
}

type Writing = entry | note | jotting | erasure | hint

test "whatever is written in a tab that's behind, it's as if that tab had been up to date" {
  set_time_limit(120s)
  (behind, ahead) = fall_behind()
  writing = each(Writing.all)
  for tab in [behind, ahead] {
    match writing {
      :entry => type_in(tab, first_box, "6")
      :note => write_notes(tab, third_box, "4")
      :jotting => type_in(tab, missing_total, "2")
      :erasure => {
        tab.click(second_box)
        tab.click("Erase")
      }
      :hint => for label in ["Hint", "Show the working", "Enter 3"] {
        tab.click(label)
        outlast_double_click()
      }
    }
  }

  expect save_of(behind) == save_of(ahead)

  // Undo takes back just that, and never goes to a sheet from before the other tab's work.
  for _ in 0..3 { behind.press("control+z") }
  ahead.press("control+z")
  expect save_of(behind) == save_of(ahead)
}

test "a tab that's behind can't replace a sheet that it hasn't shown, and catches up instead" {
  set_time_limit(120s)
  (behind, ahead) = fall_behind()
  each(behind.click("Undo"), behind.click("Redo"), clear_sheet(behind))
  expect save_of(behind) == save_of(ahead) and grid(behind, 2) == grid(ahead, 2)
  expect behind.is_disabled("Undo") and behind.is_disabled("Redo")
}

test "two tabs share one sheet, and neither can undo the other's work" {
  (one, other) = (open_tab("/"), open_tab("/"))
  type_in(one, first_box, "3")
  type_in(other, "Redstarts on the cargo on Monday", "2")
  type_in(one, "Redstarts on the crane on Monday", "1")
  one.click("Undo")
  expect one.is_disabled("Undo")
  expect grid(one, 1) == ["3 . 4 .", "4 2 . 9", "7 . . ."] and grid(other, 1) == grid(one, 1)
}
