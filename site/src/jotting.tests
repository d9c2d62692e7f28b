// Which digits join the figure that's jotted on a missing total, and which start a new one.
import test_tabs { BrowserTab, css, open_tab }
import ./helpers/names { first_box, missing_total, monday_rigging, more_yellow }
import ./helpers/playing { add, clear_sheet, go_to_voyage, pick, type_in }
import ./helpers/tabs { work_unheard }

with test_tabs

fn jotting(tab: BrowserTab) -> Text {
  tab.texts(css("[aria-label='{missing_total}'] .jotting")).join("")
}

test "typing over a jotting replaces it" {
  tab = open_tab("/")
  type_in(tab, missing_total, "9")
  tab.reload()
  type_in(tab, missing_total, "12")
  expect jotting(tab) == "12"
  tab.click(first_box)
  type_in(tab, missing_total, "7")
  expect jotting(tab) == "7"
  type_in(tab, missing_total, "75")
  expect jotting(tab) == "75"
  tab.click("Undo")
  expect jotting(tab) == "7"
  tab.press("4")
  expect jotting(tab) == "4"
}

test "quick presses of the keypad each count, and a digit past 99 starts a new figure" {
  tab = open_tab("/")
  tab.click(missing_total)
  tab.double_click(css(".digit", text: "1"))
  expect jotting(tab) == "11"
  tab.press("3")
  expect jotting(tab) == "3"
  tab.press("0")
  expect jotting(tab) == "30"
  tab.reload()
  expect jotting(tab) == "30"
}

test "what's typed on a total that was just picked never depends on its old jotting" {
  set_time_limit(120s)
  tab = open_tab("/")
  (name, largest) = each((missing_total, 99), ("Birds aboard over all days", 199))
  if name != missing_total { go_to_voyage(tab, "Gale", "116") }

  figures = [0, 1, 9, 10, 19, largest]
  for earlier in figures {
    for later in figures {
      for figure in [earlier, later] {
        type_in(tab, name, "{figure}")
        expect tab.texts(css(".jotting")) == ["{figure}"]
      }
    }
  }
}

type Interruption =
  | reload
  | same_total
  | another_box
  | arrows
  | comparison
  | hint
  | another_voyage
  | same_voyage
  | undo_and_redo
  | erase_and_undo
  | fill
  | slate
  | start_over_and_undo
  | other_tab
  | other_tab_and_back
  | unheard_tab

// Each of these leaves the total selected, with its jotting as it was.
fn interrupt(tab: BrowserTab, interruption: Interruption) {
  match interruption {
    :reload => {
      tab.reload()
      tab.focus(missing_total)
    }
    :same_total => tab.click(missing_total)
    :another_box => for name in [first_box, missing_total] { tab.click(name) }
    :arrows => for key in ["left", "right"] { tab.press(key) }
    :comparison => pick(tab, more_yellow)
    :hint => {
      tab.press("h")
      tab.focus(missing_total)
    }
    :another_voyage => {
      for label in ["Next voyage", "Previous voyage"] { tab.click(label) }
      tab.focus(missing_total)
    }
    :same_voyage => {
      tab.type("Voyage", "01")
      tab.press("enter")
      tab.focus(missing_total)
    }
    :undo_and_redo => for label in ["Undo", "Redo"] { tab.click(label) }
    :erase_and_undo => for label in ["Erase", "Undo"] { tab.click(label) }
    :fill => tab.press("f")
    :slate => tab.click("Wipe the slate")
    :start_over_and_undo => {
      clear_sheet(tab)
      tab.click("Undo")
    }
    :other_tab => type_in(open_tab("/"), first_box, "3")
    :other_tab_and_back => {
      other = open_tab("/")
      type_in(other, first_box, "3")
      other.click("Undo")
    }
    :unheard_tab => work_unheard(tab, other => type_in(other, first_box, "3"))
  }
}

test "a digit starts a new figure after a reload, a pick or any other change to the sheet" {
  set_time_limit(120s)
  tab = open_tab("/")
  add(tab, monday_rigging)
  type_in(tab, missing_total, "1")
  interrupt(tab, each(Interruption.all))
  expect jotting(tab) == "1"
  tab.press("2")
  expect jotting(tab) == "2"
  tab.press("3")
  expect jotting(tab) == "23"
}

test "it joins the figure after anything else" {
  set_time_limit(120s)
  (tab, other) = (open_tab("/"), open_tab("/"))
  other.click("Coast")
  type_in(tab, missing_total, "1")
  each(tab.press("g"), tab.click("By perch"), tab.press("n"), tab.click("Add"), other.press("5"))
  tab.click(css(".digit", text: "2"))
  expect jotting(tab) == "12"
}

test "a digit that leaves the jotting as it was is no step of Undo, but starts a figure" {
  tab = open_tab("/")
  type_in(tab, missing_total, "1")
  type_in(tab, missing_total, "12")
  expect jotting(tab) == "12"
  tab.click("Undo")
  expect jotting(tab) == "1"
  tab.click("Undo")
  expect jotting(tab) == "" and tab.is_disabled("Undo")
}

test "a press of Fill that fills nothing doesn't end the figure" {
  tab = open_tab("/")
  tab.click("Coast")
  type_in(tab, "Birds on the crane on Tuesday", "1")
  tab.press("f")
  expect tab.texts(css(".filled")) == ["Nothing to fill."]
  tab.press("2")
  expect tab.texts(css(".jotting")) == ["12"] and not tab.is_visible("Nothing to fill.")
}

test "a figure ends even if one press both hears of another tab's change and reverses it" {
  tab = open_tab("/")
  add(tab, monday_rigging)
  type_in(tab, missing_total, "1")
  work_unheard(tab, other => add(other, monday_rigging))
  tab.click("Remove line 1")
  tab.press("2")
  expect jotting(tab) == "2"
}

test "a missing total of over a hundred birds can be jotted" {
  tab = open_tab("/")
  go_to_voyage(tab, "Gale", "116")
  type_in(tab, "Birds aboard over all days", "102")
  tab.reload()
  expect tab.texts(css(".jotting")) == ["102"]
}
