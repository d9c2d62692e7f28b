import json
import test_tabs { BrowserTab, css, open_blank_tab, open_tab }
import ../helpers/playing { type_in }
import ../rules/logbook { Logbook }
import ../rules/table { Day }
import ../rules/voyage { Voyage }

with test_tabs

// The birds that are drawn in the rigging, on the cargo and on the crane.
fn drawn(tab: BrowserTab, species: Str) -> List<Int> {
  ["rigging", "cargo", "crane"].map(
    perch => Int(tab.count(css(".flock[data-perch={perch}] [data-species={species}]")))
  )
}

test "each settled count is that many birds of its species, on its perch, on its day" {
  tab = open_tab("/")
  expect drawn(tab, "yellow") == [0, 0, 4] and drawn(tab, "redstart") == [4, 0, 0]
  expect tab.count(css(".flier")) == 4

  type_in(tab, "Redstarts on the cargo on Monday", "9")
  type_in(tab, "Yellow warblers in the rigging on Monday", "0")
  expect drawn(tab, "yellow") == [0, 0, 4] and drawn(tab, "redstart") == [4, 9, 0]
  expect tab.count(css(".flier")) == 2

  type_in(tab, "Yellow warblers on the cargo on Tuesday", "1")
  expect drawn(tab, "yellow") == [0, 1, 0] and drawn(tab, "redstart") == [0, 0, 0]
  expect tab.texts(css(".days button")) == ["Mon 17 birds", "Tue 1 bird"]
  tab.click("Mon 17 birds")
  expect drawn(tab, "redstart") == [4, 9, 0]

  // A new count brings its own day back into view.
  tab.press("2")
  expect drawn(tab, "yellow") == [0, 2, 0]
}

test "notes, jottings and erased counts put no birds on deck" {
  tab = open_tab("/")
  type_in(tab, "Redstarts on the cargo on Monday", "2")
  tab.click("Erase")
  tab.click("Notes")
  type_in(tab, "Redstarts on the crane on Monday", "3")
  type_in(tab, "Birds on the crane on Monday", "7")
  expect drawn(tab, "redstart") == [4, 0, 0] and tab.count(css(".deck [data-species]")) == 8
}

test "a flock sits on its own perch, at its own species' height" {
  tab = open_tab("/")
  expect tab.attribute(css(".flock:has([data-species=yellow])"), "transform")
    == "translate(1010 82)"
  expect tab.attribute(css(".flock:has([data-species=redstart])"), "transform")
    == "translate(440 118)"
}

test "the largest table has every count on deck, and in the totals at landfall" {
  set_time_limit(120s)
  voyage = Voyage { route: :gale, number: 1 }
  puzzle = voyage.puzzle()
  var logbook = Logbook()
  logbook.open(voyage)
  for i, cell in puzzle.cells { logbook.keep(voyage, puzzle, :enter(cell, puzzle.answer[i])) }
  tab = open_blank_tab()
  tab.store(:local, "warblers", json.encode(logbook))
  tab.visit("/")

  // The answer has twelve counts for each day, and within those, three for each species.
  var totals: List<Int> = [0, 0, 0, 0]
  for d, day in Day.all {
    tab.click(css(".days button:nth-child({d + 1})"))
    expect tab.attribute(css(".deck"), "data-day") == day.name
    for s, species in ["yellow", "redstart", "cerulean", "blackpoll"] {
      counts = List.filled_by(3, p => Int(puzzle.answer[12 * d + 3 * s + p]))
      expect drawn(tab, species) == counts
      totals[s] += counts.sum()
    }
  }

  expect tab.texts(css(".landfall b")) == totals.map(birds => "{birds}")
  expect tab.is_visible("You counted {totals.sum()} warblers over 3 days.")
}
