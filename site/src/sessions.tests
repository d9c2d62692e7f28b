// Plays at random on three voyages, and compares the page with a plain model after every move.
import random
import test_tabs { BrowserTab, css, open_tab }
import ./helpers { clear_sheet, notes, voyage_of }

with test_tabs

// Two counts, and then a total, that none of the three voyages gives.
const spots: List<Text> = [
  "Yellow warblers on the cargo on Monday",
  "Yellow warblers on the cargo on Tuesday",
  "Yellow warblers aboard on Tuesday",
]

const voyages: List<(Text, Text)> = [("Harbor", "1"), ("Harbor", "2"), ("Coast", "1")]

type Move = digit | erase | pencil | regroup | undo | redo | start_over | sail | reload

// Digits come up most, so that there's something to lose.
const moves: List<Move> = Move.all + List.filled(7, Move.digit) + [Move.undo, Move.erase]

data Written { figure: Int? = none, notes: List<Int> = [] }

data Model {
  sheets: List<List<Written>> = List.filled(voyages.size, blank()),
  voyage: Int = 0,
  is_pencil: Bool = false,
  earlier: List<List<Written>> = [],
  later: List<List<Written>> = [],
}

fn blank() -> List<Written> { List.filled(spots.size, Written {}) }

fn Model.change(edit self, sheet: List<Written>) {
  if sheet == @sheets[@voyage] { return }
  @earlier.push(replace(edit @sheets[@voyage], sheet))
  @later.clear()
}

fn Model.write(edit self, spot: Int, digit: Int) {
  var sheet = copy @sheets[@voyage]
  Written { figure, notes: noted } = copy sheet[spot]
  if spot == 2 {
    sheet[spot].figure = if figure is some(tens) and tens < 10 { 10 * tens + digit } else { digit }
  } else if not @is_pencil {
    sheet[spot].figure = digit
  } else {
    others = noted.filter(note => note != digit)
    is_taken_away = figure is none and noted.has(digit)
    sheet[spot] = Written {
      notes: if is_taken_away { others } else { (others + [digit]).sorted() },
    }
  }

  @change(sheet)
}

fn Model.erase(edit self, spot: Int) {
  var sheet = copy @sheets[@voyage]
  if sheet[spot].figure.take() is none { sheet[spot].notes.clear() }
  @change(sheet)
}

fn make_move(tab: BrowserTab, edit model: Model, edit rng: random.Rng) {
  (spot, digit) = (rng.below(spots.size), rng.below(3))
  tab.click(spots[spot])
  match moves[rng.below(moves.size)] {
    :digit => {
      if rng.chance(0.5) { tab.press("{digit}") } else { tab.click(css(".digit", text: "{digit}")) }
      model.write(spot, digit)
    }
    :erase => {
      if rng.chance(0.5) { tab.press("backspace") } else { tab.click("Erase") }
      model.erase(spot)
    }
    :pencil => {
      if rng.chance(0.5) { tab.press("n") } else { tab.click("Notes") }
      model.is_pencil = not model.is_pencil
    }
    :regroup => if rng.chance(0.5) { tab.press("g") } else { tab.click("By perch") }
    :undo => {
      tab.press("control+z")
      if model.earlier.pop() is some(sheet) {
        model.later.push(replace(edit model.sheets[model.voyage], sheet))
      }
    }
    :redo => {
      tab.press("control+y")
      if model.later.pop() is some(sheet) {
        model.earlier.push(replace(edit model.sheets[model.voyage], sheet))
      }
    }
    :start_over => {
      if not tab.is_disabled("Start over") { clear_sheet(tab) }
      model.change(blank())
    }
    :sail => {
      voyage = (model.voyage + 1 + rng.below(2)) % voyages.size
      sail(tab, voyage)
      model = Model { sheets: model.sheets, voyage, is_pencil: model.is_pencil }
    }
    :reload => {
      tab.reload()
      model = Model { sheets: model.sheets, voyage: model.voyage }
    }
  }
}

fn sail(tab: BrowserTab, voyage: Int) {
  (route, number) = voyages[voyage]
  tab.click(route)
  tab.type("Voyage", number)
  tab.press("enter")
}

// An entry hides the notes under it.
fn expect_sheet(tab: BrowserTab, sheet: [Written]) {
  for i, written in sheet {
    figures = tab.texts(css("[aria-label='{spots[i]}'] .figure"))
    expect figures == if written.figure is some(figure) { ["{figure}"] } else { [] }
    expect notes(tab, spots[i]) == written.notes.filter(_ => figures.is_empty()).map(it => "{it}")
  }

  expect tab.count(css(".entry, .jotting, .notes")) == sheet.count(written => written != Written {})
}

test "the page keeps the same sheets as a plain model" {
  set_time_limit(120s)
  var rng = random.new(each(1..=4)), model = Model {}
  tab = open_tab("/")
  for _ in 0..80 {
    make_move(tab, edit model, edit rng)
    expect_sheet(tab, model.sheets[model.voyage])
    expect tab.is_disabled("Undo") == model.earlier.is_empty()
    expect tab.is_disabled("Redo") == model.later.is_empty()
  }

  tab.reload()
  for voyage, sheet in model.sheets {
    sail(tab, voyage)
    expect_sheet(tab, sheet)
  }
}

// Takes in another tab's work, which ends Undo only if it was on this tab's voyage.
fn Model.hear(edit self, sheets: List<List<Written>>) {
  if sheets[@voyage] != @sheets[@voyage] { (@earlier, @later) = ([], []) }
  @sheets = sheets
}

// What a hint is about, which is the voyage and its two counts.
fn Model.counts(self) -> (Int, Int?, Int?) {
  (@voyage, @sheets[@voyage][0].figure, @sheets[@voyage][1].figure)
}

test "two tabs that take turns at random each agree with their own model" {
  set_time_limit(120s)
  var rng = random.new(each(1..=3)), models = [Model {}, Model {}]
  tabs = [open_tab("/"), open_tab("/")]
  for _ in 0..50 {
    mover = rng.below(2)
    watcher = 1 - mover
    tabs[watcher].click("Hint")
    (counts, selected) = (models[watcher].counts(), tabs[watcher].texts(css(".caption strong")))

    make_move(tabs[mover], edit models[mover], edit rng)
    sheets = copy models[mover].sheets
    models[watcher].hear(sheets)
    expect tabs[watcher].texts(css(".caption strong")) == selected
    expect (tabs[watcher].count(css(".hint")) == 1) == (models[watcher].counts() == counts)
    for i, model in models {
      (route, number) = voyages[model.voyage]
      expect voyage_of(tabs[i]) == "{route} {number}"
      expect_sheet(tabs[i], model.sheets[model.voyage])
      expect tabs[i].is_disabled("Undo") == model.earlier.is_empty()
      expect tabs[i].is_disabled("Redo") == model.later.is_empty()
    }
  }
}

test "a tab that hasn't yet heard of another's work on a different voyage doesn't lose it" {
  other = open_tab("/", browser: "other")
  sail(other, 1)
  other.click(spots[0])
  other.press("7")

  tab = open_tab("/")
  tab.store(:local, "warblers", other.stored(:local, "warblers"), is_heard: false)
  tab.click(spots[1])
  tab.press("2")

  tab.reload()
  sail(tab, 0)
  expect_sheet(tab, [Written {}, Written { figure: 2 }, Written {}])
  sail(tab, 1)
  expect_sheet(tab, [Written { figure: 7 }, Written {}, Written {}])
}
