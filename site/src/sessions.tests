// Plays at random on three voyages, and compares the page with a plain model after every move.
import random
import test_tabs { BrowserTab, css, open_tab }
import ./helpers/playing { clear_sheet, go_to_voyage, notes, strike, type_in, voyage_of }
import ./helpers/tabs { work_unheard }
import ./rules/crew { name_of }
import ./rules/plain_fill { plain_fill }
import ./rules/table { Cell }
import ./rules/tally { Count }
import ./rules/voyage { Voyage }

with test_tabs

// Two counts, and then a total, that none of the three voyages gives.
const spots: List<Text> = [
  "Yellow warblers on the cargo on Monday",
  "Yellow warblers on the cargo on Tuesday",
  "Yellow warblers aboard on Tuesday",
]

const voyages: List<(Text, Text)> = [("Harbor", "1"), ("Harbor", "2"), ("Coast", "1")]

const puzzles = [
  Voyage { route: :harbor, number: 1 }.puzzle(),
  Voyage { route: :harbor, number: 2 }.puzzle(),
  Voyage { route: :coast, number: 1 }.puzzle(),
]

// A total that each of them does give.
const totals: List<Text> = [
  "Birds in the rigging on Monday",
  "Birds in the rigging on Monday",
  "Birds on the crane on Monday",
]

type Move =
  | digit
  | erase
  | notes
  | regroup
  | undo
  | redo
  | start_over
  | sail
  | reload
  | put
  | remove
  | wipe
  | fill

// Digits and the slate's lines come up most, so that there's something to lose.
const moves: List<Move> = Move.all
  + List.filled(7, Move.digit)
  + List.filled(5, Move.put)
  + [Move.undo, Move.erase, Move.fill]

data Written { figure: Int? = none, notes: List<Int> = [] }

// The voyage's first comparison, or else its total.
data Line { is_comparison: Bool, is_added: Bool }

data Paper {
  spots: List<Written> = List.filled(spots.size, Written {}),
  sums: List<List<Line>> = [[], []],
  // What Fill has entered in any other box.
  others: Map<Cell, Count> = Map(),
}

data Model {
  sheets: List<Paper> = List.filled(voyages.size, Paper {}),
  voyage: Int = 0,
  is_noting: Bool = false,
  // The spot of the last move, if that was a digit.
  typed_on: Int? = none,
  earlier: List<Paper> = [],
  later: List<Paper> = [],
}

fn Model.change(edit self, sheet: Paper) {
  if sheet == @sheets[@voyage] { return }
  @earlier.push(replace(edit @sheets[@voyage], sheet))
  @later.clear()
}

fn Model.write(edit self, spot: Int, digit: Int, follows_digit: Bool) {
  var sheet = copy @sheets[@voyage]
  Written { figure, notes: noted } = copy sheet.spots[spot]
  if spot == 2 {
    sheet.spots[spot].figure = if follows_digit and figure is some(tens) and tens < 10 {
      10 * tens + digit
    } else {
      digit
    }
  } else if not @is_noting {
    sheet.spots[spot].figure = digit
  } else {
    others = noted.filter(note => note != digit)
    is_taken_away = figure is none and noted.has(digit)
    sheet.spots[spot] = Written {
      notes: if is_taken_away { others } else { (others + [digit]).sorted() },
    }
  }

  @change(sheet)
}

fn Model.erase(edit self, spot: Int) {
  var sheet = copy @sheets[@voyage]
  if sheet.spots[spot].figure.take() is none { sheet.spots[spot].notes.clear() }
  @change(sheet)
}

fn spot_of(cell: Cell) -> Size? { spots.find(name_of(cell.group())) }

// Returns what the page should say.
fn Model.fill(edit self) -> Text {
  var sheet = copy @sheets[@voyage], entries = copy sheet.others
  for cell in puzzles[@voyage].cells {
    if spot_of(cell) is some(spot) and sheet.spots[spot].figure is some(figure) {
      entries[cell] = figure
    }
  }

  added = plain_fill(puzzles[@voyage], entries)
  for cell, count in added {
    match spot_of(cell) {
      some(spot) => sheet.spots[spot].figure = Int(count)
      none => sheet.others[cell] = count
    }
  }

  @change(sheet)
  match added.size {
    0 => "Nothing to fill."
    1 => "Filled 1 box."
    else => "Filled {added.size} boxes."
  }
}

// A sum has only the one comparison, so the other way round it always cancels.
fn Model.put(edit self, side: Int, line: Line) {
  var sheet = copy @sheets[@voyage]
  edit lines = sheet.sums[side]
  if lines.find_last_where(other => other == Line { ..line, is_added: not line.is_added })
      is some(at) {
    _ = lines.remove(at)
  } else if lines.size < 8 {
    lines.push(line)
  }

  @change(sheet)
}

fn put_line(tab: BrowserTab, edit model: Model, edit rng: random.Rng) {
  (side, line) = (rng.below(2), Line { is_comparison: rng.chance(0.4), is_added: rng.chance(0.6) })
  tab.click(["First sum", "Second sum"][side])
  tab.click(
    if line.is_comparison { css(".remarks li:first-child button") } else { totals[model.voyage] }
  )
  (key, button) = if line.is_added { ("+", "Add") } else { ("-", "Subtract") }
  if rng.chance(0.5) { strike(tab, key) } else { tab.click(button) }
  model.put(side, line)
}

fn remove_line(tab: BrowserTab, edit model: Model, edit rng: random.Rng) {
  var sheet = copy model.sheets[model.voyage]
  side = rng.below(2)
  if sheet.sums[side].is_empty() { return }
  at = rng.below(sheet.sums[side].size)
  tab.click(css("{sum_selector(side)} [aria-label='Remove line {at + 1}']"))
  _ = sheet.sums[side].remove(at)
  model.change(sheet)
}

fn sum_selector(side: Int) -> Text { ".sum:nth-of-type({side + 1})" }

fn make_move(tab: BrowserTab, edit model: Model, edit rng: random.Rng) {
  (move, digit) = (moves[rng.below(moves.size)], rng.below(3))
  typed_on = model.typed_on.take()
  follows_digit = move == :digit and typed_on is not none and rng.chance(0.7)
  spot = if follows_digit and typed_on is some(same) { same } else { rng.below(spots.size) }
  if not follows_digit { tab.click(spots[spot]) }
  match move {
    :digit => {
      if rng.chance(0.5) { tab.press("{digit}") } else { tab.click(css(".digit", text: "{digit}")) }
      model.write(spot, digit, follows_digit)
      model.typed_on = spot
    }
    :erase => {
      if rng.chance(0.5) { tab.press("backspace") } else { tab.click("Erase") }
      model.erase(spot)
    }
    :notes => {
      if rng.chance(0.5) { tab.press("n") } else { tab.click("Notes") }
      model.is_noting = not model.is_noting
    }
    :regroup => if rng.chance(0.5) { tab.press("g") } else { tab.click("By perch") }
    :undo => {
      tab.press("control+z")
      if model.earlier.pop() is some(sheet) {
        model.later.push(replace(edit model.sheets[model.voyage], sheet))
      }
    }
    :redo => {
      tab.press("control+y")
      if model.later.pop() is some(sheet) {
        model.earlier.push(replace(edit model.sheets[model.voyage], sheet))
      }
    }
    :start_over => {
      if not tab.is_disabled("Start over") { clear_sheet(tab) }
      model.change(Paper {})
    }
    :sail => {
      voyage = (model.voyage + 1 + rng.below(2)) % voyages.size
      sail(tab, voyage)
      model = Model { sheets: model.sheets, voyage, is_noting: model.is_noting }
    }
    :reload => {
      tab.reload()
      model = Model { sheets: model.sheets, voyage: model.voyage }
    }
    :put => put_line(tab, edit model, edit rng)
    :remove => remove_line(tab, edit model, edit rng)
    :wipe => {
      if not tab.is_disabled("Wipe the slate") { tab.click("Wipe the slate") }
      model.change(Paper { ..model.sheets[model.voyage], sums: [[], []] })
    }
    :fill => {
      if rng.chance(0.5) { tab.press("f") } else { tab.click("Fill") }
      expect tab.texts(css(".filled")) == [model.fill()]
    }
  }
}

fn sail(tab: BrowserTab, voyage: Int) {
  (route, number) = voyages[voyage]
  go_to_voyage(tab, route, number)
}

// An entry hides the notes under it.
fn expect_sheet(tab: BrowserTab, sheet: Paper) {
  for i, written in sheet.spots {
    figures = tab.texts(css("[aria-label='{spots[i]}'] .figure"))
    expect figures == if written.figure is some(figure) { ["{figure}"] } else { [] }
    expect notes(tab, spots[i]) == written.notes.filter(_ => figures.is_empty()).map(it => "{it}")
  }

  for cell, count in sheet.others {
    expect tab.texts(css("[aria-label='{name_of(cell.group())}'] .entry")) == ["{count}"]
  }

  expect tab.count(css(".entry, .jotting, .notes"))
    == sheet.spots.count(written => written != Written {}) + sheet.others.size
  for side, lines in sheet.sums {
    shown = "{sum_selector(side)} .line:has(button)"
    expect tab.texts(css("{shown} .words")).map(words => words.starts_with("More "))
      == lines.map(line => line.is_comparison)
    expect tab.texts(css("{shown} .amount")).map(amount => amount.starts_with("+"))
      == lines.map(line => line.is_added)
  }
}

test "the page keeps the same sheets as a plain model" {
  set_time_limit(480s)
  var rng = random.new(each(1..=4)), model = Model {}
  tab = open_tab("/")
  for _ in 0..110 {
    make_move(tab, edit model, edit rng)
    expect_sheet(tab, model.sheets[model.voyage])
    expect tab.is_disabled("Undo") == model.earlier.is_empty()
    expect tab.is_disabled("Redo") == model.later.is_empty()
  }

  tab.reload()
  for voyage, sheet in model.sheets {
    sail(tab, voyage)
    expect_sheet(tab, sheet)
  }
}

// Takes in another tab's work, which ends Undo only if it was on this tab's voyage.
fn Model.hear(edit self, sheets: List<Paper>) {
  if sheets[@voyage] != @sheets[@voyage] { (@earlier, @later) = ([], []) }
  @sheets = sheets
}

// What a hint is about, which is the voyage and its counts.
fn Model.counts(self) -> (Int, Int?, Int?, Map<Cell, Count>) {
  sheet = @sheets[@voyage]
  (@voyage, sheet.spots[0].figure, sheet.spots[1].figure, sheet.others)
}

test "two tabs that take turns at random each agree with their own model" {
  set_time_limit(480s)
  var rng = random.new(each(1..=3)), models = [Model {}, Model {}]
  tabs = [open_tab("/"), open_tab("/")]
  for _ in 0..70 {
    mover = rng.below(2)
    watcher = 1 - mover
    tabs[watcher].click("Hint")
    models[watcher].typed_on = none
    (counts, selected) = (models[watcher].counts(), tabs[watcher].texts(css(".caption strong")))

    make_move(tabs[mover], edit models[mover], edit rng)
    sheets = copy models[mover].sheets
    models[watcher].hear(sheets)
    expect tabs[watcher].texts(css(".caption strong")) == selected
    expect (tabs[watcher].count(css(".hint")) == 1) == (models[watcher].counts() == counts)
    for i, model in models {
      (route, number) = voyages[model.voyage]
      expect voyage_of(tabs[i]) == "{route} {number}"
      expect_sheet(tabs[i], model.sheets[model.voyage])
      expect tabs[i].is_disabled("Undo") == model.earlier.is_empty()
      expect tabs[i].is_disabled("Redo") == model.later.is_empty()
    }
  }
}

test "a tab that hasn't yet heard of another's work on a different voyage doesn't lose it" {
  tab = open_tab("/")
  work_unheard(tab, other => {
    sail(other, 1)
    type_in(other, spots[0], "7")
  })

  type_in(tab, spots[1], "2")

  tab.reload()
  sail(tab, 0)
  expect_sheet(tab, Paper { spots: [Written {}, Written { figure: 2 }, Written {}] })
  sail(tab, 1)
  expect_sheet(tab, Paper { spots: [Written { figure: 7 }, Written {}, Written {}] })
}
