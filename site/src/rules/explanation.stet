// Sets a step, or the slate's sums, out as columns of arithmetic that a person can follow.
import ./slate { Side, Slate }
import ./table { Cell }
import ./tally { Count, Tally }
import ./working { Sign, Step, Term, negated, weight_in }

pub table Relation | words: Str {
  exactly          | "is"
  at_most          | "is at most"
  at_least         | "is at least"
}

// A blank count that's left over, under the letter that marks it on the grids.
pub data Unknown { letter: Text, weight: Int }

pub data Column {
  relation: Relation,
  terms: List<Term>,
  // The settled counts that don't cancel, each times its weight. Zeros are left out.
  settled: List<Int>,
  // They're in the order of their letters, so a hint's target comes first.
  unknowns: List<Unknown>,
}

pub data Explanation { columns: List<Column>, letters: Map<Cell, Text> }

// The target is A, and a hint's added lines come before its subtracted ones.
pub fn explain(step: Step, cells: [Cell], known: [Count?]) -> Explanation {
  sums = sums_in(step)
  var letters = Map<Cell, Text>()
  letters[cells[step.target]] = "A"
  for (_, terms) in sums {
    for cell in blanks_left_by([terms], cells, known) {
      if not letters.has(cell) { letters[cell] = capital_letter(letters.size) }
    }
  }

  columns = sums.map(((relation, terms)) => {
    set_out(relation, terms.sorted_by(term => -term.sign), cells, known, letters)
  })

  Explanation { columns, letters }
}

fn sums_in(step: Step) -> List<(Relation, List<Term>)> {
  // A floor subtracts the target, which reads better when it's turned round to add it.
  floor = negated(step.floor)
  if floor == step.ceiling { return [(:exactly, floor)] }
  if floor.is_empty() { return [(:at_most, step.ceiling)] }
  [(:at_most, step.ceiling), (:at_least, floor)]
}

// There's a column for each sum, even an empty one. Lines stay in the order that they went in.
pub fn explain_slate(
  slate: Slate,
  tallies: [Tally],
  cells: [Cell],
  known: [Count?],
) -> Explanation {
  sums = Side.all.map(side => slate.lines(side, tallies))
  var letters = Map<Cell, Text>()
  for cell in blanks_left_by(sums, cells, known) { letters[cell] = small_letter(letters.size) }
  columns = sums.map(lines => set_out(relation_of(lines), lines, cells, known, letters))
  Explanation { columns, letters }
}

// The blanks that don't cancel from all of the sums, in the table's order. Each needs a letter.
fn blanks_left_by(sums: [List<Term>], cells: [Cell], known: [Count?]) -> List<Cell> {
  var blanks = List<Cell>()
  for i, cell in cells {
    if known[i] is none and sums.any(terms => weight_in(terms, cell) != 0) { blanks.push(cell) }
  }

  blanks
}

fn capital_letter(index: Int) -> Text { "{Char(u8(Int('A') + index))}" }

// No table has enough cells to get past "az".
fn small_letter(index: Int) -> Text { "{"a".repeat(index / 26)}{Char(u8(Int('a') + index % 26))}" }

fn relation_of(lines: [Term]) -> Relation {
  comparison = lines.first_where(line => line.tally is :more(..)) else return :exactly
  if comparison.sign > 0 { :at_least } else { :at_most }
}

fn set_out(
  relation: Relation,
  terms: [Term],
  cells: [Cell],
  known: [Count?],
  letters: Map<Cell, Text>,
) -> Column {
  var settled = List<Int>(), unknowns = List<Unknown>()
  for i, cell in cells {
    weight = weight_in(terms, cell)
    if weight == 0 or known[i] == 0 { continue }
    if known[i] is some(count) {
      settled.push(weight * count)
    } else {
      unknowns.push(Unknown { letter: letters[cell], weight })
    }
  }

  Column {
    relation,
    terms,
    settled,
    unknowns: unknowns.sorted_by(unknown => (unknown.letter.size, unknown.letter[..])),
  }
}

// The figure at the foot of the column.
pub fn Column.remainder(self) -> Int { @terms.sum(term => term.amount()) - @settled.sum() }

// Gives the unknowns as an expression, such as "2A − B".
pub fn Column.expression(self) -> Text {
  var text = ""
  for i, unknown in @unknowns {
    if i > 0 {
      text.add(if unknown.weight < 0 { " − " } else { " + " })
    } else if unknown.weight < 0 {
      text.add("−")
    }

    if unknown.weight.abs() > 1 { text.add("{unknown.weight.abs()}") }
    text.add(unknown.letter)
  }

  text
}

// Gives the foot of one of the slate's sums, such as "2a − b is at least 3".
pub fn Column.foot(self) -> Text {
  figure = @remainder()
  says = "{@relation.words} {if figure < 0 { "−" } else { "" }}{figure.abs()}"
  if not @unknowns.is_empty() { return "{@expression()} {says}" }
  is_true = match @relation {
    :exactly => figure == 0
    :at_most => figure >= 0
    :at_least => figure <= 0
  }

  if is_true { "Nothing is blank in this sum." } else { "0 {says}" }
}

// The settled counts that the sum adds, or with a sign of -1, those that it subtracts.
pub fn Column.settled_with(self, sign: Sign) -> List<Int> {
  @settled.map(birds => sign * birds).filter(birds => birds > 0)
}

// Whether the foot of the column is already as plain as "A is at most 3".
pub fn Column.speaks_for_itself(self) -> Bool { @expression() == "A" and @remainder() > 0 }

pub fn Column.conclusion(self) -> Text {
  times = @unknowns[0].weight
  count = if @relation == :at_least {
    @remainder().ceil_div(times)
  } else {
    @remainder().floor_div(times)
  }

  reason = match (@unknowns.size > 1, @remainder() % times != 0) {
    (true, true) => "Counts are whole and never below zero, so"
    (true, false) => "No count is below zero, so"
    (false, true) => "Counts are whole, so"
    (false, false) => "So"
  }

  "{reason} A {if count == 0 { "is" } else { @relation.words }} {count}."
}
