// Why a sum of true tallies is true as well.
part of working

// The first `size` counts, each times its weight in the sum.
spec fn weighed(terms: [Term], cells: [Cell], counts: [Int], size: Int) -> Int {
  require 0 <= size <= cells.size and counts.size == cells.size

  if size == 0 { return 0 }
  weighed(terms, cells, counts, size - 1) + weight_in(terms, cells[size - 1]) * counts[size - 1]
}

proof fn sum_is_limited(terms: [Term], cells: [Cell], counts: [Int]) {
  require counts.size == cells.size
  require every term in terms { is_upper_limit(term) and is_true(term.tally, cells, counts) }
  claim weighed(terms, cells, counts, cells.size) <= terms.sum(term => term.amount())

  if terms.size > 0 {
    sum_is_limited(terms[..terms.size - 1], cells, counts)
    last_term_adds_its_birds(terms, cells, counts, cells.size)
  }
}

spec fn birds_among(group: Group, cells: [Cell], counts: [Int], size: Int) -> Int {
  require 0 <= size <= cells.size and counts.size == cells.size

  range_list(0, size).sum(i => if group.has(cells[i]) { counts[i] } else { 0 })
}

proof fn last_term_adds_its_birds(terms: [Term], cells: [Cell], counts: [Int], size: Int) {
  require terms.size > 0 and 0 <= size <= cells.size and counts.size == cells.size

  spec last = terms[terms.size - 1]
  spec birds = match last.tally {
    :total(group, _) => birds_among(group, cells, counts, size)
    :more(larger, smaller) =>
      birds_among(larger, cells, counts, size) - birds_among(smaller, cells, counts, size)
  }

  claim weighed(terms, cells, counts, size)
    == weighed(terms[..terms.size - 1], cells, counts, size) + last.sign * birds

  if size > 0 { last_term_adds_its_birds(terms, cells, counts, size - 1) }
}
