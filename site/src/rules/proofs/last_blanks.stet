// Why a total with one blank has just that box's birds left. Each goes over the first `size` cells.
part of last_blanks

proof fn counts_other_blanks(group: Group, at: Size, cells: [Cell], known: [Count?], size: Int) {
  require at < cells.size and 0 <= size <= cells.size and known.size == cells.size
  require group.has(cells[at]) and known[at] is none

  spec blanks = range_list(0, size).count(i => group.has(cells[i]) and known[i] is none)
  spec own = if at < size { 1 } else { 0 }
  claim blanks >= own
  claim (blanks == own)
    == every i in 0..size { i == at or not group.has(cells[i]) or known[i] is not none }

  if size > 0 { counts_other_blanks(group, at, cells, known, size - 1) }
}

proof fn last_blank_has_the_rest(
  group: Group,
  at: Size,
  cells: [Cell],
  known: [Count?],
  counts: [Int],
  size: Int,
) {
  require at < cells.size and 0 <= size <= cells.size and known.size == cells.size
  require completes(known, counts)
  require every i in 0..cells.size { (group.has(cells[i]) and known[i] is none) == (i == at) }
  claim range_list(0, size).sum(i => if group.has(cells[i]) { counts[i] } else { 0 })
    == range_list(0, size).sum(i => if group.has(cells[i]) { known[i] else 0 } else { 0 })
      + if at < size { counts[at] } else { 0 }

  if size > 0 {
    last_blank_has_the_rest(group, at, cells, known, counts, size - 1)
  }
}
