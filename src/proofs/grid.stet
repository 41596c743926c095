part of grid

proof fn without_repeats(values: [Reading]) {
  require values.sorted((a, b) => a.value.is_below(b.value))
  decreases values.size
  claim every each in values.deduped_by(reading => reading.value) { values.has(each) }
  claim every each in values {
    has_value(values.deduped_by(reading => reading.value), each.value)
  }

  claim are_rising(values.deduped_by(reading => reading.value))

  if values.size > 0 { without_repeats(values[..values.size - 1]) }
}

// Two runs share a cell just when all their values are equal.
pub proof fn one_cell_for_each_run(
  grid: Grid,
  a: Int,
  first: [Reading],
  b: Int,
  second: [Reading],
) {
  require grid.is_cell_for(a, first) and grid.is_cell_for(b, second)
  claim (a == b) == every at in 0..first.size { first[at].value == second[at].value }

  if every at in 0..first.size { first[at].value == second[at].value } {
    regions.one_cell_for_each_point(grid.sizes, a, b)
  }
}
