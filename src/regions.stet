// Covers the holes in a grid with a few rectangular regions.
//
// A grid is given by its `sizes`, the number of values on each axis. Its cells are numbered in
// order, with the last axis changing fastest.

pub type AxisSize = Int where it >= 1

// Positions on one axis, including both ends.
pub data Span { first: Int, last: Int }

// One span for each axis.
pub type Region = List<Span>

pub spec fn volume(sizes: [AxisSize]) -> Int {
  claim result >= 1

  size = sizes.last() else return 1
  volume(sizes[..sizes.size - 1]) * size
}

// Whether the region has a span for each axis, which isn't empty and doesn't leave the grid.
pub spec fn fits(sizes: [AxisSize], region: [Span]) -> Bool {
  region.size == sizes.size
    and every axis in 0..sizes.size { 0 <= region[axis].first <= region[axis].last < sizes[axis] }
}

pub spec fn contains(sizes: [AxisSize], region: [Span], cell: Int) -> Bool {
  size = sizes.last() else return cell == 0
  span = region.last() else return false
  cell >= 0
    and span.first <= cell % size <= span.last
    and contains(sizes[..sizes.size - 1], region[..region.size - 1], cell / size)
}

pub spec fn is_in_any(sizes: [AxisSize], regions: [Region], cell: Int) -> Bool {
  any region in regions { contains(sizes, region, cell) }
}

pub spec fn has_only_holes(sizes: [AxisSize], is_hole: [Bool], region: [Span]) -> Bool {
  fits(sizes, region) and every cell: Int {
    if contains(sizes, region, cell) { 0 <= cell < is_hole.size and is_hole[cell] }
  }
}

// Returns how many cells the grid has, or none if that's over the limit.
pub fn count_cells(sizes: [AxisSize], limit: Size) -> Size? {
  claim if result is some(cells) { cells == volume(sizes) }

  var count = 1
  for size in sizes { count = try count.checked_mul(size) }

  if count <= limit { count } else { none }
}

// The cell's position on each axis.
pub spec fn point_of(sizes: [AxisSize], cell: Int) -> List<Int> {
  claim result.size == sizes.size
  claim if cell >= 0 { is_in_grid(sizes, result) }

  size = sizes.last() else return []
  point_of(sizes[..sizes.size - 1], cell / size) + [cell % size]
}

pub spec fn is_in_grid(sizes: [AxisSize], point: [Int]) -> Bool {
  point.size == sizes.size and every axis, position in point { 0 <= position < sizes[axis] }
}

pub fn positions_of(sizes: [AxisSize], cell: Int) -> List<Int> {
  claim result == point_of(sizes, cell)

  size = sizes.last() else return []
  positions_of(sizes[..sizes.size - 1], cell / size) + [cell % size]
}

// A region contains a cell just when each span has the cell's position, which is what's printed.
pub proof fn contains_by_positions(sizes: [AxisSize], region: [Span], cell: Int) {
  require region.size == sizes.size and 0 <= cell < volume(sizes)
  claim contains(sizes, region, cell) == every axis, position in point_of(sizes, cell) {
    region[axis].first <= position <= region[axis].last
  }

  last = sizes.size - 1
  if last >= 0 {
    contains_by_positions(sizes[..last], region[..last], cell / sizes[last])
  }
}

pub proof fn one_cell_for_each_point(sizes: [AxisSize], a: Int, b: Int) {
  require 0 <= a < volume(sizes) and 0 <= b < volume(sizes)
  require point_of(sizes, a) == point_of(sizes, b)
  claim a == b

  last = sizes.size - 1
  if last >= 0 {
    one_cell_for_each_point(sizes[..last], a / sizes[last], b / sizes[last])
  }
}

// Returns the region that has just this cell.
fn region_at(sizes: [AxisSize], cell: Int) -> Region {
  proved require 0 <= cell < volume(sizes)
  claim fits(sizes, result)
  claim every other: Int { contains(sizes, result, other) == (other == cell) }

  size = sizes.last() else return []
  region_at(sizes[..sizes.size - 1], cell / size) + [Span { first: cell % size, last: cell % size }]
}

// Returns the cell at these positions.
pub fn cell_at(sizes: [AxisSize], positions: [Int]) -> Int {
  proved require is_in_grid(sizes, positions)
  claim 0 <= result < volume(sizes) and point_of(sizes, result) == positions

  var cell = 0
  for axis, size in sizes {
    invariant 0 <= cell < volume(sizes[..axis])
    invariant point_of(sizes[..axis], cell) == positions[..axis]

    cell = cell * size + positions[axis]
  }

  cell
}

// Returns the cells that have one of the chosen positions on each axis.
pub fn cells_among(sizes: [AxisSize], chosen: [List<Int>]) -> List<Int> {
  proved require chosen.size == sizes.size
  proved require every axis, size in sizes {
    every position in chosen[axis] { 0 <= position < size }
  }

  claim every cell: Int { result.has(cell) == is_among(sizes, chosen, cell) } by {
    among_by_rows(sizes, chosen, cell)
  }

  size = sizes.last() else return [0]
  axis = sizes.size - 1
  rows = cells_among(sizes[..axis], chosen[..axis])
  var cells = List<Int>()
  for at, row in rows {
    invariant every cell: Int {
      cells.has(cell)
        == (cell >= 0 and rows[..at].has(cell / size) and chosen[axis].has(cell % size))
    }

    cells.append(cells_in_row(row, size, chosen[axis]))
  }

  cells
}

pub spec fn is_among(sizes: [AxisSize], chosen: [List<Int>], cell: Int) -> Bool {
  0 <= cell < volume(sizes)
    and chosen.size == sizes.size
    and every axis, position in point_of(sizes, cell) { chosen[axis].has(position) }
}

proof fn among_by_rows(sizes: [AxisSize], chosen: [List<Int>], cell: Int) {
  require chosen.size == sizes.size
  claim if sizes.last() is some(size) {
    axis = sizes.size - 1
    is_among(sizes, chosen, cell)
      == (cell >= 0
        and is_among(sizes[..axis], chosen[..axis], cell / size)
        and chosen[axis].has(cell % size))
  }
}

fn cells_in_row(row: Int, size: AxisSize, positions: [Int]) -> List<Int> {
  proved require row >= 0 and every position in positions { 0 <= position < size }
  claim every cell: Int {
    result.has(cell) == (cell >= 0 and cell / size == row and positions.has(cell % size))
  }

  positions.map(position => row * size + position)
}

// Returns the region's cells, in order.
pub fn cells_of(sizes: [AxisSize], region: [Span]) -> List<Int> {
  proved require fits(sizes, region)
  claim every cell: Int { result.has(cell) == contains(sizes, region, cell) }

  size = sizes.last() else return [0]
  axis = sizes.size - 1
  span = region[axis]
  rows = cells_of(sizes[..axis], region[..axis])
  var cells = List<Int>()
  for at, row in rows {
    invariant every cell: Int {
      cells.has(cell)
        == (cell >= 0 and rows[..at].has(cell / size) and span.first <= cell % size <= span.last)
    }

    add_row(edit cells, row, size, span)
  }

  cells
}

fn add_row(edit cells: List<Int>, row: Int, size: AxisSize, span: Span) {
  proved require row >= 0 and 0 <= span.first <= span.last < size
  claim every cell: Int {
    cells.has(cell)
      == ((old cells).has(cell)
        or (cell >= 0 and cell / size == row and span.first <= cell % size <= span.last))
  }

  start = row * size
  for next in start + span.first..start + span.last + 1 { cells.push(next) }
}

// Returns regions that have only holes, and together have them all. They may overlap, since that
// keeps them few and simple. Finding the very fewest is NP-hard, so the search is greedy.
pub fn cover(sizes: [AxisSize], is_hole: [Bool]) -> List<Region> {
  proved require is_hole.size == volume(sizes)
  claim every region in result { has_only_holes(sizes, is_hole, region) }
  claim every cell in 0..is_hole.size {
    if is_hole[cell] { is_in_any(sizes, result, cell) }
  }

  var regions = List<Region>(), is_covered = List.filled(is_hole.size, false)
  for seed in 0..is_hole.size {
    // The regions so far have only holes, and have every cell that's marked as covered.
    invariant every region in regions { has_only_holes(sizes, is_hole, region) }
    invariant every cell in 0..is_hole.size {
      if is_covered[cell] { is_in_any(sizes, regions, cell) }
    }

    if not is_hole[seed] or is_covered[seed] { continue }
    region = best_region(sizes, is_hole, is_covered, seed)
    mark(edit is_covered, cells_of(sizes, region), true)
    regions.push(region)
  }

  without_redundant(sizes, regions, is_hole.size)
}

fn mark<T: Plain + Equal>(edit marks: [T], cells: [Int], value: T) {
  claim every cell in 0..marks.size {
    identical(marks[cell], if cells.has(cell) { value } else { (old marks)[cell] })
  }

  for cell in cells { marks[cell] = value }
}

// Grows the seed along the axes in several orders, and returns the region that covers the most
// holes that aren't yet covered, or in a tie the larger. With three axes, it tries every order.
fn best_region(sizes: [AxisSize], is_hole: [Bool], is_covered: [Bool], seed: Int) -> Region {
  proved require is_hole.size == volume(sizes) and 0 <= seed < is_hole.size and is_hole[seed]
  claim has_only_holes(sizes, is_hole, result) and contains(sizes, result, seed)

  start = region_at(sizes, seed)
  var best = start, best_score = (0, 0)
  for order in axis_orders(sizes) {
    var region = start
    for axis in order { stretch(sizes, is_hole, edit region, axis) }

    cells = cells_of(sizes, region)
    score = (cells.count(cell => not is_covered[cell]), cells.size)
    if score > best_score {
      best = region
      best_score = score
    }
  }

  best
}

// Returns each rotation of the axes that have room to grow, forward and backward.
fn axis_orders(sizes: [AxisSize]) -> List<List<Size>> {
  var axes = List<Size>(), orders = List<List<Size>>()
  for axis, size in sizes {
    if size > 1 { axes.push(axis) }
  }

  for first in 0..axes.size {
    order = axes[first..] + axes[..first]
    orders.push_unique(order.reversed())
    orders.push_unique(order)
  }

  orders
}

// Extends the region both ways along an axis, for as long as it only gains holes.
fn stretch(sizes: [AxisSize], is_hole: [Bool], edit region: Region, axis: Size) {
  proved require has_only_holes(sizes, is_hole, region)
  claim has_only_holes(sizes, is_hole, region)
  claim every cell: Int {
    if contains(sizes, old region, cell) { contains(sizes, region, cell) }
  }

  while add_slice(sizes, is_hole, edit region, axis, region[axis].first - 1) {}
  while add_slice(sizes, is_hole, edit region, axis, region[axis].last + 1) {}
}

// Extends the region to a position next to it, if that only adds holes, and returns whether it did.
fn add_slice(
  sizes: [AxisSize],
  is_hole: [Bool],
  edit region: Region,
  axis: Size,
  position: Int,
) -> Bool {
  proved require has_only_holes(sizes, is_hole, region) and axis < region.size
  proved require position == region[axis].first - 1 or position == region[axis].last + 1
  claim has_only_holes(sizes, is_hole, region)
  claim every cell: Int {
    if contains(sizes, old region, cell) { contains(sizes, region, cell) }
  }

  if not 0 <= position < sizes[axis] { return false }
  var slice = copy region
  slice[axis] = Span { first: position, last: position }
  if not cells_of(sizes, slice).all(cell => is_hole[cell]) { return false }

  span = region[axis]
  region[axis] = Span { first: min(span.first, position), last: max(span.last, position) }
  prove every cell: Int {
    contains(sizes, region, cell)
      == (contains(sizes, old region, cell) or contains(sizes, slice, cell))
  } by {
    joins_on_one_axis(sizes, old region, slice, region, axis, cell)
  }

  true
}

// Two regions that differ on one axis, where they touch, make up a third.
proof fn joins_on_one_axis(
  sizes: [AxisSize],
  a: [Span],
  b: [Span],
  both: [Span],
  axis: Int,
  cell: Int,
) {
  require a.size == sizes.size and b.size == sizes.size and both.size == sizes.size
  require 0 <= axis < sizes.size
  require every other in 0..sizes.size {
    if other != axis { a[other] == both[other] and b[other] == both[other] }
  }

  require a[axis].first <= a[axis].last and b[axis].first <= b[axis].last
  require a[axis].last + 1 == b[axis].first or b[axis].last + 1 == a[axis].first
  require both[axis].first == min(a[axis].first, b[axis].first)
  require both[axis].last == max(a[axis].last, b[axis].last)
  claim contains(sizes, both, cell) == (contains(sizes, a, cell) or contains(sizes, b, cell))

  last = sizes.size - 1
  if axis < last {
    joins_on_one_axis(sizes[..last], a[..last], b[..last], both[..last], axis, cell / sizes[last])
  }
}

// Drops each region that's covered by the later ones and the earlier ones that were kept.
fn without_redundant(sizes: [AxisSize], regions: [Region], cell_count: Size) -> List<Region> {
  proved require every region in regions { fits(sizes, region) }
  claim every region in result { regions.has(region) }
  claim every cell in 0..cell_count {
    if is_in_any(sizes, regions, cell) { is_in_any(sizes, result, cell) }
  }

  var last_region = List.filled(cell_count, -1)
  for at, region in regions {
    invariant every cell in 0..cell_count {
      if is_in_any(sizes, regions[..at], cell) {
        0 <= last_region[cell] < at and contains(sizes, regions[last_region[cell]], cell)
      }
    }

    mark(edit last_region, cells_of(sizes, region), at)
  }

  var kept = List<Region>(), is_covered = List.filled(cell_count, false)
  for at, region in regions {
    invariant every cell in 0..cell_count {
      if is_covered[cell] { is_in_any(sizes, kept, cell) }
    }

    invariant every cell in 0..cell_count {
      if is_in_any(sizes, regions, cell) and last_region[cell] < at { is_covered[cell] }
    }

    cells = cells_of(sizes, region)
    if cells.any(cell => last_region[cell] == at and not is_covered[cell]) {
      mark(edit is_covered, cells, true)
      kept.push(region)
    }
  }

  kept
}
