// Covers the holes in a grid with a few rectangular regions.
//
// A grid is given by its `sizes`, the number of values on each axis. Its cells are numbered in
// order, with the last axis changing fastest.

pub type AxisSize = Int where it >= 1

// Positions on one axis, including both ends.
pub data Span { first: Int, last: Int }

// One span for each axis.
pub type Region = List<Span>

// Returns how many cells the grid has, or none if that's over the limit.
pub fn count_cells(sizes: [AxisSize], limit: Size) -> Size? {
  var count = 1
  for size in sizes { count = try count.checked_mul(size) }
  if count <= limit { count } else { none }
}

// Returns the cell's position on each axis.
pub fn positions_of(sizes: [AxisSize], cell: Int) -> List<Int> {
  size = sizes.last() else return []
  positions_of(sizes[..sizes.size - 1], cell / size) + [cell % size]
}

// Returns the cell at these positions.
pub fn cell_at(sizes: [AxisSize], positions: [Int]) -> Int {
  var cell = 0
  for axis, size in sizes { cell = cell * size + positions[axis] }
  cell
}

// Returns the region's cells, in order.
pub fn cells_of(sizes: [AxisSize], region: [Span]) -> List<Int> {
  size = sizes.last() else return [0]
  axis = sizes.size - 1
  span = region[axis]
  var cells = List<Int>()
  for row in cells_of(sizes[..axis], region[..axis]) {
    for position in span.first..span.last + 1 { cells.push(row * size + position) }
  }

  cells
}

// Returns regions that have only holes, and together have them all. They may overlap, since that
// keeps them few and simple. Finding the very fewest is NP-hard, so the search is greedy.
pub fn cover(sizes: [AxisSize], is_hole: [Bool]) -> List<Region> {
  var regions = List<Region>(), is_covered = List.filled(is_hole.size, false)
  for seed in 0..is_hole.size {
    if not is_hole[seed] or is_covered[seed] { continue }
    region = best_region(sizes, is_hole, is_covered, seed)
    mark(edit is_covered, cells_of(sizes, region), true)
    regions.push(region)
  }

  without_redundant(sizes, regions, is_hole.size)
}

fn mark<T: Plain>(edit marks: [T], cells: [Int], value: T) {
  for cell in cells { marks[cell] = value }
}

// Grows the seed along the axes in several orders, and returns the region that covers the most
// holes that aren't yet covered, or in a tie the larger. With three axes, it tries every order.
fn best_region(sizes: [AxisSize], is_hole: [Bool], is_covered: [Bool], seed: Int) -> Region {
  start = positions_of(sizes, seed).map(position => Span { first: position, last: position })
  var best = start, best_score = (0, 0)
  for order in axis_orders(sizes) {
    var region = start
    for axis in order { stretch(sizes, is_hole, edit region, axis) }
    cells = cells_of(sizes, region)
    score = (cells.count(cell => not is_covered[cell]), cells.size)
    if score > best_score {
      best = region
      best_score = score
    }
  }

  best
}

// Returns each rotation of the axes that have room to grow, forward and backward.
fn axis_orders(sizes: [AxisSize]) -> List<List<Size>> {
  var axes = List<Size>(), orders = List<List<Size>>()
  for axis, size in sizes {
    if size > 1 { axes.push(axis) }
  }

  for first in 0..axes.size {
    order = axes[first..] + axes[..first]
    orders.push_unique(order.reversed())
    orders.push_unique(order)
  }

  orders
}

// Extends the region both ways along an axis, for as long as it only gains holes.
fn stretch(sizes: [AxisSize], is_hole: [Bool], edit region: Region, axis: Size) {
  while is_slice_of_holes(sizes, is_hole, region, axis, region[axis].first - 1) {
    region[axis].first -= 1
  }

  while is_slice_of_holes(sizes, is_hole, region, axis, region[axis].last + 1) {
    region[axis].last += 1
  }
}

// Returns whether the region's cross-section has only holes, when it's moved to this position.
fn is_slice_of_holes(
  sizes: [AxisSize],
  is_hole: [Bool],
  region: [Span],
  axis: Size,
  position: Int,
) -> Bool {
  if not 0 <= position < sizes[axis] { return false }
  var slice = copy region
  slice[axis] = Span { first: position, last: position }
  cells_of(sizes, slice).all(cell => is_hole[cell])
}

// Drops each region that's covered by the later ones and the earlier ones that were kept.
fn without_redundant(sizes: [AxisSize], regions: [Region], cell_count: Size) -> List<Region> {
  var last_region = List.filled(cell_count, -1)
  for at, region in regions { mark(edit last_region, cells_of(sizes, region), at) }

  var kept = List<Region>(), is_covered = List.filled(cell_count, false)
  for at, region in regions {
    cells = cells_of(sizes, region)
    if cells.any(cell => last_region[cell] == at and not is_covered[cell]) {
      mark(edit is_covered, cells, true)
      kept.push(region)
    }
  }

  kept
}
