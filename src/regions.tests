import random

// Covers a picture in which # is a hole, and writes each region as its rows and its columns.
fn cover_picture(picture: Str) -> List<Text> {
  rows = picture.words().list()
  is_hole = rows.flat_map(row => row.bytes.map(byte => byte == '#'))
  cover([rows.size, rows[0].size], is_hole)
    .map(region => { region.map(span => "{span.first}-{span.last}").join(" ") })
}

test "no holes, and nothing but holes" {
  expect cover_picture("... ...").is_empty()
  expect cover_picture("### ###") == ["0-1 0-2"]
  expect cover_picture("#") == ["0-0 0-0"]
}

test "a cross is two regions that overlap" {
  expect cover_picture(".#. ### .#.") == ["0-2 1-1", "1-1 0-2"]
}

test "a region that others make needless is dropped" {
  regions = [(1, 2), (0, 1), (2, 3)].map(((first, last)) => List.filled(1, Span { first, last }))
  expect without_redundant([4], regions, 4) == regions[1..]
}

// Lists the grid's points by counting, as an odometer does.
fn all_points(sizes: [AxisSize]) -> List<List<Int>> {
  var points = List<List<Int>>(), point = List.filled(sizes.size, 0)
  loop {
    points.push(point)
    var axis = sizes.size - 1
    while axis >= 0 and point[axis] == sizes[axis] - 1 {
      point[axis] = 0
      axis -= 1
    }

    if axis < 0 { return points }
    point[axis] += 1
  }
}

fn has_point(region: [Span], point: [Int]) -> Bool {
  for axis, span in region {
    if not span.first <= point[axis] <= span.last { return false }
  }

  true
}

type Side = Int where 1 <= it <= 4
type Sides = List<Side> where it.size <= 4

test "the regions are exactly the holes, and each is needed" (sides: Sides, seed: u32, share: u8) {
  sizes: List<AxisSize> = sides.map(side => AxisSize(side))
  points = all_points(sizes)
  var rng = random.new(seed)
  is_hole = points.map(_ => rng.below(256) >= share)
  regions = cover(sizes, is_hole)
  for cell, point in points {
    expect positions_of(sizes, cell) == point and cell_at(sizes, point) == cell
    expect regions.any(region => has_point(region, point)) == is_hole[cell]
  }

  for region in regions {
    expect points.any(point => {
      has_point(region, point) and regions.count(other => has_point(other, point)) == 1
    })
  }
}

fn random_span(edit rng: random.Rng, size: Int) -> Span {
  (a, b) = (rng.below(size), rng.below(size))
  if rng.below(3) == 0 {
    Span { first: 0, last: size - 1 }
  } else {
    Span { first: min(a, b), last: max(a, b) }
  }
}

test "holes that were planted as a few regions come back as that few" {
  sizes: List<AxisSize> = [6, 5, 4]
  points = all_points(sizes)
  planted_count = each(1..=4)

  // The search is greedy, so it can miss the fewest.
  spare = if planted_count == 4 { 1 } else { 0 }
  var rng = random.new(1)
  for _ in 0..300 {
    planted = List.filled_by(planted_count, _ => sizes.map(size => random_span(edit rng, size)))
    is_hole = points.map(point => planted.any(region => has_point(region, point)))
    expect cover(sizes, is_hole).size <= planted_count + spare
  }
}
