fn grid_of(names: Str, extras: [Extra] = [], max_cells: Size = 100) -> Grid {
  Grid.of(Pattern.parse(`V{V}_d{d}`), names.words().map(name => copy name), extras, max_cells)
}

fn spellings(axis: Axis) -> Text { axis.values.map(reading => reading.spelling).join(" ") }

fn suggested(grid: Grid, name: Str) -> Text {
  grid.cells_suggested_by(name).map(cell => grid.folder_name(cell)).join(" ")
}

fn extra(setting: Str, spelling: Str) -> Extra {
  value = Number.read(spelling) else panic("that's a number")
  Extra { setting, reading: Reading { value, spelling } }
}

test "each value appears once, in order, with its commonest spelling" {
  grid = grid_of("V100_d1 V20_d1 V20.0_d2 V20.0_d3 V2e1_d1 V-5_d1 V9_d1 plots")
  expect grid.axes.map(axis => spellings(axis)) == ["-5 9 20.0 100", "1 2 3"]
  expect grid.cell_count == 12
}

test "every spelling leads to the same cell, and each cell's name leads back to it" {
  grid = grid_of("V20.0_d1 V30_d2 V40_d2")
  expect grid.cell_of(each("V20_d2", "V020_d2.0", "V2e1_d+2")) == 1
  expect grid.folder_name(1) == "V20.0_d2"
  expect grid.cell_of(each("V25_d1", "V50_d1", "plots")) is none
  for cell in 0..6 { expect grid.cell_of(grid.folder_name(cell)) == cell }
}

test "a value can be added that no folder has" {
  grid = grid_of("V20_d1 V40_d1", [extra("V", "30"), extra("V", "40.0")])
  expect spellings(grid.axes[0]) == "20 30 40"
  expect grid_of("V20_d1", [extra("pw", "3")]) fails :unknown_setting("pw")
}

test "a name that doesn't fit suggests the cells whose values it has" {
  grid = grid_of("V20_d1 V30_d2")
  name = each("V30_d1_retry", "d1.0-v30", ".V30_d1.tmp")
  expect grid.cells_suggested_by(name).map(cell => grid.folder_name(cell)) == ["V30_d1"]
  expect grid.cells_suggested_by(each("V30", "plots", "archive_2025")).is_empty()
}

test "a name that doesn't fit suggests both signs, since a dash may not be one" {
  grid = grid_of("V-20_d1 V20_d1 V-30_d2")
  expect suggested(grid, each("V=-20_d1_retry", "V-20_d1_retry", "V20_d1_retry"))
    == "V-20_d1 V20_d1"
  expect suggested(grid, "V=-30_d1_retry") == "V-30_d1"
}

test "a name that doesn't fit can leave out a setting that never varies" {
  expect suggested(grid_of("V20_d1 V30_d1"), "V30_retry") == "V30_d1"
  expect suggested(grid_of("V20_d1"), "plots") == ""
}

test "a run's name suggests that run, whatever is added before or after it" {
  pattern = Pattern.parse(each(`V={V}_d={d}`, `v{v}p{p}`, `V.{V}_d.{d}`, `{V}V_{d}µm`, `{V}-{d}`))
  names =
    ["20", "-30", "12.5", "5", "3p5", "-7p5", "4e-6"].map(value => pattern.fill([value, value]))
  grid = Grid.of(pattern, names, [], 100)
  for (before, after) in [("", "_retry"), (".", ".tmp"), ("new-", ""), ("é.", " (copy)")] {
    for cell in 0..grid.cell_count {
      name = grid.folder_name(cell)
      expect suggested(grid, "{before}{name}{after}").words().has(name)
    }
  }
}

test "a grid with no runs, or too many, is refused" {
  expect grid_of("plots") fails :nothing_fits
  expect grid_of("V1_d1 V2_d2", max_cells: 4).cell_count == 4
  expect grid_of("V1_d1 V2_d2", max_cells: 3) fails :too_large(_)
  expect regions.count_cells(List.filled(70, AxisSize(2)), 1 << 56) is none
}

type NameByte = Int where 0 <= it < 12
type Addition = List<NameByte> where it.size <= 4

fn text_of(addition: Addition) -> Text { addition.map(at => "078..pPe-+_x"[at..at + 1]).join("") }

test "only a digit that touches a digit can hide a run's name" (before: Addition, after: Addition) {
  (prefix, suffix) = (text_of(before), text_of(after))
  for form in [`V{V}_d{d}`, `{V}V_{d}µm`, `{V}-{d}`, `v{v}p{p}`] {
    pattern = Pattern.parse(form)
    grid = Grid.of(pattern, ["20", "-3", "1.5", "4e-6"].map(v => pattern.fill([v, v])), [], 100)
    for cell in 0..grid.cell_count {
      name = grid.folder_name(cell)
      if digits_touch(prefix, name) or digits_touch(name, suffix) { continue }
      expect grid.cells_suggested_by(prefix + name + suffix).has(cell)
    }
  }
}

fn digits_touch(left: [u8], right: [u8]) -> Bool {
  left.last() is some('0'..='9') and right.first() is some('0'..='9')
}

test "a retry has its run's cell, and holds back the same runs if a number is cut short" {
  grid = Grid.of(Pattern.parse(`*.{V}V`), ["job.1.5V_rerun", "job.5V"], [], 100)
  name = each("1.5V", "1.5V_retry", "1.5V_retry2_rerun")
  expect grid.cell_of(name) == 1
  expect grid.cells_if_uncut(name).sorted() == [0, 1]
}
