// The intended grid of settings: every combination of the values that the names give.
part proofs/grid

import ./naming
import ./number { Number }
import ./pattern { Pattern, Reading }
import ./regions { AxisSize }

// A setting and its values, in rising order, each with its commonest spelling.
pub data Axis { name: Text, values: List<Reading> }

pub spec fn are_rising(values: [Reading]) -> Bool {
  every at in 0..values.size {
    every earlier in 0..at { values[earlier].value.is_below(values[at].value) }
  }
}

pub spec fn has_value(readings: [Reading], value: Number) -> Bool {
  any each in readings { each.value == value }
}

pub type Grid {
  pub readonly pattern: Pattern,
  pub readonly axes: List<Axis>,
  pub readonly sizes: List<AxisSize>,
  pub readonly cell_count: Size,
}
  claim @cell_count == regions.volume(@sizes)
  claim @axes.size == @sizes.size
  claim @axes.size == @pattern.parts.count(part => part is :setting(_))
  claim every at, axis in @axes { axis.values.size == @sizes[at] and are_rising(axis.values) }

// Whether the cell is the run that has these values, however they're spelled.
pub spec fn Grid.is_cell_for(self, cell: Int, run: [Reading]) -> Bool {
  0 <= cell < @cell_count
    and run.size == @axes.size
    and every at, position in regions.point_of(@sizes, cell) {
      @axes[at].values[position].value == run[at].value
    }
}

pub spec fn Grid.has_run(self, run: [Reading]) -> Bool {
  run.size == @axes.size and every at, axis in @axes { has_value(axis.values, run[at].value) }
}

// A value that was meant to be tried, though no folder may have it.
pub data Extra { setting: Text, reading: Reading }

pub spec fn has_extras(axis: Axis, extras: [Extra]) -> Bool {
  every extra in extras {
    if extra.setting == axis.name { has_value(axis.values, extra.reading.value) }
  }
}

pub type Problem = nothing_fits | unknown_setting(Text) | too_large(axes: List<Axis>)

pub fn Grid.of(pattern: Pattern, names: [Text], extras: [Extra], max_cells: Size) -> Grid {
  claim if succeeds {
    result.pattern == pattern and result.axes.map(axis => axis.name) == pattern.setting_names()
  }

  // The axes have each value that a name or the user gave, and no others.
  claim if succeeds {
    every name in names {
      if pattern.read_folder(name) is some(run) { result.has_run(run) }
    }
  }

  claim if succeeds {
    every axis in result.axes { has_extras(axis, extras) }
  }

  claim if succeeds {
    every at, axis in result.axes {
      every reading in axis.values {
        (any extra in extras { extra.setting == axis.name and extra.reading == reading })
          or any name in names {
            pattern.read_folder(name) is some(run) and run[at] == reading
          }
      }
    }
  }

  setting_names = pattern.setting_names()
  runs = names.filter_map(name => pattern.read_folder(name))
  prove every run in runs { run.size == setting_names.size }
  prove every run in runs {
    any name in names { pattern.read_folder(name) == run }
  }

  if runs.is_empty() { fail Problem.nothing_fits }
  for extra in extras {
    if not setting_names.has(extra.setting) { fail Problem.unknown_setting(extra.setting) }
  }

  axes = List.filled_by(setting_names.size, at => Axis.of(setting_names[at], at, runs, extras))
  sizes = axes.map(axis => AxisSize(axis.values.size))
  cell_count = regions.count_cells(sizes, max_cells) else fail Problem.too_large(axes)
  Grid { pattern, axes, sizes, cell_count }
}

// `at` is the setting's place in each run.
fn Axis.of(name: Str, at: Size, runs: [List<Reading>], extras: [Extra]) -> Axis {
  proved require every run in runs { at < run.size }
  claim result.name == name and are_rising(result.values) and has_extras(result, extras)
  claim every run in runs { has_value(result.values, run[at].value) }
  claim every reading in result.values {
    (any extra in extras { extra.setting == name and extra.reading == reading })
      or any run in runs { run[at] == reading }
  }

  added = extras.filter(extra => extra.setting == name).map(extra => extra.reading)
  Axis { name, values: distinct_values(runs.map(run => run[at]) + added) }
}

fn distinct_values(readings: [Reading]) -> List<Reading> {
  claim are_rising(result)
  claim every each in readings { has_value(result, each.value) }
  claim every each in result { readings.has(each) }

  var counts = Map<Reading, Int>()
  for reading in readings { counts.increment(reading) }

  var values = counts.entry_list().sorted_by(entry => -entry.value).map(entry => entry.key)
  prove every each in values { readings.has(each) }
  prove every each in readings { values.has(each) }
  values.sort_with((a, b) => a.value.is_below(b.value))
  proof without_repeats(values)
  values.dedup_by(reading => reading.value)
  values
}

fn Axis.position_of(self, value: Number) -> Size? {
  proved require are_rising(@values)
  claim (result is not none) == has_value(@values, value)
  claim if result is some(at) { at < @values.size and @values[at].value == value }

  position = @values.partition_point(each => each.value.is_below(value))
  if @values.get(position)?.value == value { position } else { none }
}

// Returns the cell that a folder is a run of, or none if its name doesn't fit the grid.
pub fn Grid.cell_of(self, name: Str) -> Int? {
  claim (result is not none) == (@pattern.read_folder(name) is some(run) and @has_run(run))
  claim if result is some(cell) {
    @pattern.read_folder(name) is some(run) and @is_cell_for(cell, run)
  }

  readings = try @pattern.read_folder(name)
  var positions = List<Int>()
  for at, reading in readings {
    invariant positions.size == at and every axis, position in positions {
      0 <= position < @sizes[axis] and @axes[axis].values[position].value == readings[axis].value
    }

    positions.push(try @axes[at].position_of(reading.value))
  }

  regions.cell_at(@sizes, positions)
}

// Returns the cells that a name which fits might be a run of, if the pattern cut its numbers short.
pub fn Grid.cells_if_uncut(self, name: Str) -> List<Int> {
  claim every cell: Int {
    result.has(cell)
      == (@pattern.read_uncut(@pattern.run_name(name)) is some(choices)
        and @is_among(cell, choices))
  }

  choices = @pattern.read_uncut(@pattern.run_name(name)) else return []
  regions.cells_among(@sizes, List.filled_by(@axes.size, at => @axes[at].positions_of(choices[at])))
}

spec fn Grid.is_among(self, cell: Int, choices: [List<Number>]) -> Bool {
  0 <= cell < @cell_count
    and choices.size == @axes.size
    and every at, position in regions.point_of(@sizes, cell) {
      choices[at].has(@axes[at].values[position].value)
    }
}

fn Axis.positions_of(self, values: [Number]) -> List<Int> {
  proved require are_rising(@values)
  claim every at: Int {
    result.has(at) == (@values.get(at) is some(each) and values.has(each.value))
  }

  var positions = List<Int>()
  for value in values {
    if @position_of(value) is some(position) { positions.push_unique(position) }
  }

  positions
}

// Returns every value that a name might be giving, without signs. The pattern finds some that the
// name alone doesn't show, such as the 3.5 in v20p3p5_old.
fn Grid.magnitudes_in(self, name: Str) -> List<Number> {
  naming.magnitudes_in(name) + @pattern.read_within(name).map(reading => reading.value.magnitude())
}

// Returns the cells that a name which doesn't fit, such as V20_d25_old, might be a run of. Those
// are the ones that have all their varying values somewhere in the name.
pub fn Grid.cells_suggested_by(self, name: Str) -> List<Int> {
  claim every cell: Int {
    result.has(cell) == @is_suggested(cell, @magnitudes_in(name))
  }

  magnitudes = @magnitudes_in(name)
  if magnitudes.is_empty() { return [] }
  regions.cells_among(@sizes, @axes.map(axis => axis.positions_suggested_by(magnitudes)))
}

// A name such as plots20 suggests V20_d1 if d never varies, but isn't named like that run.
pub fn Grid.is_chance_match(self, name: Str) -> Bool {
  magnitudes = @magnitudes_in(name)
  naming.numbers_something_else(name, @pattern)
    and @axes.any(axis => axis.values is [only] and not magnitudes.has(only.value.magnitude()))
}

spec fn Grid.is_suggested(self, cell: Int, magnitudes: [Number]) -> Bool {
  magnitudes.size > 0
    and 0 <= cell < @cell_count
    and every at, position in regions.point_of(@sizes, cell) {
      @sizes[at] == 1 or magnitudes.has(@axes[at].values[position].value.magnitude())
    }
}

fn Axis.positions_suggested_by(self, magnitudes: [Number]) -> List<Int> {
  claim every at: Int {
    result.has(at)
      == (@values.get(at) is some(each)
        and (@values.size == 1 or magnitudes.has(each.value.magnitude())))
  }

  var positions = List<Int>()
  for position, each in @values {
    if @values.size == 1 or magnitudes.has(each.value.magnitude()) { positions.push(position) }
  }

  positions
}

// Returns each setting's value in a cell.
pub fn Grid.values_of(self, cell: Int) -> List<Reading> {
  claim if 0 <= cell < @cell_count { @is_cell_for(cell, result) }

  positions = regions.positions_of(@sizes, cell)
  List.filled_by(@axes.size, at => @axes[at].values[positions[at]])
}

// Returns a name for a cell's folder, spelled as the others are.
pub fn Grid.folder_name(self, cell: Int) -> Text {
  @pattern.fill(@values_of(cell).map(reading => reading.spelling))
}
