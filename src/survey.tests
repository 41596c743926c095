import ./naming
import ./regions { Span }

fn grid_of(text: Str) -> Grid {
  names = text.words().map(name => copy name)
  Grid.of(naming.infer(names) else panic("they have numbers"), names, [], 100)
}

type Kind = good | bad | growing | denied | quiet_stray | growing_stray

fn folder(grid: Grid, cell: Int, kind: Kind) -> Folder {
  suffix = if kind is :quiet_stray | :growing_stray { "_old" } else { "" }
  Folder {
    ..Folder.unseen(grid.folder_name(cell) + suffix, grid),
    activity: match kind {
      :growing | :growing_stray => :changed
      :denied => :unknown("denied")
      :good | :bad | :quiet_stray => :quiet
    },
    evidence: Evidence { has_content: kind is :good | :quiet_stray },
  }
}

test "a running cell splits a region" {
  grid = grid_of("1 2 3 4 5")
  folders = [folder(grid, 0, :good), folder(grid, 1, :bad), folder(grid, 3, :growing)]
  survey = Survey.of(grid, folders, Criteria {})
  expect survey.states == [:done, :failed, :missing, :running, :missing]
  expect survey.rerun == [1, 2, 4]
  expect survey.regions.map(region => region[0])
    == [Span { first: 1, last: 2 }, Span { first: 4, last: 4 }]
}

test "runs that are under way don't set the standard for outputs" {
  grid = grid_of("1 2 3 4")
  var folders = [0, 1, 2].map(cell => folder(grid, cell, :growing)) + [folder(grid, 3, :good)]
  for edit each in folders[..3] { each.evidence = Evidence { has_content: true } }
  folders[3].evidence.outputs.add("drop.csv")
  expect Survey.of(grid, folders, Criteria {}).expectation.required == ["drop.csv"]
}

test "strays don't set the standard for outputs" {
  grid = grid_of("1 2")
  var folders = [folder(grid, 0, :good), folder(grid, 1, :quiet_stray)]
  folders[1].evidence.outputs.add("plot.png")
  expect Survey.of(grid, folders, Criteria {}).states == [:done, :missing]
}

type Cell = Int where 0 <= it < 4

test "a cell is rerun if its folders are all bad or mere strays" (found: List<(Cell, Kind)>) {
  grid = grid_of("1_3 2_4")
  survey = Survey.of(grid, found.map(((cell, kind)) => folder(grid, cell, kind)), Criteria {})
  expect survey.rerun == [0, 1, 2, 3].filter(cell => {
    found.all(((at, kind)) => at != cell or kind is :bad | :quiet_stray)
  })
}

fn is_named_like_run(name: Str, runs: Str) -> Bool {
  grid = grid_of(runs)
  Folder.unseen(name, grid).is_named_like_run(grid)
}

test "a stray is named like a run if it could hold one back" {
  for name in "V20_d1_retry_old V20_retry V20 old_v20 20 20_retry plots20_1".words() {
    expect is_named_like_run(name, "V20_d1 V30_d1")
  }

  expect is_named_like_run("plots20", "V20 V30")
  expect not is_named_like_run(
    each("V20_d1", "V20_d1_retry", "V25_d1_retry", "plots"),
    "V20_d1 V30_d1",
  )
}

test "a chance match isn't named like a run, but still holds it back" {
  name = each("plots20", "plots_20")
  expect not is_named_like_run(name, "V20_d1 V30_d1")
  expect Folder.unseen(name, grid_of("V20_d1 V30_d1")).cells == [0]
}

// These are in order of name.
type Output = drop | log | plot

data Try { cell: Cell, kind: Kind, outputs: List<Output> }

test "outputs are expected and ordered by how many runs have them" (tries: List<Try>) {
  grid = grid_of("1_3 2_4")
  folders = tries.map(each => {
    var found = folder(grid, each.cell, each.kind)
    found.evidence.outputs = Set.of(each.outputs.map(output => Text(output.name)))
    if each.kind is :bad { found.evidence.crash = "it left the core dump core" }
    found
  })

  runs = tries.filter(each => each.kind is :good).group_by(each => each.cell).values()
  var expected = Expectation { required: [] }
  for count in reverse 1..=runs.size {
    for output in Output.all {
      if runs.count(run => run.any(each => each.outputs.has(output))) != count { continue }
      edit list = if count >= runs.size - count { expected.required } else { expected.rare }
      list.push(output.name)
    }
  }

  expect Survey.of(grid, folders, Criteria {}).expectation == expected
}
