import ./naming
import ./regions { Span }

fn grid_of(text: Str) -> Grid {
  names = text.words().map(name => copy name)
  Grid.of(naming.infer(names) else panic("they have numbers"), names, [], 100)
}

type Kind = good | bad | growing | denied | quiet_stray | growing_stray

fn folder(cell: Int, kind: Kind) -> Folder {
  Folder {
    name: "{kind.name}{cell}",
    is_stray: kind is :quiet_stray | :growing_stray,
    cells: [cell],
    activity: match kind {
      :growing | :growing_stray => :changed
      :denied => :unknown("denied")
      :good | :bad | :quiet_stray => :quiet
    },
    evidence: Evidence { has_content: kind is :good | :quiet_stray },
  }
}

test "a running cell splits a region" {
  folders = [folder(0, :good), folder(1, :bad), folder(3, :growing)]
  survey = Survey.of(grid_of("1 2 3 4 5"), folders, Criteria {})
  expect survey.states == [:done, :failed, :missing, :running, :missing]
  expect survey.rerun == [1, 2, 4]
  expect survey.regions.map(region => region[0])
    == [Span { first: 1, last: 2 }, Span { first: 4, last: 4 }]
}

test "runs that are under way don't set the standard for outputs" {
  var folders = [0, 1, 2].map(cell => folder(cell, :growing)) + [folder(3, :good)]
  for edit each in folders[..3] { each.evidence = Evidence { has_content: true } }
  folders[3].evidence.outputs.add("drop.csv")
  expect Survey.of(grid_of("1 2 3 4"), folders, Criteria {}).expectation.required == ["drop.csv"]
}

type Cell = Int where 0 <= it < 4

test "a cell is rerun if its folders are all bad or mere strays" (found: List<(Cell, Kind)>) {
  survey =
    Survey.of(grid_of("1_1 2_2"), found.map(((cell, kind)) => folder(cell, kind)), Criteria {})
  expect survey.rerun == [0, 1, 2, 3].filter(cell => {
    found.all(((at, kind)) => at != cell or kind is :bad | :quiet_stray)
  })
}
