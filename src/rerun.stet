// The lists of runs to do again, and of those that were given up.
import csv
import ./retries
import ./survey { State, Survey }

// A missing run's folder is a name that would fit, and it has no reason.
pub data Row { cell: Int, state: State, tries: Int, folder: Text, reason: Text }

pub fn rows(survey: Survey) -> List<Row> {
  claim result.map(row => row.cell) == survey.rerun
  claim every row in result { survey.states.get(row.cell) == row.state }

  rows_for(survey, survey.rerun)
}

pub fn given_up_rows(survey: Survey) -> List<Row> {
  claim result.map(row => row.cell) == survey.given_up

  rows_for(survey, survey.given_up)
}

fn rows_for(survey: Survey, cells: [Int]) -> List<Row> {
  claim result.map(row => row.cell) == cells
  claim every row in result { survey.states.get(row.cell) == row.state }
  claim every row in result { survey.tries.get(row.cell) == row.tries }

  if cells.is_empty() { return [] }
  failures = failures_by_cell(survey)
  cells.map(cell => {
    (state, tries) = (survey.states[cell], survey.tries[cell])
    if state is :failed {
      failure = failures.get(cell) else panic("a failed run has a folder that failed")
      Row { cell, state, tries, folder: failure.folder, reason: failure.reason }
    } else {
      Row { cell, state, tries, folder: survey.grid.folder_name(cell), reason: "" }
    }
  })
}

data Failure { folder: Text, reason: Text }

// If a run failed in several folders, the latest stands for them.
fn failures_by_cell(survey: Survey) -> Map<Int, Failure> {
  var failures = Map<Int, Failure>()
  for folder in survey.folders {
    cell = folder.own_cell else continue
    if failures.get(cell) is some(kept) and retries.is_later(kept.folder, folder.name) { continue }
    reason = survey.criteria.failure(folder.evidence, survey.expectation.required) else continue
    failures[cell] = Failure { folder: folder.name, reason }
  }

  failures
}

pub fn as_csv(survey: Survey) -> Text {
  var writer = csv.Writer.for_programs(',', :lf)
  writer.write_row(survey.grid.axes.map(axis => axis.name) + ["state", "folder", "reason"])
  for row in rows(survey) {
    values = survey.grid.values_of(row.cell).map(reading => reading.value.text())
    writer.write_row(values + [row.state.name, row.folder, row.reason])
  }

  writer.take_text()
}
