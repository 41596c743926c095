// The list of runs to do again.
import csv
import ./survey { State, Survey }

// A missing run's folder is a name that would fit, and it has no reason.
pub data Row { cell: Int, state: State, folder: Text, reason: Text }

pub fn rows(survey: Survey) -> List<Row> {
  var failures = Map<Int, Row>()
  for folder in survey.folders {
    if folder.is_stray { continue }
    reason = survey.criteria.failure(folder.evidence, survey.expectation.required) else continue
    cell = folder.cells[0]
    if not failures.has(cell) {
      failures[cell] = Row { cell, state: :failed, folder: folder.name, reason }
    }
  }

  var list = List<Row>()
  for cell in survey.rerun {
    if survey.states[cell] is :failed {
      list.push(failures.get(cell) else panic("a failed run has a folder that failed"))
    } else {
      list.push(Row { cell, state: :missing, folder: survey.grid.folder_name(cell), reason: "" })
    }
  }

  list
}

pub fn as_csv(survey: Survey) -> Text {
  var writer = csv.Writer.for_programs(',', :lf)
  writer.write_row(survey.grid.axes.map(axis => axis.name) + ["state", "folder", "reason"])
  for row in rows(survey) {
    values = survey.grid.values_of(row.cell).map(reading => reading.value.text())
    writer.write_row(values + [row.state.name, row.folder, row.reason])
  }

  writer.take_text()
}
