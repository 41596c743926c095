// The survey, written for people.
import printf
import ./activity { Activity }
import ./doubts
import ./grid { Grid }
import ./regions
import ./rerun { Row }
import ./survey { State, Survey }
import ./wording

pub fn text(survey: Survey) -> Text {
  grid = survey.grid
  var report = ""
  add_section(edit report, "Grid of {grid.cell_count.with_noun("run", "runs")}", grid_lines(grid))
  add_section(edit report, "Outcome", outcome_lines(survey))
  add_section(edit report, "Holes", region_lines(survey))
  add_section(edit report, "To rerun", run_lines(rerun.rows(survey)))
  add_section(edit report, "Given up", run_lines(rerun.given_up_rows(survey)))
  add_section(edit report, "Left alone", left_alone_lines(survey))
  add_section(edit report, "Folders that don't fit the pattern", stray_lines(survey))
  add_section(edit report, "Worth checking", doubts.about(survey))
  report
}

fn add_section(edit report: Text, title: Str, lines: [Text]) {
  if lines.is_empty() { return }
  if not report.is_empty() { report.add("\n") }
  report.add("{title}:\n")
  for line in lines { report.add("  {printf.replace_control_chars(line)}\n") }
}

fn grid_lines(grid: Grid) -> List<Text> {
  var lines: List<Text> = ["named {grid.pattern.text()}"]
  for axis in grid.axes {
    lines.push("{axis.name} = {axis.values.map(reading => reading.value.text()).join(", ")}")
  }

  lines
}

fn outcome_lines(survey: Survey) -> List<Text> {
  var lines: List<Text> = [tally(survey.states)]
  required = survey.expectation.required
  if not required.is_empty() {
    lines.push("each run is expected to have {required.join(", ")}")
  }

  lines
}

fn tally(states: [State]) -> Text {
  var counts = List<Text>()
  for state in State.all {
    count = states.count(each => each == state)
    if count > 0 { counts.push("{count} {state.name}") }
  }

  counts.join(", ")
}

// The largest regions come first.
fn region_lines(survey: Survey) -> List<Text> {
  claim result.size == survey.regions.size

  var lines = List<(Int, Text)>()
  for region in survey.regions {
    states = regions.cells_of(survey.grid.sizes, region).map(cell => survey.states[cell])
    lines.push((states.size, "{wording.describe(survey.grid.axes, region)}: {tally(states)}"))
  }

  lines.sorted_by(line => -line.0).map(line => line.1)
}

pub fn run_lines(rows: [Row]) -> List<Text> {
  rows.map(row => {
    reason = if row.state is :missing { "missing" } else { row.reason }
    count = if row.tries > 1 { " ({row.tries} tries)" } else { "" }
    "{row.folder}: {reason}{count}"
  })
}

// Lists the folders that may be growing runs, and so are waited for and not rerun.
pub fn left_alone_lines(survey: Survey) -> List<Text> {
  var lines = List<Text>()
  for folder in survey.folders {
    if folder.cells.is_empty() and not folder.may_be_unfinished_run(survey.grid) { continue }
    activity = folder.judged_activity(survey.criteria, survey.expectation)
    if why_left_alone(activity) is some(reason) { lines.push("{folder.name}: {reason}") }
  }

  lines
}

fn why_left_alone(activity: Activity) -> Text? {
  match activity {
    :quiet => none
    :changed => "running, its files changed during the survey"
    :open(file) => "running, {file} is open for writing"
    :recent(age) if age < 0s => "may be running, a file is dated in the future (see --settle)"
    :recent(age) => "may be running, last written {age.seconds()}s ago (see --settle)"
    :unknown(reason) => "can't be examined, {reason}"
  }
}

pub fn stray_lines(survey: Survey) -> List<Text> {
  survey.folders.filter(folder => folder.is_stray()).map(folder => folder.name)
}
