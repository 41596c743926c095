// holes FOLDER
//
// Surveys a sweep's result folders, and says which runs are missing or failed.
import cli
import io
import system
import ./disk
import ./doubts
import ./grid { Extra, Grid }
import ./jobs { JobGlob }
import ./naming
import ./number { Number }
import ./outputs { Criteria, TryLimit }
import ./pattern { Pattern, Reading }
import ./report
import ./rerun
import ./survey { Survey }

type Word = Text where not it.is_blank(), "can't be blank"

// Finds the missing and failed runs in a folder that has one subfolder for each run.
// Exits with 0 if all are done, 1 if some need a rerun, 3 if none do yet, 4 if there's nothing to
// rerun or wait for but someone should look, as when a run was given up, and 2 on an error.
data Options {
  folder: cli.File,
  list: Bool,                  // print only the rerun list, as CSV
  pattern: Text?,              // the form of the names, such as 'run*_V{voltage}_d{nozzle}'
  also: List<Text>,            // values that were meant to be tried too, such as voltage=35,40
  outputs: List<Word>,         // a file that each run must have, and not empty, such as '*.csv'
  logs: List<Word>,            // a file to search for words, in place of the usual logs
  job_logs: List<JobGlob>,     // the scheduler's log of each try, such as 'slurm-{job}.*'
  failures: List<Word>,        // words in a log that mean failure, in place of the usual ones
  success: Word?,              // words that a finished run has in a log
  max_tries: TryLimit?,        // give up on a failed run that has had this many tries
  watch: Duration = 2s,        // how long to watch for growing files
  settle: Duration = 5m,       // how long after its last write a run still counts as running
  max_runs: Size = 1_000_000,  // refuse a larger grid, as a misreading of the names
}

Options is cli.Cli {
  folder as "FOLDER",
  pattern as "--pattern PATTERN",
  also as "--also NAME=VALUES",
  outputs as "--expect GLOB",
  logs as "--log GLOB",
  job_logs as "--job-log GLOB",
  failures as "--failure WORDS",
  success as "--success WORDS",
  max_tries as "--max-tries N"
}

// Why there's no survey, in words for the user.
data Refusal { message: Text }

fn Options.criteria(self) -> Criteria {
  var criteria = Criteria {
    expected: @outputs.map(word => Text(word)),
    job_logs: @job_logs,
    success_word: @success,
    max_tries: @max_tries,
  }

  if not @logs.is_empty() { criteria.logs = @logs.map(word => Text(word)) }
  if not @failures.is_empty() { criteria.failure_words = @failures.map(word => Text(word)) }
  criteria
}

fn Options.extras(self) -> List<Extra> {
  var extras = List<Extra>()
  for option in @also {
    (setting, some(spellings)) = option.cut_last('=')
      else fail Refusal { message: "--also {option}: expected NAME=VALUES, such as V=35,40" }
    for spelling in spellings.split(',') {
      value = Number.read(spelling)
        else fail Refusal { message: "--also {option}: '{spelling}' isn't a number" }
      extras.push(Extra { setting, reading: Reading { value, spelling: value.text() } })
    }
  }

  extras
}

fn Options.pattern_for(self, names: [Text]) -> Pattern {
  if @pattern is some(text) {
    return Pattern.parse(text) catch e { fail Refusal { message: "--pattern: {e.message}" } }
  }

  naming.infer(names)
    else fail Refusal { message: "no folder in {@folder.text()} has a number in its name" }
}

fn Options.grid_for(self, names: [Text]) -> Grid {
  form = @pattern_for(names)
  extras = @extras()
  Grid.of(form, names, extras, @max_runs) catch problem {
    message = match problem {
      :nothing_fits => "no folder in {@folder.text()} fits {form.text()}"
      :unknown_setting(name) => "--also: {form.text()} has no setting named {name}"
      :too_large(axes) => {
        sizes = axes.map(axis => "{axis.values.size} of {axis.name}").join(", ")
        advice = "If a number isn't a setting, put * for it in --pattern '{form.text()}'"
        "the values ({sizes}) make over {@max_runs} runs. {advice}, or else raise --max-runs"
      }
    }

    fail Refusal { message }
  }
}

fn exit_code(survey: Survey) -> u8 {
  spec are_all_done = every state in survey.states { state is :done }
  spec are_all_settled = every cell, state in survey.states {
    state is :done or survey.given_up.has(cell)
  }

  spec have_strays_stopped = every folder in survey.folders {
    has_new_value = folder.is_stray() and survey.grid.pattern.read_folder(folder.name) is not none
    if has_new_value or folder.is_named_like_run(survey.grid) {
      folder.activity is :quiet and folder.evidence.outside_link is none
    }
  }

  claim result is 0 | 1 | 3 | 4
  claim (result is 0 | 4) == (are_all_settled and have_strays_stopped)
  claim (result == 0)
    == (are_all_done
      and have_strays_stopped
      and survey.expectation.rare.is_empty()
      and every folder in survey.folders { not folder.is_named_like_run(survey.grid) })
  claim (result == 1) == any cell, state in survey.states {
    state is :missing | :failed and not survey.given_up.has(cell)
  }

  // The first run on the list is a hole.
  prove if survey.rerun.first() is some(cell) { survey.states[cell] is :missing | :failed }
  if not survey.rerun.is_empty() { return 1 }
  if survey.states.any(state => state is :running | :unreadable) { return 3 }
  if survey.folders.any(folder => folder.may_be_unfinished_run(survey.grid)) { return 3 }
  if not survey.given_up.is_empty() or doubts.need_a_look(survey) { 4 } else { 0 }
}

fn run(options: Options) -> u8 {
  sweep = options.folder.path()
  names = disk.folder_names(sweep)
  grid = options.grid_for(names)
  criteria = options.criteria()
  timing = disk.Timing { watch: options.watch, settle: options.settle }
  folders = disk.observe(sweep, names, grid, criteria, timing)
  survey = Survey.of(grid, folders, criteria)
  if options.list { print_list(survey) } else { print(report.text(survey)) }
  exit_code(survey)
}

// What the list leaves out goes to standard error, where it doesn't disturb a script.
fn print_list(survey: Survey) {
  print(rerun.as_csv(survey))
  for line in report.run_lines(rerun.given_up_rows(survey)) { warn("given up: {line}") }
  for line in report.left_alone_lines(survey) { warn(line) }
  for name in report.stray_lines(survey) {
    warn("{name}: doesn't fit {survey.grid.pattern.text()}")
  }

  for doubt in doubts.about(survey) { warn(doubt) }
}

fn print(text: Str) { io.with_stdout(add => add(system.raw_name_bytes(text))) }

fn warn(message: Str) { _ = io.report(0, "holes: {system.unquoted_line(message)}") }

fn main() -> u8 {
  options = cli.read<Options>("holes") catch e { return cli.report(e) }
  run(options) catch e {
    message = match e {
      Refusal(refusal) => refusal.message
      io.Error(failure) => failure.unquoted()
    }

    io.report(2, "holes: {system.unquoted_line(message)}")
  }
}
