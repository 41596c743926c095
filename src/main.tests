// These tests run the real main on a simulated machine.
import file_details
import system
import server/scenarios { CommandResult, main_host, run_command, start_command, wait, write_file }
import ./pattern { Pattern }
import ./survey { State }

// Runs a scene an hour after these folders, in "sweep", got a finished run's files.
fn with_sweep(done: Str, scene: fn()) {
  scenarios.run(main, autostart: false, () => {
    for name in done.words() { finish(name) }
    wait(1h)
    scene()
  })
}

fn finish(name: Str, log: Str = "step 1\nEnd\n") {
  write_file("sweep/{name}/drop.csv", "t,volume\n1,2\n")
  write_file("sweep/{name}/solver.log", log)
}

fn list(options: Str = "") -> CommandResult { run_command("sweep --list {options}".trim()) }

const header = "V,d,state,folder,reason\n"

test "a complete sweep has nothing to rerun, however its values are spelled" with scenarios {
  with_sweep("V20_d1 V20.0_d2 V3e1_d1.0 V030_d2p0", () => {
    expect list() == CommandResult { stdout: header }
  })
}

test "missing and failed runs are listed" with scenarios {
  with_sweep("V20.0_d1 V30.0_d2 V40.0_d2", () => {
    finish("V30_d1", log: "FATAL\n")
    write_file("sweep/V40_d1/solver.log", "step 1\n")
    wait(1h)
    expect list() == CommandResult {
      exit_code: 1,
      stdout: header
        + "20,2,missing,V20.0_d2,\n"
        + "30,1,failed,V30_d1,solver.log says 'fatal'\n"
        + "40,1,failed,V40_d1,drop.csv is missing or empty\n",
    }
  })
}

test "a run that failed twice is listed once, by its first folder that fits" with scenarios {
  with_sweep("V020_d1_old", () => {
    finish("V20.0_d1", log: "nan\n")
    finish("V20_d1", log: "killed\n")
    expect list("--settle 0s").stdout == "{header}20,1,failed,V20.0_d1,solver.log says 'nan'\n"
  })
}

test "the report describes the holes as regions" with scenarios {
  with_sweep("", () => {
    for voltage in ["20", "30.0", "40"] {
      for nozzle in ["15", "25"] {
        if voltage != "20" and nozzle == "15" { continue }
        for pulse in ["2.5", "3"] { finish("V{voltage}_pw{pulse}_nozzle{nozzle}") }
      }
    }

    finish("V40_pw2p5_nozzle15", log: "Solution diverged\n")
    finish("V20_pw3_nozzle25", log: "Killed\n")
    write_file("sweep/plots\u{1b}/a.png", "")
    wait(1h)
    finish("V40_pw3_nozzle25", log: "nan\n")
    expected = """
      Grid of 12 runs:
        named V\{V}_pw\{pw}_nozzle\{nozzle}
        V = 20, 30, 40
        pw = 2.5, 3
        nozzle = 15, 25

      Outcome:
        6 done, 3 missing, 2 failed, 1 running
        each run is expected to have drop.csv, solver.log

      Holes:
        high V (30 and up) with the lowest nozzle (15), at every pw: 3 missing, 1 failed
        the lowest V (20) with the highest pw (3) and the highest nozzle (25): 1 failed

      To rerun:
        V20_pw3_nozzle25: solver.log says 'killed'
        V30.0_pw2.5_nozzle15: missing
        V30.0_pw3_nozzle15: missing
        V40_pw2p5_nozzle15: solver.log says 'diverged'
        V40_pw3_nozzle15: missing

      Left alone:
        V40_pw3_nozzle25: may be running, last written 2s ago (see --settle)

      Folders that don't fit the pattern:
        plots\u{fffd}

      """
    expect run_command("sweep") == CommandResult { exit_code: 1, stdout: expected }
  })
}

test "a run isn't rerun while it grows, or until it has settled" with scenarios {
  name = each("V30_d1", "V30_d1_retry", "V30_d1_old")
  with_sweep("V20_d1 V20_d2 V30_d2", () => {
    finish("V30.0_d1", log: "diverged\n")
    write_file("sweep/{name}/solver.log", "nan\n")
    wait(1h)
    process = start_command("sweep --list --settle 0s")
    wait(1s)
    write_file("sweep/{name}/solver.log", "nan\nnan\n")
    expect process.wait_for_exit(1m) == 3 and process.stdout() == header
    var stderr = "holes: {name}: may be running, last written 3s ago (see --settle)\n"
    if name == "V30_d1_old" { stderr.add("holes: {name}: doesn't fit V\{V}_d\{d}\n") }
    expect list() == CommandResult { exit_code: 3, stdout: header, stderr }
    wait(5m)
    expect list().exit_code == 1
  })
}

// The lists in these two tests are README.md's.
test "each of the usual failure words fails a run" with scenarios {
  word = each(
    "fatal",
    "diverged",
    "nan",
    "segmentation fault",
    "core dumped",
    "killed",
    "out of memory",
    "traceback",
    "due to time limit",
  )

  with_sweep("", () => {
    finish("V20_d1", log: "step 1\n*** JOB 7 {word.upper_ascii()} ***\n")
    finish("V30_d1", log: "error = 1e-9\nwarning: resonance\n")
    expect list("--settle 0s").stdout == "{header}20,1,failed,V20_d1,solver.log says '{word}'\n"
  })
}

test "each of the usual logs is searched, and no other file" with scenarios {
  log = each("job.log", "job.out", "job.err", "log", "log.interFoam", "logs/log")
  with_sweep("V20_d1 V30_d1", () => {
    write_file("sweep/V20_d1/{log}", "fatal")
    write_file("sweep/V30_d1/notes.txt", "fatal")
    expect list("--settle 0s").stdout == "{header}20,1,failed,V20_d1,{log} says 'fatal'\n"
  })
}

test "by default, a run is watched for 2 seconds and settles in 5 minutes" with scenarios {
  with_sweep("V20_d1", () => {
    process = start_command("sweep --list --settle 0s")
    wait(1900ms)
    finish("V20_d1", log: "fatal")
    expect process.wait_for_exit(1s) == 3
    wait(299s)
    expect list("--watch 0s").exit_code == 3
    wait(1s)
    expect list("--watch 0s").exit_code == 1
  })
}

test "options say what a good run looks like" with scenarios {
  with_sweep("V20_d1", () => {
    failed = "{header}20,1,failed,V20_d1,"
    expect list("--expect *.vtk").stdout == "{failed}*.vtk is missing or empty\n"
    expect list("--failure step").stdout == "{failed}solver.log says 'step'\n"
    expect list("--success Finished").stdout == "{failed}no log says 'Finished'\n"
    expect list("--log *.csv --failure volume").stdout == "{failed}drop.csv says 'volume'\n"
    expect list("--expect drop.csv --success end").exit_code == 0

    finish("V20_d1", log: "fatal")
    expect list("--settle 0s --failure oops").exit_code == 0
    expect list("--settle 0s --log *.csv").exit_code == 0
  })
}

test "options say what the grid is" with scenarios {
  with_sweep("run1_V20 run2_V30", () => {
    expect list(`--pattern run*_V{voltage} --also voltage=25,30.0`).stdout
      == "voltage,state,folder,reason\n25,missing,run_V25,\n"
  })
}

test "doubtful inferences are pointed out" with scenarios {
  with_sweep("run1_V10 run3_V20 run8_V40 run9_V50", () => {
    write_file("sweep/run1_V10/final.vtk", "0")
    wait(1h)
    doubts = [
      "V goes in even steps but for a gap. To fill it: --also V=30",
      "Most runs are missing. If a number is a date or a serial number, put * for it in "
        + `--pattern 'run{run}_V{V}'`,
      "Under half of the runs have final.vtk. To say what they all need, use --expect",
    ]

    expect run_command("sweep").stdout.ends_with("Worth checking:\n  {doubts.join("\n  ")}\n")
    expect list().stderr == "holes: {doubts.join("\nholes: ")}\n"
  })
}

table Mistake | arguments: Str         | message: Str {
  no_folder   | "nowhere"              | "nowhere: no such file or folder"
  no_runs     | "sweep/V20_d1"         | "no folder in sweep/V20_d1 has a number in its name"
  bad_pattern | "sweep --pattern V"    | `--pattern: it has no setting, such as {voltage}`
  no_fit      | `sweep --pattern x{x}` | `no folder in sweep fits x{x}`
  no_values   | "sweep --also V"       | "--also V: expected NAME=VALUES, such as V=35,40"
  bad_value   | "sweep --also V=1,x"   | "--also V=1,x: 'x' isn't a number"
  bad_setting | "sweep --also x=1"     | `--also: V{V}_d{d} has no setting named x`
}

test "a mistake is explained" with scenarios {
  mistake = each(Mistake.all)
  with_sweep("V20_d1", () => {
    expect run_command(mistake.arguments)
      == CommandResult { exit_code: 2, stderr: "holes: {mistake.message}\n" }
  })
}

test "a grid that's too large is refused, with advice" with scenarios {
  with_sweep("run1_V20 run2_V30", () => {
    result = list("--max-runs 3")
    expect result.exit_code == 2 and result.stderr.contains("(2 of run, 2 of V) make over 3 runs")
  })
}

table Fate   | has_stopped: Bool | log: Str {
  finished   | true              | "End\n"
  crashed    | true              | "Fatal\nEnd\n"
  cut_short  | true              | "step 1\n"
  growing    | false             | "step 1\n"
  unreadable | false             | "step 1\n"
}

// The steps stand for -10.5, 9.5, 10.5 and 11.5, whose order as text is different.
type Step = Int where -1 <= it <= 2
type PositiveStep = Int where 0 <= it <= 2
type Spelling = Int where 0 <= it <= 3

// These are in order, with the latest last.
table Retry | suffix: Str {
  original  | ""
  zeroth    | "_retry0"
  first     | "_rerun"
  second    | "_retry2"
  tenth     | "_retry10"
  repeated  | "_rerun11_retry"
}

type JobCount = Int where 0 <= it <= 3
type SmallLimit = Int where 1 <= it <= 5

data Attempt {
  voltage: Step,
  nozzle: PositiveStep,
  spelling: Spelling,
  fate: Fate,
  is_stray: Bool,
  retry: Retry = :original,
  jobs: JobCount = 0,
}

type Attempts = List<Attempt> where it.size <= 12

fn spelled(step: Step, spelling: Spelling = 0) -> Text {
  (sign, whole) = if step < 0 { ("-", 10) } else { ("", 9 + step) }
  match spelling {
    0 => "{sign}{whole}.5"
    1 => "{sign}0{whole}.50"
    2 => "{sign}{whole}p5"
    else => "{sign}{whole}5e-1"
  }
}

fn Attempt.name(self) -> Text {
  suffix = @retry.suffix + if @is_stray { "_old" } else { "" }
  "V{spelled(@voltage, @spelling)}_d{spelled(@nozzle, @spelling)}{suffix}"
}

fn Attempt.mentions(self, step: Step) -> Bool { [@voltage.abs(), @nozzle].has(step.abs()) }

// `strays` are the folders that don't fit, but are named like this run.
data ModelRun { values: Text, state: State, own: List<Attempt>, strays: List<Attempt> }

fn ModelRun.tries(self) -> Int { @own.sum(attempt => max(attempt.jobs, 1)) }

fn ModelRun.is_given_up(self, max_tries: SmallLimit?) -> Bool {
  @state is :failed and max_tries is some(limit) and @tries() >= limit
}

fn ModelRun.failure_line(self) -> Text {
  latest = @own.sorted_by(attempt => (-Int(attempt.retry), attempt.name()))[0]
  reason = if latest.fate is :crashed { "solver.log says 'fatal'" } else { "no log says 'End'" }
  "{latest.name()}: {reason}{if @tries() > 1 { " ({@tries()} tries)" } else { "" }}"
}

// Returns each run in the grid, by the rules in NOTES.md.
fn model_runs(attempts: [Attempt]) -> List<ModelRun> {
  fitting = attempts.filter(attempt => not attempt.is_stray)
  voltages = Set.of(fitting.map(attempt => attempt.voltage)).keys().sorted()
  nozzles = Set.of(fitting.map(attempt => attempt.nozzle)).keys().sorted()
  var runs = List<ModelRun>()
  for voltage in voltages {
    for nozzle in nozzles {
      own = fitting.filter(attempt => attempt.voltage == voltage and attempt.nozzle == nozzle)
      strays = attempts.filter(attempt => {
        attempt.is_stray
          and (voltages.size == 1 or attempt.mentions(voltage))
          and (nozzles.size == 1 or attempt.mentions(nozzle))
      })

      live_strays = strays.filter(attempt => not attempt.fate.has_stopped)
      state = model_state((own + live_strays).map(attempt => attempt.fate))
      runs.push(ModelRun { values: "{spelled(voltage)},{spelled(nozzle)}", state, own, strays })
    }
  }

  runs
}

fn model_state(fates: [Fate]) -> State {
  if fates.has(:growing) { return :running }
  if fates.has(:finished) { return :done }
  if fates.has(:unreadable) { return :unreadable }
  if fates.is_empty() { :missing } else { :failed }
}

fn check_against_model(attempts: [Attempt], max_tries: SmallLimit?) {
  runs = model_runs(attempts)
  given_up = runs.filter(run => run.is_given_up(max_tries))
  holes = runs.filter(run => run.state is :missing | :failed and not given_up.has(run))
  strays = attempts.filter(attempt => runs.any(run => run.strays.has(attempt)))
  unjudged = strays.count(stray => stray.fate.has_stopped)
  must_wait = runs.any(run => run.state is :running | :unreadable) or unjudged < strays.size

  // Strays could outvote the other names, and a dash in every name is taken for a separator.
  needs_pattern = attempts.any(each => each.is_stray) or attempts.all(each => each.voltage < 0)
  var options = "--success End --settle 0s {slurm}"
  if needs_pattern { options.add(` --pattern V{V}_d{d}`) }
  if max_tries is some(limit) { options.add(" --max-tries {limit}") }
  with_sweep("", () => {
    for attempt in attempts {
      finish(attempt.name(), log: attempt.fate.log)
      for job in 1..=attempt.jobs {
        text = if job < attempt.jobs { "Killed\nEnd\n" } else { "" }
        write_file("sweep/{attempt.name()}/slurm-{8 + job}.err", text)
      }

      if attempt.fate is :unreadable {
        main_host().edit_disk(disk => disk.denied.push("sweep/{attempt.name()}/solver.log"))
      }
    }

    process = start_command("sweep --list {options}")
    wait(1s)
    for attempt in attempts {
      if attempt.fate is :growing {
        file = if attempt.jobs > 1 { "slurm-9.err" } else { "drop.csv" }
        write_file("sweep/{attempt.name()}/{file}", "longer than it was")
      }
    }

    expected_code = if not holes.is_empty() {
      1
    } else if must_wait {
      3
    } else if unjudged > 0 or not given_up.is_empty() {
      4
    } else {
      0
    }

    expect process.wait_for_exit(1m) == expected_code
    expect process.stdout().lines()[1..].map(row => row.split(',').list()[..3].join(","))
      == holes.map(run => "{run.values},{run.state.name}")
    expect process.stderr().lines().filter(line => line.contains("given up")).join("\n")
      == given_up.map(run => "holes: given up: {run.failure_line()}").join("\n")
    expect process.stderr().ends_with("but not judged: {unjudged}\n") == (unjudged > 0)
  })
}

test "the rerun list matches a simple model" (
  first: Attempt,
  more: Attempts,
  max_tries: SmallLimit?,
) with scenarios {
  attempts = [Attempt { ..first, is_stray: false }] + more
  check_against_model(Map.of(attempts, attempt => (attempt.name(), attempt)).values(), max_tries)
}

test "every pair of folders for one run matches the model" with scenarios {
  first = Attempt { voltage: -1, nozzle: 0, spelling: 0, fate: each(Fate.all), is_stray: false }
  (is_stray, retry) = (each(false, true), each(Retry.original, Retry.second))
  second = Attempt { ..first, spelling: 2, fate: each(Fate.all), is_stray, retry }
  max_tries: SmallLimit? = if each(false, true) { 2 } else { none }
  check_against_model([first, second, Attempt { ..first, voltage: 2, fate: :finished }], max_tries)
}

test "a growing run isn't rerun because a dot joins other digits to its name" with scenarios {
  name = each("30V_d1.8Xk2aB", "7.30V_d1_old")
  with_sweep("20V_d1 20V_d2 30V_d2", () => {
    finish(name)
    result = list()
    expect result.stdout == header and result.exit_code == 3
  })
}

test "outputs that are named after their run are found, however it's spelled" with scenarios {
  odd_one = each("V20_d1.5", "V-20_d1")
  with_sweep("", () => {
    for name in ["V20_d1", "V30_d1", odd_one] { write_file("sweep/{name}/{name}.0001.vtk", "0") }
    expect not list("--settle 0s").stdout.contains(",failed,")
  })
}

test "a missing run is found when it's the only one with no minus sign" with scenarios {
  with_sweep("V-20_d-1 V-20_d1 V20_d-1", () => {
    expect list() == CommandResult { exit_code: 1, stdout: "{header}20,1,missing,V20_d1,\n" }
  })
}

test "a pattern can set aside a job's number after a dot" with scenarios {
  with_sweep("V20_d1.4711 V20_d1.5.4712 V30_d1.4713", () => {
    expect list(`--pattern V{V}_d{d}.*`)
      == CommandResult { exit_code: 1, stdout: "{header}30,1.5,missing,V30_d1.5.,\n" }
  })
}

fn link(at: Str, target: Str) {
  main_host().edit_disk(disk => {
    with Fs, Disk, FileInfo, FileControl = edit disk {
      file_details.make_symlink(system.any_path(target), at: system.any_path(at)) catch e {
        panic("{e}")
      }
    }
  })
}

test "a run that writes to another node's disk isn't rerun" with scenarios {
  with_sweep("V20_d1", () => {
    write_file("sweep/V30_d1/solver.log", "step 1\n")
    link("sweep/V30_d1/drop.csv", "/node7/scratch/drop.csv")
    reason = "can't be examined, drop.csv is a broken link that points outside the sweep"
    expect list("--settle 0s")
      == CommandResult { exit_code: 3, stdout: header, stderr: "holes: V30_d1: {reason}\n" }
    expect run_command("sweep --settle 0s").stdout.ends_with("Left alone:\n  V30_d1: {reason}\n")
  })
}

// Where a link in V30_d1 may point. The test makes the other links that these pass through.
table DeadEnd   | target: Str                | is_outside: Bool {
  absolute      | "/node7/drop.csv"          | true
  relative      | "../../node7/drop.csv"     | true
  like_sweep    | "/here/sweep2/drop.csv"    | true
  in_then_out   | "/here/sweep/../gone"      | true
  past_missing  | "gone/../../../gone"       | true
  by_broken     | "../unmounted/drop.csv"    | true
  by_folder     | "../shared/gone"           | true
  above_link    | "../shared/../gone"        | true
  beside        | "./gone"                   | false
  in_other_run  | "/here//sweep/V20_d1/gone" | false
  out_then_in   | "../../sweep/gone"         | false
  by_alias      | "/here/alias/gone"         | false
  below_file    | "solver.log/below"         | false
  itself        | "drop.csv"                 | false
  circle_beyond | "/here/scratch/circle"     | false
}

type Trouble = nothing | no_drop | no_success | failure_word | core_dump

test "a run is rerun past a link that leads out of sight only if it crashed" with scenarios {
  (dead_end, trouble) = (each(DeadEnd.all), each(Trouble.all))
  with_sweep("V20_d1", () => {
    write_file("scratch/mesh.msh", "0")
    link("scratch/circle", "circle")
    link("alias", "sweep")
    link("sweep/shared", "../scratch")
    link("sweep/unmounted", "/node7")
    write_file("sweep/V30_d1/solver.log", if trouble is :no_success { "step 1" } else { "End" })
    if trouble is not :no_drop { write_file("sweep/V30_d1/out/drop.csv", "1") }
    if trouble is :failure_word { write_file("sweep/V30_d1/job.err", "fatal") }
    if trouble is :core_dump { write_file("sweep/V30_d1/core", "0") }
    link("sweep/V30_d1/drop.csv", dead_end.target)

    expected_code = match trouble {
      :nothing => 0
      :no_drop | :no_success => if dead_end.is_outside { 3 } else { 1 }
      :failure_word | :core_dump => 1
    }

    result = list("--settle 0s --expect drop.csv --success End")
    expect result.exit_code == expected_code
    expect result.stdout.contains("V30_d1") == (expected_code == 1)
    expect result.stderr.contains("V30_d1: can't be examined, drop.csv") == (expected_code == 3)
  })
}

test "a growing run isn't rerun because the pattern cuts its last value short" with scenarios {
  with_sweep("V20_d1.4710", () => {
    finish("V20_d1.5.4711", log: "diverged\n")
    wait(1h)
    finish("V20_d1.5")
    result = list(`--pattern V{V}_d{d}.*`)
    expect result.stdout == header and result.exit_code == 3
  })
}

type Hindrance = growing | denied | out_of_sight

// Makes a folder that hasn't finished, and mustn't be rerun. The others have settled by then.
fn hinder(name: Str, hindrance: Hindrance) {
  log = "sweep/{name}/solver.log"
  write_file(log, "step 1\n")
  if hindrance is :denied { main_host().edit_disk(disk => disk.denied.push(log)) }
  if hindrance is :out_of_sight { link("sweep/{name}/drop.csv", "/node7/drop.csv") }
  wait(1h)
  if hindrance is :growing { write_file(log, "step 2\n") }
}

test "a folder with no job's number yet holds back its run, however it's read" with scenarios {
  (before, after) = each(("", ".*"), ("", "p*"), ("", "e*"), ("*.", ""), ("*-", ""), ("*.", ".*"))
  (bare, form) = (Pattern.parse(`{V}V_d{d}`), Pattern.parse(before + `{V}V_d{d}` + after))
  spellings = ["1.5", "2p5", "-4.5e-6"]
  own = [0, 1].map(_ => Text(spellings[each(0..3)]))
  name = bare.fill(own)
  does_fit = form.read(name) is not none
  hindrance = each(Hindrance.all)
  with_sweep("", () => {
    for voltage in spellings {
      for nozzle in spellings { finish(form.fill([voltage, nozzle], "job"), log: "fatal") }
    }

    hinder(name, hindrance)
    rows = list("--expect drop.csv --pattern {form.text()}").stdout
    expect not rows.contains(",{form.fill(own, "job")},")
    if does_fit { expect rows.count(",failed,") == 8 }
  })
}

test "a folder that has stopped is only judged as it's read" with scenarios {
  with_sweep("", () => {
    finish("V20_d1.5", log: each("End", "fatal"))
    rows = list(`--settle 0s --pattern V{V}_d{d}.* --also d=1.5`).stdout
    expect rows.ends_with("\n20,1.5,missing,V20_d1.5.,\n")
  })
}

const at_once = "--settle 0s --watch 0s"

fn write_logs(names: Str, log: Str) {
  for name in names.words() { write_file("sweep/{name}/solver.log", log) }
}

test "a sweep isn't complete while the runs of another ink went unjudged" with scenarios {
  with_sweep("", () => {
    write_logs("V20_inkA V30_inkA V40_inkA V20_inkB", "End\n")
    write_logs("V30_inkB", "diverged\n")
    write_file("sweep/plots/a.png", "x")
    expected = """
      Grid of 3 runs:
        named V\{V}_inkA
        V = 20, 30, 40

      Outcome:
        3 done
        each run is expected to have solver.log

      Folders that don't fit the pattern:
        V20_inkB
        V30_inkB
        plots

      Worth checking:
        Folders named like runs, but not judged: 2

      """
    expect run_command("sweep {at_once}") == CommandResult { exit_code: 4, stdout: expected }
  })
}

test "unjudged folders are counted when there's something to rerun, too" with scenarios {
  with_sweep("", () => {
    write_logs("V20_inkA V20_inkB", "End\n")
    write_logs("V30_inkA", "diverged\n")
    expect list(at_once) == CommandResult {
      exit_code: 1,
      stdout: "V,state,folder,reason\n30,failed,V30_inkA,solver.log says 'diverged'\n",
      stderr: "holes: V20_inkB: doesn't fit V\{V}_inkA\n"
        + "holes: Folders named like runs, but not judged: 1\n",
    }
  })
}

test "a sweep isn't complete when most runs hold only their input" with scenarios {
  with_sweep("", () => {
    for name in ["V20", "V30", "V40"] { write_file("sweep/{name}/input.cfg", "x") }
    write_file("sweep/V20/drop.csv", "1\n")
    expected = """
      Grid of 3 runs:
        named V\{V}
        V = 20, 30, 40

      Outcome:
        3 done
        each run is expected to have input.cfg

      Worth checking:
        Under half of the runs have drop.csv. To say what they all need, use --expect

      """
    expect run_command("sweep {at_once}") == CommandResult { exit_code: 4, stdout: expected }
  })
}

test "folders of plots, and other doubts, leave a sweep complete" with scenarios {
  with_sweep("", () => {
    write_logs(each("V20_d1 V30_d1", "V10_d1 V20_d1 V40_d1 V50_d1"), "End\n")
    for name in ["plots", "plots20"] { write_file("sweep/{name}/a.png", "x") }
    result = list(at_once)
    expect result.exit_code == 0 and result.stdout == header
    expect not result.stderr.contains("judged")
  })
}

test "a sweep isn't complete if some runs have an output and others don't" with scenarios {
  started = each(1..=6)
  with_sweep("", () => {
    for run in 1..=6 {
      write_file("sweep/V{run}/input.cfg", "x")
      if run <= started { finish("V{run}") }
    }

    expect list(at_once).exit_code == if started == 6 { 0 } else if started >= 3 { 1 } else { 4 }
  })
}

test "a sweep isn't complete if a run with a new value starts during the survey" with scenarios {
  with_sweep("V20 V30", () => {
    process = start_command("sweep")
    wait(1s)
    write_logs("V40", "step 1\n")
    expect process.wait_for_exit(1m) == 3
    expect process.stdout().contains("Left alone:\n  V40: running, ")
  })
}

test "any folder that appears and fits is waited for, whichever values are new" with scenarios {
  newcomer = "V{each("20", "20.0", "25", "-40")}_d{each("1", "3p5")}{each("", "_retry")}"
  (is_run, code_without) = (each(true, false), each(0, 1, 4))
  with_sweep("V20_d1 V20_d2 V30_d1", () => {
    if code_without != 1 { finish("V30_d2") }
    if code_without == 4 { finish("V30_d2_old") }
    process = start_command("sweep --list --settle 0s")
    wait(1s)
    write_logs(if is_run { newcomer } else { "plots40" }, "step 1\n")
    expect process.wait_for_exit(1m) == if is_run and code_without != 1 { 3 } else { code_without }
    expect process.stdout()
      == header + if code_without == 1 { "30,2,missing,V30_d2,\n" } else { "" }
    expect process.stderr().contains(": running, ") == is_run
  })
}

test "a failure that's denied doesn't fail a run" with scenarios {
  with_sweep("", () => {
    write_logs("V10", "Non-fatal warning\n")
    write_logs("V20", "No \u{1b}[31mNaN\u{1b}[0m found\n")
    write_logs("V30", "no NaN at step 1, NaN at step 2\n")
    write_logs("V40", "errno fatal\n")
    write_logs("V50", "restart: no\nFATAL\n")
    write_logs("V60", "converged no  nan\n")
    expect list(at_once) == CommandResult {
      exit_code: 1,
      stdout: "V,state,folder,reason\n"
        + "30,failed,V30,solver.log says 'nan'\n"
        + "40,failed,V40,solver.log says 'fatal'\n"
        + "50,failed,V50,solver.log says 'fatal'\n"
        + "60,failed,V60,solver.log says 'nan'\n",
    }
  })
}

test "a success that's denied doesn't finish a run" with scenarios {
  with_sweep("", () => {
    write_logs("V20", "not converged\nconverged\n")
    write_logs("V30", "NOT converged\n")
    stdout = "V,state,folder,reason\n30,failed,V30,no log says 'converged'\n"
    expect list("{at_once} --success converged") == CommandResult { exit_code: 1, stdout }
  })
}

test "a denial can be the failure words" with scenarios {
  with_sweep("", () => {
    write_logs("V20", "converged\n")
    write_logs("V30", "not converged\n")
    stdout = "V,state,folder,reason\n30,failed,V30,solver.log says 'not converged'\n"
    expect list("{at_once} --failure 'not converged'") == CommandResult { exit_code: 1, stdout }
  })
}

test "a core dump may have its program's name, and core0 isn't one" with scenarios {
  with_sweep("V20 V30 V40 V50 V60", () => {
    for file in "V20/core0 V30/core.interFoam.123 V40/core.12.vtk V50/core.4711".words() {
      write_file("sweep/{file}", "x")
    }

    write_file("sweep/V60/core", "")
    expect list("{at_once} --expect drop.csv") == CommandResult {
      exit_code: 1,
      stdout: "V,state,folder,reason\n"
        + "30,failed,V30,it left the core dump core.interFoam.123\n"
        + "50,failed,V50,it left the core dump core.4711\n",
    }
  })
}

test "a retry folder is judged, and its values join the grid" with scenarios {
  with_sweep("", () => {
    write_logs("V20 V30_retry V40_rerun2", "End\n")
    write_logs("V30", "diverged\n")
    expected = """
      Grid of 3 runs:
        named V\{V}
        V = 20, 30, 40

      Outcome:
        3 done
        each run is expected to have solver.log

      """
    expect run_command("sweep {at_once}") == CommandResult { stdout: expected }
  })
}

test "a suffix stays on if the whole name fits the user's pattern" with scenarios {
  with_sweep("", () => {
    write_logs("V20_retry1", "End\n")
    write_logs("V20_retry2", "diverged\n")
    stdout = "V,n,state,folder,reason\n20,2,failed,V20_retry2,solver.log says 'diverged'\n"
    expect list("{at_once} --pattern V\{V}_retry\{n}") == CommandResult { exit_code: 1, stdout }
  })
}

test "a run that failed in several folders is listed by the latest" with scenarios {
  with_sweep("", () => {
    write_logs("V20 V50_retry_old", "End\n")
    write_logs("V30 V50", "diverged\n")
    write_logs("V30_retry2 V40_retry_retry", "killed\n")
    write_logs("V30p0_retry10", "nan\n")
    write_logs("V40_retry9", "fatal\n")
    expect list(at_once) == CommandResult {
      exit_code: 1,
      stdout: "V,state,folder,reason\n"
        + "30,failed,V30p0_retry10,solver.log says 'nan'\n"
        + "40,failed,V40_retry_retry,solver.log says 'killed'\n"
        + "50,failed,V50,solver.log says 'diverged'\n",
      stderr: "holes: V50_retry_old: doesn't fit V\{V}\n"
        + "holes: Folders named like runs, but not judged: 1\n",
    }
  })
}

test "a folder named like a run is unreadable if a link in it leads out of sight" with scenarios {
  (file, has_failed) = (each("drop.csv", "solver.log", "core"), each(false, true))
  with_sweep("V20_d1", () => {
    finish("V30_d1", log: if has_failed { "diverged" } else { "End" })
    write_file("sweep/V30_d1_old/out/{file}", "fatal")
    link("sweep/V30_d1_old/out/frames", "/node7/frames")
    reason = "can't be examined, out/frames is a broken link that points outside the sweep"
    stderr = "holes: V30_d1_old: {reason}\nholes: V30_d1_old: doesn't fit V\{V}_d\{d}\n"
    expect list(at_once) == CommandResult { exit_code: 3, stdout: header, stderr }
    expect list().stderr.contains("V30_d1_old: may be running")
  })
}

test "no other broken link in a folder that doesn't fit holds a run back" with scenarios {
  with_sweep("V20_d1 V30_d1_old plots30", () => {
    finish("V30_d1", log: "nan")
    link("sweep/plots30/frames", "/node7/frames")
    link("sweep/V30_d1_old/frames", "../gone")
    link("sweep/V30_d1_old/restart", "../V20_d1")
    link("sweep/V20_d1/frames", "/node7/frames")
    expect list(at_once).stdout == "{header}30,1,failed,V30_d1,solver.log says 'nan'\n"
  })
}

const slurm = `--job-log slurm-{job}.*`

// Writes files that are given as PATH=TEXT, with semicolons between them.
fn write_files(files: Str) {
  for file in files.split(';') {
    (path, some(text)) = file.trim().cut('=') else panic("{file} has no text")
    write_file("sweep/{path}", text)
  }
}

test "only the latest try's job logs are judged" with scenarios {
  with_sweep("", () => {
    write_files("V20/slurm-99.out=DUE TO TIME LIMIT; V20/slurm-99.err=Killed")
    write_files("V20/slurm-100.out=End; V30/slurm-98.out=End; V30/slurm-101.out=step 1")
    write_files("V40/slurm-97.out=Killed; V40/slurm-102.out=End; V40/solver.log=diverged")
    write_files("V50/slurm-96.out=End; V50/slurm-103.out=")
    expect list("{at_once} {slurm} --success End") == CommandResult {
      exit_code: 1,
      stdout: "V,state,folder,reason\n"
        + "30,failed,V30,no log says 'End'\n"
        + "40,failed,V40,solver.log says 'diverged'\n"
        + "50,failed,V50,it has no output\n",
    }
  })
}

test "the latest job log is searched, and no earlier one, whatever --log says" with scenarios {
  with_sweep("", () => {
    write_files("V20_d1/slurm-1.out=fatal; V20_d1/slurm-2.txt=nan")
    expect list("{at_once} {slurm} --log {each("*.log", "slurm-1.out")}").stdout
      == "{header}20,1,failed,V20_d1,slurm-2.txt says 'nan'\n"
  })
}

test "an earlier try's job log is no output, whether inferred or expected" with scenarios {
  with_sweep("", () => {
    write_files("V20_d1/slurm-1.txt=End; V20_d1/slurm-2.out=End; V30_d1/slurm-3.out=End")
    expect list("{at_once} {slurm}") == CommandResult { stdout: header }
    expect list("{at_once} {slurm} --expect *.txt").stdout.count("*.txt is missing") == 2
  })
}

test "a job log's glob needs exactly one job" with scenarios {
  with_sweep("V20 V30", () => {
    result = run_command("sweep {at_once} --job-log {each("slurm-*.out", `{job}_{job}`, `{Job}`)}")
    expect result.exit_code == 2 and result.stdout == ""
    expect result.stderr.contains("--job-log") and result.stderr.contains(`exactly one {job}`)
  })
}

test "a core dump doesn't count if it's older than an earlier try's job log" with scenarios {
  (core, core_time) = (each("core.77", "processor0/core"), each(0..=6))
  with_sweep("", () => {
    for time in 0..=6 {
      if time == 1 { write_files("V20_d1/slurm-8.out=Killed") }
      if time == 3 { write_files("V20_d1/slurm-7.out=") }
      if time == 5 {
        write_files("V20_d1/slurm-9.out=End; V30_d1/slurm-6.out=End")
      }

      if time == core_time { write_files("V20_d1/{core}=x") }
      wait(1ms)
    }

    row = if core_time < 3 { "" } else { "20,1,failed,V20_d1,it left the core dump {core}\n" }
    expect list("{at_once} {slurm}").stdout == header + row
    expect list("{at_once} {slurm} --expect core*").stdout.count(",failed,") == 2
  })
}

test "any other old file still counts" with scenarios {
  file = each("solver.log", "old/slurm-1.out")
  with_sweep("", () => {
    write_files("V20_d1/{file}=nan")
    wait(1h)
    write_files("V20_d1/slurm-2.out=End; V20_d1/slurm-3.out=End")
    expect list("{at_once} {slurm}").stdout == "{header}20,1,failed,V20_d1,{file} says 'nan'\n"
  })
}

test "a broken link is a try's job log only if it leads out of sight" with scenarios {
  (target, exit_code) = each(("/node7/slurm-2.out", 3), ("gone", 1))
  with_sweep("", () => {
    write_files("V20_d1/slurm-1.out=Killed")
    link("sweep/V20_d1/slurm-2.out", target)
    expect list("{at_once} {slurm}").exit_code == exit_code
  })
}

fn section(title: Str, options: Str) -> List<Text> {
  output = run_command("sweep {options}").stdout
  rest = output.cut_text("\n{title}:\n").1 else return []
  rest.cut_text("\n\n").0.lines().map(line => copy line.trim())
}

test "a run's tries are added up over its folders that fit" with scenarios {
  with_sweep("", () => {
    write_logs("V20 V20_old V30 V30.0 V30_retry", "nan")
    write_files("V20/slurm-1.out=; V20/slurm-01.err=; V30/slurm-2.out=; V30/slurm-3.out=")
    once = "V20: solver.log says 'nan'"
    expect section("To rerun", at_once) == [once, "V30_retry: solver.log says 'nan' (3 tries)"]
    expect section("To rerun", "{at_once} {slurm}")
      == [once, "V30_retry: solver.log says 'nan' (4 tries)"]
  })
}

test "a folder with several names counts once for each run that it belongs to" with scenarios {
  with_sweep("", () => {
    write_files("V30/slurm-1.out=nan; V30/slurm-2.out=nan")
    for name in ["V20", "V30.0", "V30_retry"] { link("sweep/{name}", "V30") }
    expect section("To rerun", "{at_once} {slurm}")
      == ["V20: slurm-2.out says 'nan' (2 tries)", "V30_retry: slurm-2.out says 'nan' (2 tries)"]
  })
}

test "without --job-log, numbered logs are stages of one try" with scenarios {
  with_sweep("", () => {
    write_files("V20/slurm-1.out=End; V30/slurm-2.out=Killed; V30/slurm-9.out=End")
    stdout = "V,state,folder,reason\n30,failed,V30,slurm-2.out says 'killed'\n"
    expect list("{at_once} --max-tries 2") == CommandResult { exit_code: 1, stdout }
  })
}

test "a run that's given up stays a hole, but has its own section" with scenarios {
  with_sweep("", () => {
    write_files("V20/drop.o1=End; V30/drop.o2=step 1; V30/drop.e2=fatal")
    write_files("V30/drop.o5=step 1; V30/drop.e5=Killed")
    write_files("V40/drop.o3=diverged; V40/drop.o6=diverged; V40_retry/drop.o7=nan")
    expected = """
      Grid of 3 runs:
        named V\{V}
        V = 20, 30, 40

      Outcome:
        1 done, 2 failed
        each run is expected to have drop.o*

      Holes:
        high V (30 and up): 2 failed

      To rerun:
        V30: drop.e5 says 'killed' (2 tries)

      Given up:
        V40_retry: drop.o7 says 'nan' (3 tries)

      """
    command = "sweep {at_once} --job-log drop.o\{job} --job-log drop.e\{job} --max-tries 3"
    expect run_command(command) == CommandResult { exit_code: 1, stdout: expected }
    link("sweep/V20_retry", "/node7/V20")
    expect run_command(command).stdout.starts_with("{expected}\nLeft alone:\n")
  })
}

test "someone should look when the only holes were given up" with scenarios {
  with_sweep("", () => {
    write_logs("V20", "End\n")
    write_logs("V30 V30_retry", "diverged\n")
    expect list("{at_once} --max-tries 2") == CommandResult {
      exit_code: 4,
      stdout: "V,state,folder,reason\n",
      stderr: "holes: given up: V30_retry: solver.log says 'diverged' (2 tries)\n",
    }
  })
}

test "a run that's given up doesn't hide one to wait for, or a missing one" with scenarios {
  with_sweep("V20", () => {
    write_logs("V30", "nan")
    hinder(each("V40", "V20_old"), each(Hindrance.growing, Hindrance.out_of_sight))
    result = list("--expect drop.csv --max-tries 1")
    expect result.exit_code == 3
    expect result.stderr.starts_with("holes: given up: V30: solver.log says 'nan'\n")
    expect section("To rerun", "--expect drop.csv --max-tries 1 --also V=50") == ["V50: missing"]
  })
}

test "a run is allowed at least one try" with scenarios {
  with_sweep("V20", () => {
    result = list("--max-tries {each("0", "-1", "1.5", "many")}")
    expect result.exit_code == 2 and result.stdout == "" and result.stderr.contains("--max-tries")
  })
}

test "the help gives the options for tries" with scenarios {
  with_sweep("", () => {
    expect run_command("--help").stdout.contains(each("--job-log GLOB", "--max-tries N"))
  })
}

const list_header = "V,state,folder,reason\n"

test "a run doesn't become done by dying silently again and again" with scenarios {
  with_sweep("V20 V25", () => {
    write_logs("V30 V30_retry V30_retry2", "step 1\n")
    line = "V30_retry2: drop.csv is missing or empty (3 tries)"
    expected = """
      Grid of 3 runs:
        named V\{V}
        V = 20, 25, 30

      Outcome:
        2 done, 1 failed
        each run is expected to have solver.log, drop.csv

      Holes:
        the highest V (30): 1 failed

      To rerun:
        {line}

      """
    expect run_command("sweep {at_once}") == CommandResult { exit_code: 1, stdout: expected }
    expect list("{at_once} --max-tries 3")
      == CommandResult { exit_code: 4, stdout: list_header, stderr: "holes: given up: {line}\n" }
  })
}

test "one run's many folders don't make its extra output expected" with scenarios {
  with_sweep("V20 V20.0 V20_retry V30 V40", () => {
    write_files("V20/plot.png=x; V20.0/plot.png=x; V20_retry/plot.png=x")
    expected = """
      Grid of 3 runs:
        named V\{V}
        V = 20, 30, 40

      Outcome:
        3 done
        each run is expected to have drop.csv, solver.log

      Worth checking:
        Under half of the runs have plot.png. To say what they all need, use --expect

      """
    expect run_command("sweep {at_once}") == CommandResult { exit_code: 4, stdout: expected }
  })
}

test "a run votes for an output that only an earlier try has" with scenarios {
  with_sweep("V20 V30", () => {
    write_logs("V30_retry V40 V50", "step 1\n")
    expect list(at_once) == CommandResult {
      exit_code: 1,
      stdout: list_header
        + "40,failed,V40,drop.csv is missing or empty\n"
        + "50,failed,V50,drop.csv is missing or empty\n",
    }
  })
}

test "two unfinished tries don't add up to a finished run" with scenarios {
  with_sweep("V20", () => {
    write_files("V30/drop.csv=1; V30_retry/solver.log=step 1")
    stdout = "{list_header}30,failed,V30_retry,drop.csv is missing or empty\n"
    expect list(at_once) == CommandResult { exit_code: 1, stdout }
  })
}

test "a try that crashed adds nothing to its run's vote" with scenarios {
  with_sweep("V20 V30_retry V40", () => {
    finish("V30", log: "diverged\n")
    write_files("V20/plot.png=x; V30/plot.png=x")
    result = list(at_once)
    expect result.exit_code == 4 and result.stdout == list_header
    expect result.stderr.contains("Under half of the runs have plot.png.")
  })
}

test "a run's retries don't change how the names are read" with scenarios {
  with_sweep("d1.5.4711 d2.5.4712", () => {
    write_logs("d2.4713", "diverged\n")
    before = section("Outcome", at_once)
    expect before[0].starts_with("2 done, ") and before[0].ends_with(", 1 failed")
    write_logs("d2.4713_retry d2.4713_retry2", "diverged\n")
    expect section("Outcome", at_once) == before
  })
}

test "the retries of another ink don't take the survey over" with scenarios {
  with_sweep("V20_inkA V30_inkA V20_inkB", () => {
    write_logs("V40_inkA V30_inkB V30_inkB_retry V30.0_inkB_retry2", "diverged\n")
    expect section("To rerun", at_once) == ["V40_inkA: solver.log says 'diverged'"]
  })
}

test "a finished retry isn't failed by the try that it links to" with scenarios {
  with_sweep("V20 V30_retry", () => {
    write_logs("V30", "diverged\n")
    link("sweep/V30_retry/restart", "../V30")
    result = run_command("sweep {at_once}")
    expect result.exit_code == 0 and result.stdout.contains("Outcome:\n  2 done\n")
  })
}

test "a link to a part of an earlier try can finish a retry, but not to the whole" with scenarios {
  (target, exit_code) = each(("../V30", 1), ("../V30/out", 0), ("../V30/out/drop.csv", 0))
  with_sweep("V20", () => {
    write_files("V30/out/drop.csv=1; V30/solver.log=step 1; V30_retry/solver.log=End")
    link("sweep/V30_retry/{if target.ends_with(".csv") { "drop.csv" } else { "restart" }}", target)
    row = "30,failed,V30_retry,drop.csv is missing or empty\n"
    expect list("{at_once} --expect drop.csv --success End")
      == CommandResult { exit_code, stdout: list_header + if exit_code == 1 { row } else { "" } }
  })
}

test "a link to a whole folder doesn't hide what a link to a part of it leads to" with scenarios {
  (earlier, name) = (each("V20", "V30"), each("earlier", "restart"))
  with_sweep("V20", () => {
    write_logs("V30", "diverged\n")
    write_logs("V30_retry", "End\n")
    write_file("scratch/drop.csv", "1")
    write_file("sweep/{earlier}/out/mesh.msh", "0")
    link("sweep/{earlier}/out/data", "/here/scratch")
    link("sweep/V30_retry/out", "../{earlier}/out")
    link("sweep/V30_retry/{name}", "../{earlier}")
    expect list("{at_once} --expect drop.csv") == CommandResult { stdout: list_header }
  })
}

test "a try that a retry links to is still judged, and watched for growth" with scenarios {
  with_sweep("V20 V30", () => {
    write_logs("V30_retry", "diverged\n")
    link("sweep/V30_retry/restart", "../V30")
    expect list(at_once) == CommandResult { stdout: list_header }
    finish("V30", log: "nan\n")
    process = start_command("sweep --list --settle 0s --max-tries 2")
    wait(1s)
    write_logs("V30", "nan\nnan\n")
    expect process.wait_for_exit(1m) == 3 and process.stdout() == list_header
    reason = "running, its files changed during the survey"
    expect process.stderr() == "holes: V30: {reason}\nholes: V30_retry: {reason}\n"
  })
}

test "a retry that is itself a link is a second name for the first try" with scenarios {
  with_sweep("V20 V30", () => {
    link("sweep/V30_retry", "V30")
    link("sweep/V30/next", "../V30_retry")
    expect list(at_once) == CommandResult { stdout: list_header }
    finish("V30", log: "diverged\n")
    expect section("To rerun", at_once) == ["V30_retry: solver.log says 'diverged'"]
  })
}

test "a folder that doesn't fit isn't held by a broken link in the try it links to" with scenarios {
  with_sweep("V20 V30_old", () => {
    write_logs("V30", "diverged\n")
    link("sweep/V30/frames", "/node7/frames")
    link("sweep/V30_old/restart", "../V30")
    expect list(at_once).stdout == "{list_header}30,failed,V30,solver.log says 'diverged'\n"
  })
}
