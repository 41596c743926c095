// These tests read a report as a person would, and compare it with the sweep that was drawn.
import random
import ./outputs { Criteria, Evidence }
import ./pattern { Pattern }
import ./survey { Folder }

const settings: List<Text> = ["V", "pw", "d"]

// Each setting's values, in rising order.
const values: List<List<Text>> = [
  ["-20", "-5", "0", "9.5", "100"],
  ["0.25", "0.3", "2", "10", "11"],
  ["8", "15", "20", "25", "120"],
]

data Run { values: List<Text>, state: State }

// The names spell the values differently from the report.
fn Run.name(self) -> Text { "V{@values[0]}e0_pw0{@values[1]}_d{@values[2]}.0" }

fn survey_of(runs: [Run]) -> Survey {
  grid = Grid.of(Pattern.parse(`V{V}_pw{pw}_d{d}`), runs.map(run => run.name()), [], 1000)
  var folders = List<Folder>()
  for run in runs {
    activity: Activity = match run.state {
      :missing => continue
      :done | :failed => :quiet
      :running => :changed
      :unreadable => :unknown("denied")
    }

    evidence = Evidence { has_content: run.state is :done }
    folders.push(Folder { ..Folder.unseen(run.name(), grid), activity, evidence })
  }

  Survey.of(grid, folders, Criteria {})
}

fn section(report: Str, title: Str) -> List<Text> {
  rest = report.cut_text("\n{title}:\n").1 else return []
  rest.cut_text("\n\n").0.lines().map(line => copy line.trim())
}

data Limit { setting: Text, low: F64, high: F64 }

fn limit(setting: Str, low: Str, high: Str) -> Limit {
  [from, to] = [low, high].filter_map(text => text.to_float()) else panic("{low} or {high}?")
  Limit { setting, low: from, high: to }
}

// Returns the limits that a region's sentence puts on the settings.
fn limits_in(words: [Str]) -> List<Limit> {
  match words {
    [] | ["the", "whole", "sweep"] | ["at", "every", ..] => []
    ["with" | "and", ..] => limits_in(words[1..])
    ["the", "lowest", name, value, ..] => [limit(name, "-1e9", value)] + limits_in(words[4..])
    ["the", "highest", name, value, ..] => [limit(name, value, "1e9")] + limits_in(words[4..])
    ["low", name, "up", "to", high, ..] => [limit(name, "-1e9", high)] + limits_in(words[5..])
    ["high", name, low, "and", "up", ..] => [limit(name, low, "1e9")] + limits_in(words[5..])
    [name, "from", low, "to", high, ..] => [limit(name, low, high)] + limits_in(words[5..])
    [name, "=", value, ..] => [limit(name, value, value)] + limits_in(words[3..])
    else => panic("can't read '{words.join(" ")}'")
  }
}

fn Run.is_within(self, limit: Limit) -> Bool {
  at = settings.find(limit.setting) else panic("there's no setting {limit.setting}")
  @values[at].to_float() is some(value) and limit.low <= value <= limit.high
}

fn runs_described(sentence: Str, runs: [Run]) -> List<Run> {
  limits = limits_in(sentence.words().map(word => word.trim_chars(ascii_set("(),"))))
  runs.filter(run => limits.all(each => run.is_within(each)))
}

fn counted(runs: [Run]) -> Text {
  ["done", "missing", "failed", "running", "unreadable"]
    .map(name => "{runs.count(run => run.state.name == name)} {name}")
    .filter(count => not count.starts_with("0"))
    .join(", ")
}

fn check_report(runs: [Run]) {
  survey = survey_of(runs)
  report = text(survey)
  holes = runs.filter(run => run.state is :missing | :failed)
  var described = Set<Text>()
  for line in section(report, "Holes") {
    (sentence, counts) = line.cut_text(": ")
    inside = runs_described(sentence, runs)
    expect counts == counted(inside)
    described.extend(inside.map(run => run.name()))
  }

  expect described == Set.of(holes.map(run => run.name()))
  expect section(report, "Outcome")[0] == counted(runs)
  expect section(report, "To rerun") == holes.map(run => {
    "{run.name()}: {if run.state is :missing { "missing" } else { "it has no output" }}"
  })

  expect section(report, "Left alone").map(line => copy line.cut(':').0)
    == runs.filter(run => run.state is :running | :unreadable).map(run => run.name())
  expect rerun.as_csv(survey).lines()[1..].map(row => copy row.cut_last(',').0)
    == holes.map(run => "{run.values.join(",")},{run.state.name},{run.name()}")
}

type Side = Int where 1 <= it <= 5

fn sweep(sides: [Side; 3], state_of: fn(Int) -> State) -> List<Run> {
  var runs = List<Run>()
  for voltage in values[0][..sides[0]] {
    for pulse in values[1][..sides[1]] {
      for nozzle in values[2][..sides[2]] {
        runs.push(Run { values: [voltage, pulse, nozzle], state: state_of(runs.size) })
      }
    }
  }

  runs
}

test "the sentences and the lists name exactly the holes" (sides: [Side; 3], seed: u32, share: u8) {
  var rng = random.new(seed)
  check_report(sweep(sides, _ => {
    if rng.below(256) >= share {
      [State.missing, :failed][rng.below(2)]
    } else {
      [State.done, :running, :unreadable][rng.below(3)]
    }
  }))
}

test "a checkerboard has a sentence for each of its 63 holes" {
  check_report(sweep([5, 5, 5], at => if at % 2 == 0 { :missing } else { :done }))
}

test why_left_alone {
  :quiet             => none
  :changed           => "running, its files changed during the survey"
  :open("a.log")     => "running, a.log is open for writing"
  :recent(0s)        => "may be running, last written 0s ago (see --settle)"
  :recent(0s - 1h)   => "may be running, a file is dated in the future (see --settle)"
  :unknown("denied") => "can't be examined, denied"
}
