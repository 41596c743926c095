import ./grid { Grid }
import ./pattern { Pattern }
import ./survey { Folder, Survey }

fn evidence(files: Str, criteria: Criteria = Criteria {}, log_says: Str? = none) -> Evidence {
  var run = Evidence {}
  for file in files.words() { run.add_file(criteria, file) }
  if log_says is some(word) { run.add_log(criteria, "solver.log", Set.of([copy word])) }
  run
}

// Returns what's expected of a sweep whose runs have one folder each, and have all stopped.
fn expected_of(runs: [Evidence], criteria: Criteria = Criteria {}) -> Expectation {
  names = List.filled_by(runs.size, at => "V{at}")
  grid = Grid.of(Pattern.parse(`V{V}`), names, [], 100)
  folders = List.filled_by(runs.size, at => Folder {
    ..Folder.unseen(names[at], grid),
    activity: :quiet,
    evidence: runs[at],
  })

  Survey.of(grid, folders, criteria).expectation
}

test "runs need what at least half of them have, whatever numbers are in the names" {
  runs = [
    evidence("in.cfg V20.5.csv frames/f_01.vtk job.err .DS_Store"),
    evidence("in.cfg V30.csv frames/f_02.vtk job.err .DS_Store"),
    evidence("in.cfg V40.csv notes.txt"),
    evidence("in.cfg"),
  ]

  expectation = expected_of(runs)
  expect expectation
    == Expectation { required: ["in.cfg", "V*.csv", "frames/f_*.vtk"], rare: ["notes.txt"] }
  expect Criteria {}.failure(runs[0], expectation.required) is none
  expect Criteria {}.failure(runs[3], expectation.required) == "V*.csv is missing or empty"
}

test "runs that plainly failed don't set the standard, even if they're most" {
  runs = [
    evidence("drop.csv"),
    evidence(""),
    evidence("core"),
    evidence("core.4711"),
    evidence("dump.txt", log_says: "diverged"),
  ]

  expect expected_of(runs).required == ["drop.csv"]
  expect runs.map(run => Criteria {}.failure(run, ["drop.csv"]) else "done") == [
    "done",
    "it has no output",
    "it left the core dump core",
    "it left the core dump core.4711",
    "solver.log says 'diverged'",
  ]
}

test "the user's list replaces the inferred one" {
  criteria = Criteria { expected: ["f_99.*"] }
  runs = [evidence("frames/f_99.vtk core.csv", criteria), evidence("frames/f_98.vtk", criteria)]
  required = expected_of(runs, criteria).required
  expect criteria.failure(runs[0], required) is none
  expect criteria.failure(runs[1], required) == "f_99.* is missing or empty"
}

test "a success word is needed if there is one, and doesn't excuse a crash" {
  criteria = Criteria { success_word: "End" }
  expect criteria.failure(evidence("a", criteria, "End"), []) is none
  expect criteria.failure(evidence("a", criteria), []) == "no log says 'End'"
  expect criteria.failure(evidence("core", criteria, "End"), []) is not none
}

test "which files are logs" {
  expect Criteria {}.is_log(each("solver.log", "slurm-12.out", "logs/log.interFoam", "log"))
  expect not Criteria {}.is_log(each("drop.csv", "logo.png", "analog"))
}

test "an output that under half of the runs have isn't needed" {
  runs = [evidence("a b"), evidence("a b"), evidence("a"), evidence("a"), evidence("a")]
  expect expected_of(runs) == Expectation { required: ["a"], rare: ["b"] }
}

test "a hidden file is no output, unless the user asks for it" {
  file = each(".done", "out/.done")
  expect Criteria {}.failure(evidence(file), []) == "it has no output"
  criteria = Criteria { expected: [".done"] }
  expect criteria.failure(evidence(file, criteria), criteria.expected) is none
}

test "files are of one kind whatever their values are, and however those are spelled" {
  form = Pattern.parse(
    each(
      `V{V}_d{d}.csv`,
      `V{V}_d{d}.0001.vtk`,
      `V{V}_d{d}.e123`,
      `V={V},d={d}`,
      `v{v}w{w}n1.csv`,
      `v{v}p{p}.csv`,
      `out/{V}-{d}/U`,
      `drop.{V}.{d}.dat`,
    )
  )

  spellings = ["20", "-20", "+20", "020.50", "20.", ".5", "-.5", "3p5", "3P5", "4e-6", "2.E+01"]
  for first in spellings {
    for second in spellings {
      expect kind_of(form.fill([first, second])) == kind_of(form.fill(["1", "1"]))
    }
  }
}

test "files that differ in more than their numbers are of different kinds" {
  files = "f1.csv f1.vtk f_1.csv f.csv f1_2.csv f1-p2.csv f1-e2.csv 1/p 1/e 1/U f1.p f1.e".words()
  kinds = files.map(file => kind_of(file))
  expect Set.of(kinds).size == kinds.size
}

test "a kind is written as a pattern, with its extension" {
  files = ["drop.csv", "frame_01.h5", "V-20._d1.5.0001.vtk", "1e-05/U", "20", "job.o17"]
  expect files.map(file => kind_of(file))
    == ["drop.csv", "frame_*.h*", "V*_d*.vtk", "*/U", "*", "job.o*"]
}

test "any file has a kind that matches it" (file: Text) {
  expect glob.matches_wildcard(kind_of(file).replace(`\`, `\\`), file)
}

fn has_crashed(file: Str) -> Bool { evidence(file).crash is not none }

test "a core dump is core, core.DIGITS or core.ANYTHING.DIGITS, and nothing near those" {
  folder = each("", "processor0/", "core/", "core.1/")
  expect has_crashed("{folder}core") and not has_crashed("{folder}drop.1")
  for start in ["core.", "core", "core_", "core-", "cores.", "score.", "Core.", ".core."] {
    for middle in ["", ".", "interFoam.", "a.out.", "python3.11.", "é."] {
      for end in ["0", "4711", "007", "", "vtk", "12a", "a12", "-1", "1e5", "3p5", "1."] {
        name = "{start}{middle}{end}"
        is_dump = name == "core" or (name.starts_with("core.") and end is "0" | "4711" | "007")
        expect has_crashed(folder + name) == is_dump
      }
    }
  }
}

test "a core dump is left over only if it's strictly older than an earlier try's log" {
  (nanos, last_earlier_write) = (each(4, 5, 6), FileTime.from_seconds(100, 5))
  history = History { ..History.of([]), last_earlier_write }
  expect is_left_over("core", FileTime.from_seconds(100, nanos), history) == (nanos == 4)
}
