// Decides from its files whether a run that has stopped did its job.
import glob
import system { FileTime }
import ./jobs { History, JobGlob }

pub const default_logs: List<Text> = ["*.log", "*.out", "*.err", "log", "log.*"]

// "error" isn't here, since healthy solvers report their numerical error at every step.
pub const default_failure_words: List<Text> = [
  "fatal",
  "diverged",
  "nan",
  "segmentation fault",
  "core dumped",
  "killed",
  "out of memory",
  "traceback",
  "due to time limit",
]

pub type TryLimit = Int where it >= 1

// What the user asks of a run. If `expected` is empty, the runs themselves say what's usual.
pub data Criteria {
  expected: List<Text> = [],
  logs: List<Text> = default_logs,
  job_logs: List<JobGlob> = [],
  failure_words: List<Text> = default_failure_words,
  success_word: Text? = none,
  max_tries: TryLimit? = none,
}

// What one run's files show. `outputs` has the expected patterns that they match, or if there are
// none, their kinds. `outside_link` is a broken link that points outside the sweep.
pub data Evidence {
  has_content: Bool = false,
  outputs: Set<Text> = Set(),
  crash: Text? = none,
  has_success_word: Bool = false,
  outside_link: Text? = none,
}

pub fn Criteria.is_log(self, file: Str) -> Bool { @logs.any(pattern => matches(pattern, file)) }

pub fn Criteria.words(self) -> List<Text> {
  var words = copy @failure_words
  if @success_word is some(word) { words.push(word) }
  words
}

fn matches(pattern: Str, file: Str) -> Bool {
  glob.matches_wildcard(pattern, file) or glob.matches_wildcard(pattern, last_name(file))
}

fn last_name(file: Str) -> Str { file.cut_last('/').1 else file }

const digits = ascii_set("0123456789")
const signs_and_points = ascii_set("+-.")

// Files whose names differ only in their numbers are of one kind, such as frame_*.vtk. A name
// doesn't show where one number ends and the next starts, as in d1.5.0001.vtk, so a star stands for
// digits together with all that could be their signs, points and exponents.
fn kind_of(file: Str) -> Text {
  var texts = List<Str>(), rest = file
  while rest.find_in(digits) is some(next) {
    text = rest[..next].trim_end_chars(signs_and_points)
    is_inside_number = text.trim_start_chars(".").lower_ascii() is "" | "p" | "e"
    if texts.is_empty() or not is_inside_number { texts.push(text) }
    rest = rest[next..].trim_start_chars(digits)
  }

  texts.push(rest)

  // A dot after a number may be its point, as in "20.", so only the extension's is kept.
  last = texts.find_last_where(text => not text.trim_chars(".").is_empty())
  var kind = Text(texts[0])
  for at in 1..texts.size {
    text = texts[at].trim_start_chars(".")
    is_extension = at == last and text != texts[at] and text[0].is_letter()
    kind.add(if is_extension { "*.{text}" } else { "*{text}" })
  }

  kind
}

fn is_core_dump(file: Str) -> Bool {
  match last_name(file).split('.').list() {
    ["core"] => true
    ["core", .., process] => not process.is_empty() and process.trim_chars(digits).is_empty()
    else => false
  }
}

// Whether an earlier try left this file behind, so that it doesn't count in judging.
pub fn is_left_over(file: Str, modified: FileTime, history: History) -> Bool {
  history.earlier_logs.has(file)
    or (history.last_earlier_write is some(time) and modified < time and is_core_dump(file))
}

// Records a file that isn't empty, by its path in the run's folder.
pub fn Evidence.add_file(edit self, criteria: Criteria, file: Str) {
  if is_core_dump(file) { @note_crash("it left the core dump {file}") }
  for pattern in criteria.expected {
    if matches(pattern, file) { @outputs.add(pattern) }
  }

  // Hidden files come from editors and file servers. Only troubled runs write to standard error.
  if file.starts_with(".") or file.contains("/.") { return }
  @has_content = true
  if criteria.expected.is_empty() and not file.ends_with(".err") { @outputs.add(kind_of(file)) }
}

// Records which of the criteria's words a log has.
pub fn Evidence.add_log(edit self, criteria: Criteria, file: Str, found: Set<Text>) {
  if criteria.failure_words.first_where(word => found.has(word)) is some(word) {
    @note_crash("{file} says '{word}'")
  }

  if criteria.success_word is some(word) and found.has(word) { @has_success_word = true }
}

fn Evidence.note_crash(edit self, reason: Str) {
  if @crash is none { @crash = reason }
}

// The outputs that each run needs, and the inferred ones that too few runs have, commonest first.
pub data Expectation { required: List<Text>, rare: List<Text> = [] }

// The runs that look healthy, and those of them that have each output. These are sets, so a run
// counts once however many of its folders are added.
pub type Votes { pub readonly runs: Set<Int>, pub readonly by_output: Map<Text, Set<Int>> }
  claim every _, runs in @by_output { runs.size > 0 }

pub fn Votes.new() -> Votes { Votes { runs: Set(), by_output: Map() } }

pub spec fn Votes.has(self, output: Text, run: Int) -> Bool {
  @by_output.get(output) is some(runs) and runs.has(run)
}

pub fn Votes.add(edit self, run: Int, outputs: Set<Text>) {
  claim every each: Int { @runs.has(each) == (each == run or (old @runs).has(each)) }
  claim every output: Text, each: Int {
    @has(output, each) == ((each == run and outputs.has(output)) or (old self).has(output, each))
  }

  @runs.add(run)
  for added in outputs {
    invariant every _, runs in @by_output { runs.size > 0 }
    invariant every output: Text, each: Int {
      (@by_output.get(output) is some(runs) and runs.has(each))
        == ((each == run and outputs.has(output) and not _rest.has(output))
          or (old self).has(output, each))
    }

    @by_output.get_or_insert(added, Set()).add(run)
  }
}

// Each run needs what at least half of those that voted have.
pub fn Votes.expectation(self) -> Expectation {
  claim every output: Text {
    result.required.has(output)
        == (@by_output.get(output) is some(runs) and 2 * runs.size >= @runs.size)
      and result.rare.has(output)
        == (@by_output.get(output) is some(runs) and 2 * runs.size < @runs.size)
  }

  kinds = @by_output.keys().sorted_by(kind => (-@by_output[kind].size, kind[..]))
  Expectation {
    required: kinds.filter(kind => 2 * @by_output[kind].size >= @runs.size),
    rare: kinds.filter(kind => 2 * @by_output[kind].size < @runs.size),
  }
}

pub spec fn Criteria.are_met(self, run: Evidence, required: [Text]) -> Bool {
  run.crash is none
    and (run.has_content or run.outputs.size > 0)
    and (@success_word is none or run.has_success_word)
    and every output in required { run.outputs.has(output) }
}

// Returns why the run failed, or none if it didn't.
pub fn Criteria.failure(self, run: Evidence, required: [Text]) -> Text? {
  claim (result is none) == @are_met(run, required)

  if run.crash is some(reason) { return reason }
  if not run.has_content and run.outputs.is_empty() { return "it has no output" }
  if required.first_where(output => not run.outputs.has(output)) is some(output) {
    return "{output} is missing or empty"
  }

  if @success_word is some(word) and not run.has_success_word { return "no log says '{word}'" }
  none
}
