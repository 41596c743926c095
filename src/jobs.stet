// Tells the tries in one folder apart, by the job numbers in the names of the scheduler's logs.
import glob
import system { FileTime }
import ./number { Number }

const marker = `{job}`
const digits = ascii_set("0123456789")

pub type JobGlob = Text where it.count(marker) == 1, "needs exactly one \{job}"

// Returns the job whose log this is, given its path in the run's folder, or none if it's no job's.
pub fn job_of(globs: [JobGlob], file: Str) -> Number? {
  if file.has('/') { return none }
  for each in globs {
    if job_digits(each, file) is some(found) { return Number.read(found) }
  }

  none
}

// Returns the leftmost whole stretch of digits that lets the rest of the name match.
fn job_digits(pattern: JobGlob, file: Str) -> Str? {
  (before, some(after)) = pattern.cut_text(marker) else panic("a JobGlob has a marker")
  var end = 0
  while file[end..].find_in(digits) is some(offset) {
    start = end + offset
    end = file.skip(start, digits)
    if glob.matches_wildcard(before, file[..start]) and glob.matches_wildcard(after, file[end..]) {
      return file[start..end]
    }
  }

  none
}

// `modified` is none if the log is on a disk that this machine doesn't see.
pub data JobLog { file: Text, job: Number, modified: FileTime? }

// A folder's tries. `last_earlier_write` is the time of the newest of `earlier_logs`.
pub data History {
  job_count: Size,
  latest_logs: Set<Text>,
  earlier_logs: Set<Text>,
  last_earlier_write: FileTime?,
}

pub fn History.of(logs: [JobLog]) -> History {
  var numbers = Set.of(logs.map(log => log.job)).keys()
  numbers.sort_with((a, b) => a.is_below(b))
  latest = logs.filter(log => numbers.last() == log.job)
  earlier = logs.filter(log => numbers.last() != log.job)
  History {
    job_count: numbers.size,
    latest_logs: Set.of(latest.map(log => log.file)),
    earlier_logs: Set.of(earlier.map(log => log.file)),
    last_earlier_write: earlier.filter_map(log => log.modified).max(),
  }
}
