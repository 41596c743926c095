// Reads the suffixes that mark a folder as another try of a run, as in V30_retry_rerun2.
import ./number { Number }

const digits = ascii_set("0123456789")

// Returns what comes before the name's last suffix, and that suffix's digits.
fn cut_suffix(name: Str) -> (Str, Str)? {
  bare = name.trim_end_chars(digits)
  rest = try (bare.strip_suffix("_retry") else bare.strip_suffix("_rerun"))
  (rest, name[bare.size..])
}

pub fn without_suffixes(name: Str) -> Str {
  var rest = name
  while cut_suffix(rest) is some((before, _)) { rest = before }
  rest
}

// Whether a folder is a later try than another of the same run. In a tie, the first by name is.
pub fn is_later(name: Str, other: Str) -> Bool {
  (count, other_count) = (suffix_count(name), suffix_count(other))
  if count != other_count { return count > other_count }
  (last, other_last) = (last_number(name), last_number(other))
  if last != other_last { other_last.is_below(last) } else { name < other }
}

fn suffix_count(name: Str) -> Int {
  if cut_suffix(name) is some((before, _)) { 1 + suffix_count(before) } else { 0 }
}

fn last_number(name: Str) -> Number {
  spelling = if cut_suffix(name) is some((_, found)) and not found.is_empty() { found } else { "1" }
  Number.read(spelling) else panic("digits are a number")
}
