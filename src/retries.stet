// Reads the suffixes that mark a folder as another try of a run, as in V30_retry_rerun2.

const digits = ascii_set("0123456789")

// Returns what comes before the name's last suffix, and that suffix's digits.
fn cut_suffix(name: Str) -> (Str, Str)? {
  bare = name.trim_end_chars(digits)
  rest = try (bare.strip_suffix("_retry") else bare.strip_suffix("_rerun"))
  (rest, name[bare.size..])
}

pub fn without_suffixes(name: Str) -> Str {
  var rest = name
  while cut_suffix(rest) is some((before, _)) { rest = before }
  rest
}
