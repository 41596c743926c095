test "any number of suffixes come off" {
  suffixes = ["", "_retry", "_rerun", "_retry0", "_rerun12", "_retry99999999999999999999"]
  run = each("V30", "30µm", "V30_retry_old", "")
  for first in suffixes {
    for second in suffixes { expect without_suffixes("{run}{first}{second}") == run }
  }
}

test "what only comes near a suffix stays on" {
  for end in "_Retry _RERUN retry -retry _retry_2 _retry2a _retry1.5 _retry-1 _retries _2".words() {
    expect without_suffixes("V30{end}") == "V30{end}"
  }
}

test "the latest has the most suffixes, then the highest last number, then the first name" {
  earliest_first = [
    "V30.0",
    "V30",
    "V30_retry0",
    "V30_retry1",
    "V30_retry01",
    "V30_retry",
    "V30_rerun1",
    "V30_retry2",
    "V30_rerun009",
    "V30p0_retry10",
    "V30_retry99999999999999999998",
    "V30_retry99999999999999999999",
    "V30_retry9_retry0",
    "V30_retry_retry",
    "V30_retry0_rerun2",
    "V30_retry0_retry0_retry0",
  ]

  for at, name in earliest_first {
    for other_at, other in earliest_first { expect is_later(name, other) == (at > other_at) }
  }
}
