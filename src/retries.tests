test "any number of suffixes come off" {
  suffixes = ["", "_retry", "_rerun", "_retry0", "_rerun12", "_retry99999999999999999999"]
  run = each("V30", "30µm", "V30_retry_old", "")
  for first in suffixes {
    for second in suffixes { expect without_suffixes("{run}{first}{second}") == run }
  }
}

test "what only comes near a suffix stays on" {
  for end in "_Retry _RERUN retry -retry _retry_2 _retry2a _retry1.5 _retry-1 _retries _2".words() {
    expect without_suffixes("V30{end}") == "V30{end}"
  }
}
