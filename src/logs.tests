fn search(log: [u8], chunk_size: Int) -> Text {
  var state = Search.new(["nan", "Segmentation fault"])
  for chunk in log.chunks(chunk_size) { state.add(chunk) }
  state.finish().keys().sorted().join(", ")
}

test "words are found in any case, wherever the chunks end" {
  size = each(1..50)
  expect search("step 1\r\nspeed=-NaN\nsegmentation FAULT", size) == "Segmentation fault, nan"
  expect search("resonance at 3 nanoseconds\nis_nan\n", size) == ""
  expect search("resonance nan", size) == "nan"
  expect search("", size) == ""
}

test "a program isn't a log, but a log that a crash left NULs in is" {
  size = each(1, 7, 100)
  expect search("\u{7f}ELF\u{2}\u{1}\u{1}\0\0\0 nan\n", size) == ""
  expect search("step 1, step 2, step 3\0\0\0nan", size) == "nan"
}
