fn search(log: [u8], chunk_size: Int) -> Text {
  var state = Search.new(["nan", "Segmentation fault"])
  for chunk in log.chunks(chunk_size) { state.add(chunk) }
  state.finish().keys().sorted().join(", ")
}

test "words are found in any case, wherever the chunks end" {
  size = each(1..50)
  expect search("step 1\r\nspeed=-NaN\nsegmentation FAULT", size) == "Segmentation fault, nan"
  expect search("resonance at 3 nanoseconds\nis_nan\n", size) == ""
  expect search("resonance nan", size) == "nan"
  expect search("", size) == ""
}

test "a program isn't a log, but a log that a crash left NULs in is" {
  size = each(1, 7, 100)
  expect search("\u{7f}ELF\u{2}\u{1}\u{1}\0\0\0 nan\n", size) == ""
  expect search("step 1, step 2, step 3\0\0\0nan", size) == "nan"
}

test "only a NUL in the first 16 bytes marks a program" {
  (at, size) = (each(0..20), each(1, 5, 100))
  expect search("{" ".repeat(at)}\0 nan", size) == if at < 16 { "" } else { "nan" }
}

table Piece  | text: Str {
  word       | "nan"
  start      | "Na"
  end        | "N"
  digit      | "2"
  underscore | "_"
  space      | " "
  newline    | "\n"
}

type ChunkSize = Int where 1 <= it <= 20

test "a search agrees with splitting the whole log into words" (
  pieces: List<Piece>,
  size: ChunkSize,
) {
  log = pieces.map(piece => piece.text).join("")
  expect (search(log, size) == "nan") == log.lower_ascii().words().has("nan")
}

test "a word is found when it's printed in color" {
  expect search("speed = \u{1b}[1;31mNaN\u{1b}[0m\n", each(1, 7, 100)) == "nan"
}

table Code   | text: Str {
  plain      | ""
  red        | "\u{1b}[1;31m"
  true_color | "\u{1b}[38:2:255:0:0m"
  tput_reset | "\u{1b}(B\u{1b}[m"
  erase_line | "\u{1b}[K"
  hide_caret | "\u{1b}[?25l"
}

type Phrase = Int where 0 <= it < 6

test "a terminal's codes around words don't change what's found" (
  phrases: List<(Code, Phrase, Code)>,
  size: ChunkSize,
) {
  words = ["NaN", "segmentation", "fault", "segmentation fault", "resonance", "\n"]
  plain = phrases.map(((_, at, _)) => words[at]).join(" ")
  colored = phrases.map(((before, at, after)) => "{before.text}{words[at]}{after.text}").join(" ")
  expect search(colored, size) == search(plain, size)
}

test "a code between two words parts them, and one that's cut short hides nothing" {
  log = each("STEP 5\u{1b}[2K\u{1b}[1GNaN", "NaN\u{1b}[0mS", "\u{1b}[1;\nnan", "nan\u{1b}")
  expect search(log, each(1, 100)) == "nan"
}

test "a word doesn't end at an accent" {
  expect search("malla de 50 nanómetros\n", each(1, 16, 100)) == ""
}

test "an accented word is found in any case" {
  var state = Search.new(["échec"])
  state.add("ÉCHEC du calcul\n")
  expect state.finish().has("échec")
}

test "the letters of any alphabet join a word, and match in either case" {
  (small, capital) = each(("z", "Z"), ("é", "É"), ("ø", "Ø"), ("ł", "Ł"), ("σ", "Σ"), ("д", "Д"))
  size = each(1, 100)
  for letter in [small, capital] {
    expect search("{letter}nan nan{letter}", size) == ""
    var state = Search.new(["{letter}x"])
    for chunk in "{each(small, capital)}X".bytes.chunks(size) { state.add(chunk) }
    expect state.finish().size == 1
  }
}

test "punctuation, scripts without spaces and invalid bytes don't join a word" {
  edge = each(copy "«".bytes, copy "→".bytes, copy "\u{a0}".bytes, copy "为".bytes, [u8(0xff)])
  expect search(concat([edge, "NaN", edge]), each(1, 100)) == "nan"
}

test "a word counts unless a whole denial and one space or hyphen come just before it" {
  denying = ["no", "NOT", "Non", "step 2: nO", "(not", "yes/no", "为no"]
  others = ["", "errno", "cannot", "is_no", "éno", "2no", "none", "nor", "no more", "no.", "o"]
  (code, size) = (each(Code.all).text, each(1, 100))
  for lead in denying[..] + others[..] {
    for gap in [" ", "-", "  ", " -", "- ", "--", "\t", "\n", "\r", ": ", "\u{1b}[0m"] {
      log = "{code}{lead}{code}{gap}{code}NaN{code}"
      expected = if denying.has(lead) and gap is " " | "-" { "" } else { "nan" }
      expect search(log, size) == expected
      expect search("no nan, {log}, not nan", size) == expected
      expect search("{log}, nan", size) == "nan" and search("nan, {log}", size) == "nan"
    }
  }
}
