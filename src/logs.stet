// Searches a log for words, a chunk at a time, since a solver's log can be larger than memory.

const line_ends = ascii_set("\n\r\0")

// A file with a NUL this early is a program or a data file, such as a.out, and not a log. Later
// ones don't count, since a machine that crashes can leave them in a real log.
const header_bytes = 16

pub type Search {
  words: List<Text>,
  found: Set<Text> = Set(),
  unfinished_line: List<u8> = [],
  header: List<u8> = [],
}

pub fn Search.new(take words: List<Text>) -> Search { Search { words } }

pub fn Search.add(edit self, chunk: [u8]) {
  @header.extend(chunk.first_items(header_bytes - @header.size))
  if @header.has(0) { return }

  if chunk.find_last_where(byte => line_ends.has(byte)) is some(end) {
    @unfinished_line.extend(chunk[..end])
    @search_lines()
    @unfinished_line.extend(chunk[end + 1..])
  } else {
    @unfinished_line.extend(chunk)
  }
}

// Returns the words that the log has.
pub fn Search.finish(edit self) -> Set<Text> {
  if @header.has(0) { return Set() }
  @search_lines()
  @found
}

fn Search.search_lines(edit self) {
  lines = without_terminal_codes(@unfinished_line).lower_ascii()
  for word in @words {
    if has_word(lines, word.lower_ascii()) { @found.add(word) }
  }

  @unfinished_line.clear()
}

const escape: u8 = 0x1b
const code_arguments = ascii_set_where(c => c is ' '..='?')
const code_marks = ascii_set_where(c => c is ' '..='/')

// A color's code ends in a letter, which would join the word after it. Two words that have only a
// code between them are kept apart.
fn without_terminal_codes(text: [u8]) -> List<u8> {
  var plain = List<u8>(), rest = text
  while rest.cut(escape) is (before, some(code)) {
    plain.extend(before)
    last = if code.starts_with("[") {
      code.skip(1, code_arguments)
    } else {
      code.skip(0, code_marks)
    }

    rest = if code.get(last) is some('0'..='~') { code[last + 1..] } else { code }
    if is_word_byte(plain.last()) and is_word_byte(rest.first()) { plain.push(' ') }
  }

  plain.extend(rest)
  plain
}

// Only a whole word counts, so that "nan" isn't found in "resonance".
fn has_word(text: [u8], word: [u8]) -> Bool {
  var from = 0
  while from < text.size and text[from..].find_bytes(word) is some(offset) {
    start = from + offset
    if not is_inside_word(text, start) and not is_inside_word(text, start + word.size) {
      return true
    }

    from = start + 1
  }

  false
}

fn is_inside_word(text: [u8], at: Int) -> Bool {
  is_word_byte(text.get(at - 1)) and is_word_byte(text.get(at))
}

fn is_word_byte(byte: u8?) -> Bool { byte is some('a'..='z' | 'A'..='Z' | '0'..='9' | '_') }
