// Searches a log for words, a chunk at a time, since a solver's log can be larger than memory.
import unicode

const line_ends = ascii_set("\n\r\0")

// A file with a NUL this early is a program or a data file, such as a.out, and not a log. Later
// ones don't count, since a machine that crashes can leave them in a real log.
const header_bytes = 16

pub type Search {
  words: List<Text>,
  found: Set<Text> = Set(),
  unfinished_line: List<u8> = [],
  header: List<u8> = [],
}

pub fn Search.new(take words: List<Text>) -> Search { Search { words } }

pub fn Search.add(edit self, chunk: [u8]) {
  @header.extend(chunk.first_items(header_bytes - @header.size))
  if @header.has(0) { return }

  if chunk.find_last_where(byte => line_ends.has(byte)) is some(end) {
    @unfinished_line.extend(chunk[..end])
    @search_lines()
    @unfinished_line.extend(chunk[end + 1..])
  } else {
    @unfinished_line.extend(chunk)
  }
}

// Returns the words that the log has, other than in a denial.
pub fn Search.finish(edit self) -> Set<Text> {
  if @header.has(0) { return Set() }
  @search_lines()
  @found
}

fn Search.search_lines(edit self) {
  lines = without_terminal_codes(folded(@unfinished_line.utf8_lossy()))
  for word in @words {
    if lines.says(folded(word)) { @found.add(word) }
  }

  @unfinished_line.clear()
}

fn folded(text: Str) -> Text {
  if text.is_ascii() { text.lower_ascii() } else { unicode.fold_simple(text) }
}

const escape = '\u{1b}'
const code_arguments = ascii_set_where(c => c is ' '..='?')
const code_marks = ascii_set_where(c => c is ' '..='/')

// `seams` has the place of each space that only stands for a code.
data PlainText { text: Text, seams: Set<Int> }

// A color's code ends in a letter, which would join the word after it. Two words that have only a
// code between them are kept apart.
fn without_terminal_codes(text: Str) -> PlainText {
  var plain = "", seams = Set<Int>(), rest = text
  while rest.cut(escape) is (before, some(code)) {
    plain.add(before)
    last = if code.starts_with("[") {
      code.skip(1, code_arguments)
    } else {
      code.skip(0, code_marks)
    }

    rest = if code.get(last) is some('0'..='~') { code[last + 1..] } else { code }
    if are_one_word(plain, rest) {
      seams.add(plain.size)
      plain.push(' ')
    }
  }

  PlainText { text: plain + rest, seams }
}

// Only a whole word counts, so that "nan" isn't found in "resonance".
fn PlainText.says(self, word: Str) -> Bool {
  (_, first_size) = word.bytes.decode_char(0) else return false
  var from = 0
  while @text[from..].find_bytes(word) is some(offset) {
    start = from + offset
    (before, after) = (@text[..start], @text[start + word.size..])
    is_whole = not are_one_word(before, word) and not are_one_word(word, after)
    if is_whole and not @has_denial_before(start) { return true }
    from = start + first_size
  }

  false
}

fn PlainText.has_denial_before(self, start: Size) -> Bool {
  gap = start - 1
  if @text.get(gap) is not some(' ' | '-') or @seams.has(gap) { return false }
  ["no", "not", "non"].any(denial => {
    @text[..gap].strip_suffix(denial) is some(before) and not are_one_word(before, denial)
  })
}

fn are_one_word(left: Str, right: Str) -> Bool {
  left.last_bytes(4).char_list().last() is some(before)
    and right.bytes.decode_char(0) is some((after, _))
    and is_word_char(before)
    and is_word_char(after)
}

// Letters that have no case don't count, since Chinese and Japanese put no spaces around a word.
fn is_word_char(char: Char) -> Bool {
  char is '0'..='9' | '_' or unicode.is_lower(char) or unicode.is_upper(char)
}
