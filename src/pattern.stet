// The form of the runs' names, such as V{voltage}_pw{pulse}_d{nozzle}.
import ./number { Number }
import ./retries

pub type Part = literal(Text) | setting(name: Text) | anything
pub data Pattern { parts: List<Part>, is_inferred: Bool = false }

// A setting's value, and how one name spells it.
pub data Reading { value: Number, spelling: Text }

pub table Problem | message: Str {
  bad_braces      | "each setting needs a name between braces, as in V\{voltage}"
  no_settings     | "it has no setting, such as \{voltage}"
  repeated_name   | "two settings have the same name"
  nothing_between | "two settings have nothing between them"
}

const special = ascii_set("\{}*")

// Reads a pattern in which {name} stands for a setting's value, and * for any text.
pub fn Pattern.parse(text: Str) -> Pattern {
  var pattern = Pattern { parts: [] }, rest = text
  while not rest.is_empty() {
    if rest.strip_prefix("*") is some(after) {
      pattern.parts.push(:anything)
      rest = after
    } else if rest.strip_prefix("\{") is some(inside) {
      (name, some(after)) = inside.cut('}') else fail Problem.bad_braces
      if name.is_empty() or name.find_in(special) is not none { fail Problem.bad_braces }
      if pattern.setting_names().has(name) { fail Problem.repeated_name }
      if pattern.parts.last() is some(:setting(_)) { fail Problem.nothing_between }
      pattern.parts.push(:setting(name))
      rest = after
    } else {
      end = rest.find_in(special) else rest.size
      if end == 0 { fail Problem.bad_braces }
      pattern.parts.push(:literal(rest[..end]))
      rest = rest[end..]
    }
  }

  if pattern.setting_names().is_empty() { fail Problem.no_settings }
  pattern
}

pub fn Pattern.setting_names(self) -> List<Text> {
  claim result.size == @parts.count(part => part is :setting(_))

  var names = List<Text>()
  for part in @parts {
    if part is :setting(name) { names.push(name) }
  }

  names
}

pub fn Pattern.text(self) -> Text {
  @fill(@setting_names().map(name => "\{{name}}"), anything: "*")
}

// Returns the name that has these spellings, one for each setting.
pub fn Pattern.fill(self, spellings: [Text], anything: Str = "") -> Text {
  var name = "", used = 0
  for part in @parts {
    match part {
      :literal(text) => name.add(text)
      :anything => name.add(anything)
      :setting(_) => {
        name.add(spellings[used])
        used += 1
      }
    }
  }

  name
}

// Whether the name is these parts in order, with the readings' spellings for the settings.
pub spec fn makes_name(parts: [Part], readings: [Reading], name: [u8]) -> Bool {
  decreases parts.size
  claim if result { readings.size == parts.count(part => part is :setting(_)) }

  first = parts.first() else return name.size == 0 and readings.size == 0
  match first {
    :literal(text) => name.starts_with(text) and makes_name(parts[1..], readings, name[text.size..])
    :setting(_) => readings.first() is some(reading)
      and name.starts_with(reading.spelling)
      and makes_name(parts[1..], readings[1..], name[reading.spelling.size..])
    :anything => any skipped in 0..=name.size { makes_name(parts[1..], readings, name[skipped..]) }
  }
}

// Returns the value of each setting, or none if the name doesn't fit.
pub fn Pattern.read(self, name: Str) -> List<Reading>? {
  claim if result is some(found) {
    makes_name(@parts, found, name)
      and every each in found { Number.read(each.spelling) == each.value }
  }

  var progress = Progress {}
  read_parts(@parts, name, edit progress)
}

// Returns the part of a folder's name that has to fit. The user's own pattern may take in the retry
// suffixes, as V{V}_retry{n} does.
pub fn Pattern.run_name(self, folder: Str) -> Str {
  bare = retries.without_suffixes(folder)
  if bare == folder or @is_inferred or @read(folder) is none { bare } else { folder }
}

// Returns the values of the run that a folder is a try of, or none if its name doesn't fit.
pub fn Pattern.read_folder(self, folder: Str) -> List<Reading>? { @read(@run_name(folder)) }

// Returns each setting's value, along with any longer number that it was cut from to make the name
// fit, as d{d}.* cuts 1 from 1.5. Another setting's value is never part of such a number.
pub fn Pattern.read_uncut(self, name: Str) -> List<List<Number>>? {
  claim if result is some(found) { found.size == @parts.count(part => part is :setting(_)) }

  var progress = Progress {}
  readings = try read_parts(@parts, name, edit progress)
  ends = progress.bytes_after.map(after => name.size - after)
  starts = List.filled_by(readings.size, at => ends[at] - readings[at].spelling.size)
  List.filled_by(readings.size, at => {
    before = name[(if at == 0 { 0 } else { ends[at - 1] })..starts[at]]
    after = name[ends[at]..(if at == readings.size - 1 { name.size } else { starts[at + 1] })]
    [readings[at].value] + numbers_around(before, readings[at].spelling, after, is_first: at == 0)
  })
}

const number_chars = ascii_set("0123456789+-.pPeE")

// Returns the numbers that a spelling makes by taking in more digits from beside it. A dash or a
// dot alone is a separator, unless it starts the name.
fn numbers_around(before: Str, spelling: Str, after: Str, is_first: Bool) -> List<Number> {
  left = before[before.trim_end_chars(number_chars).size..]
  right = after[..after.skip(0, number_chars)]
  var numbers = List<Number>()
  for start in cuts_in(left) {
    for end in cuts_in(right) {
      (head, tail) = (left[start..], right[..end])
      starts_name = is_first and head == before and not head.is_empty()
      if starts_name or has_digit(head) or has_digit(tail) {
        numbers.push(Number.read("{head}{spelling}{tail}") else continue)
      }
    }
  }

  numbers
}

fn has_digit(text: Str) -> Bool { text.bytes.any(byte => byte.is_digit()) }

// Returns the values from each part of a name that fits, such as the 20V_3us in .20V_3us.tmp. What
// was added may look like more of a number, so V20_d1.8Xk gives both 1.8 and 1.
pub fn Pattern.read_within(self, name: Str) -> List<Reading> {
  start_of_name = Pattern { parts: @parts + [Part.anything] }
  cuts = cuts_in(name)
  var readings = List<Reading>()
  for at, start in cuts {
    if start_of_name.read(name[start..]) is none { continue }
    for end in cuts[at + 1..] {
      if @read(name[start..end]) is some(found) { readings.extend(found) }
    }
  }

  readings
}

// Returns each place in a name that isn't inside a character or between two digits.
fn cuts_in(name: Str) -> List<Size> {
  var cuts: List<Size> = [0], at = 0
  for char in name.chars {
    at += char.utf8_size()
    if not number.is_between_digits(name, at) { cuts.push(at) }
  }

  cuts
}

type Progress {
  // How many parts and bytes were left at each try. Without this, many stars or dots take
  // exponential time.
  tried: Set<(Size, Size)> = Set(),
  // Once the name has fitted, how many bytes follow each value.
  bytes_after: List<Size> = [],
}

fn read_parts(parts: [Part], name: Str, edit progress: Progress) -> List<Reading>? {
  claim if result is some(found) {
    makes_name(parts, found, name)
      and every each in found { Number.read(each.spelling) == each.value }
  }

  first = parts.first() else return if name.is_empty() { [] } else { none }
  match first {
    :literal(text) => read_parts(parts[1..], try name.strip_prefix(text), edit progress)
    :setting(_) => read_after_value(parts[1..], name, edit progress)
    :anything => read_after_skipping(parts[1..], name, edit progress)
  }
}

// Takes the longest value that lets the rest fit, such as the 1 in 1.4711 if a dot has to follow.
fn read_after_value(parts: [Part], name: Str, edit progress: Progress) -> List<Reading>? {
  claim if result is some(found) {
    found.first() is some(reading)
      and name.starts_with(reading.spelling)
      and makes_name(parts, found[1..], name.bytes[reading.spelling.size..])
      and every each in found { Number.read(each.spelling) == each.value }
  }

  for end in number.possible_ends(name, p_is_point: not starts_with_p(parts)) {
    value = Number.read(name[..end]) else continue
    if not progress.tried.add((parts.size, name.size - end)) { continue }
    later = read_parts(parts, name[end..], edit progress) else continue
    progress.bytes_after.insert(0, name.size - end)
    return [Reading { value, spelling: name[..end] }] + later
  }

  none
}

// Skips as little of the name as it can.
fn read_after_skipping(parts: [Part], name: Str, edit progress: Progress) -> List<Reading>? {
  claim if result is some(found) {
    (any skipped in 0..=name.size { makes_name(parts, found, name.bytes[skipped..]) })
      and every each in found { Number.read(each.spelling) == each.value }
  }

  var rest = name
  while not progress.tried.has((parts.size, rest.size)) {
    progress.tried.add((parts.size, rest.size))
    if read_parts(parts, rest, edit progress) is some(readings) { return readings }
    (_, char_size) = try rest.bytes.decode_char(0)
    rest = rest[char_size..]
  }

  none
}

// In v{voltage}p{pulse}, the p after the voltage starts the pulse, and isn't a decimal point.
fn starts_with_p(parts: [Part]) -> Bool { parts is [:literal("p" | "P"), :setting(_), ..] }
