// Exact decimal numbers, as people spell them in the names of folders.
part proofs/number

import ./exact { Spelling, Value }

const decimal_digits = ascii_set("0123456789")

// A longer run of digits after an "e" is more likely part of a hash than an exponent.
const max_exponent_digits = 3

// The value is 0.DIGITS times ten to the power `scale`. The digits neither start nor end with 0,
// and zero has none, no sign and a scale of 0. So each value has one form, which `==` can compare.
pub type Number { is_negative: Bool, digits: Text, scale: Int }
  claim exact.are_digits(@digits)
  claim if @digits.is_empty() {
    not @is_negative and @scale == 0
  } else {
    @digits[0] != '0' and @digits[@digits.size - 1] != '0'
  }

pub spec fn Number.value(self) -> Value { value_of(@is_negative, @digits, @scale) }

spec fn value_of(is_negative: Bool, digits: [u8], scale: Int) -> Value {
  units = value_of_digits(digits, 10)
  Value { units: if is_negative { -units } else { units }, exponent: scale - digits.size }
}

pub spec fn is_readable(spelling: Spelling, text: [u8]) -> Bool {
  spelling.spells(text) and spelling.exponent.size <= 3
}

// Different spellings of one value are one Number, and different values never are.
pub proof fn one_number_for_each_value(a: Str, b: Str, first: Spelling, second: Spelling) {
  require is_readable(first, a) and is_readable(second, b)
  claim (Number.read(a) == Number.read(b)) == first.value().equals(second.value())

  if Number.read(a) is some(one) and Number.read(b) is some(two) {
    compares_by_value(one, two)
    common = min(
      min(one.value().exponent, two.value().exponent),
      min(first.value().exponent, second.value().exponent),
    )
    exact.compare_in_units(one.value(), first.value(), common)
    exact.compare_in_units(two.value(), second.value(), common)
    exact.compare_in_units(one.value(), two.value(), common)
    exact.compare_in_units(first.value(), second.value(), common)
  }
}

// Reads a whole text such as 20, 020.50, +20, -.5, 2e1, or 20p5 for 20.5.
pub fn Number.read(text: Str) -> Number? {
  claim every spelling: Spelling {
    if is_readable(spelling, text) {
      result is some(number) and number.value().equals(spelling.value())
    }
  } by {
    parts_are_found(spelling, text)
  }

  claim if result is not none {
    any spelling: Spelling { is_readable(spelling, text) }
  }

  proof ends_with_a_spelling(text)
  if end_of_number(text, 0) != text.size { return none }
  start = if text[0] is '+' | '-' { 1 } else { 0 }
  point = text.skip(start, decimal_digits)
  fraction = if text.get(point) is some('.' | 'p' | 'P') { point + 1 } else { point }
  end = text.skip(fraction, decimal_digits)
  exponent = if end == text.size { "0" } else { text[end + 1..] }
  power = exponent.to_int() else panic("an exponent has at most three digits")
  Number.of(text[0] == '-', text[start..point] + text[fraction..end], point - start + power)
}

// Makes a Number from digits that may start or end with zeros.
fn Number.of(is_negative: Bool, digits: Str, scale: Int) -> Number {
  proved require exact.are_digits(digits)
  claim result.value().equals(value_of(is_negative, digits, scale))

  start = digits.skip(0, "0")
  significant = digits[start..].trim_end_chars("0")
  proof exact.zeros_around(digits, start, start + significant.size)
  if significant.is_empty() { return Number { is_negative: false, digits: "", scale: 0 } }
  Number { is_negative, digits: significant, scale: scale - start }
}

// Returns where the longest number that starts at `start` ends, or none if none starts there.
pub fn end_of_number(text: Str, start: Size, p_is_point: Bool = true) -> Size? {
  first_digit = if text.get(start) is some('+' | '-') { start + 1 } else { start }
  var end = text.skip(first_digit, decimal_digits)
  has_whole_part = end > first_digit
  is_point = text.get(end) is some('.')
    or (p_is_point and has_whole_part and text.get(end) is some('p' | 'P'))
  if is_point and is_digit_at(text, end + 1) {
    end = text.skip(end + 1, decimal_digits)
  } else if not has_whole_part {
    return none
  } else if text.get(end) is some('.') and is_bare_point(text, end) {
    end += 1
  }

  end_of_exponent(text, end) else end
}

// Returns where a number at the start of the text may end, likeliest first. None is before a digit.
pub fn possible_ends(text: Str, p_is_point: Bool) -> List<Size> {
  longest = end_of_number(text, 0, p_is_point) else return []
  var ends = List<Size>()
  for end in reverse 1..=longest { ends.push(end) }
  if text.get(longest) is some('.') { ends.push(longest + 1) }
  ends.filter(end => not is_digit_at(text, end))
}

// Fortran writes twenty as "20." or "20.e0", but the dot in "20.old" isn't part of the number.
fn is_bare_point(text: Str, at: Size) -> Bool {
  next = text.get(at + 1) else return true
  not next.is_letter() or end_of_exponent(text, at + 1) is not none
}

fn end_of_exponent(text: Str, start: Size) -> Size? {
  if text.get(start) is not some('e' | 'E') { return none }
  first_digit = if text.get(start + 1) is some('+' | '-') { start + 2 } else { start + 1 }
  end = text.skip(first_digit, decimal_digits)
  if 1 <= end - first_digit <= max_exponent_digits { end } else { none }
}

pub fn is_between_digits(text: Str, at: Size) -> Bool {
  is_digit_at(text, at - 1) and is_digit_at(text, at)
}

fn is_digit_at(text: Str, at: Int) -> Bool { text.get(at) is some('0'..='9') }

pub fn Number.is_below(self, other: Number) -> Bool {
  if @sign() != other.sign() { return @sign() < other.sign() }
  if @is_negative { other.is_nearer_zero(self) } else { @is_nearer_zero(other) }
}

fn Number.is_nearer_zero(self, other: Number) -> Bool {
  if @scale != other.scale { @scale < other.scale } else { @digits < other.digits }
}

fn Number.sign(self) -> Int {
  if @digits.is_empty() { 0 } else if @is_negative { -1 } else { 1 }
}

// Returns the usual spelling, which has an exponent only if the number is very large or small.
pub fn Number.text(self) -> Text {
  claim any spelling: Spelling {
    spelling.spells(result) and spelling.value().equals(@value())
  } by {
    usual_spelling_is_right(self)
    prove @usual_spelling().spells(result)
  }

  if @digits.is_empty() { return "0" }
  sign = if @is_negative { "-" } else { "" }
  if @scale < -3 or @scale > 15 {
    point = if @digits.size > 1 { "." } else { "" }
    "{sign}{@digits[..1]}{point}{@digits[1..]}e{@scale - 1}"
  } else if @scale <= 0 {
    "{sign}0.{"0".repeat(-@scale)}{@digits}"
  } else if @scale >= @digits.size {
    "{sign}{@digits.pad_end(@scale, '0')}"
  } else {
    "{sign}{@digits[..@scale]}.{@digits[@scale..]}"
  }
}

pub fn Number.magnitude(self) -> Number {
  claim result.value() == Value { ..@value(), units: max(@value().units, -@value().units) }

  Number { ..self, is_negative: false }
}

// Returns how many decimal places the number needs. That's negative for 200, which needs no tens.
pub fn Number.places(self) -> Int { @digits.size - @scale }

// Returns the number as a count of units in this decimal place, or none if it has over 18 digits.
pub fn Number.in_units(self, places: Int) -> Int? {
  require places >= @places()

  if @digits.is_empty() { return 0 }
  if @scale + places > 18 { return none }
  count = try @digits.pad_end(@scale + places, '0').to_int()
  if @is_negative { -count } else { count }
}
