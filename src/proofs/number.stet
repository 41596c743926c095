part of number

spec fn Number.unsigned_value(self) -> Value {
  Value { units: value_of_digits(@digits, 10), exponent: @scale - @digits.size }
}

proof fn nearer_zero_is_smaller(a: Number, b: Number) {
  require a.digits.size > 0 and b.digits.size > 0
  claim if a.is_nearer_zero(b) { a.unsigned_value().is_below(b.unsigned_value()) }

  common = min(a.value().exponent, b.value().exponent)
  if a.scale < b.scale {
    exact.first_digit_weighs_most(a.digits, a.scale - common)
    exact.first_digit_weighs_most(b.digits, b.scale - common)
    power_grows_with_exponent(10, a.scale - common, b.scale - common - 1)
  } else if a.is_nearer_zero(b) {
    exact.fractions_sort_as_text(a.digits, b.digits, a.scale - common)
  }
}

// Numbers are equal, and in order, just when their values are.
pub proof fn compares_by_value(a: Number, b: Number) {
  claim (a == b) == a.value().equals(b.value())
  claim a.is_below(b) == a.value().is_below(b.value())

  if a.digits.size > 0 and b.digits.size > 0 {
    nearer_zero_is_smaller(a, b)
    nearer_zero_is_smaller(b, a)
  }
}

// Splits a text where `Number.read` does.
spec fn parts_of(text: [u8]) -> Spelling {
  start = if text.get(0) is some('+' | '-') { 1 } else { 0 }
  point = text.skip(start, decimal_digits)
  fraction = if text.get(point) is some('.' | 'p' | 'P') { point + 1 } else { point }
  end = text.skip(fraction, decimal_digits)
  sign = min(end + 1, text.size)
  exponent = if text.get(sign) is some('+' | '-') { sign + 1 } else { sign }
  Spelling {
    sign: text[..start],
    whole: text[start..point],
    point: text[point..fraction],
    fraction: text[fraction..end],
    e: text[end..sign],
    exponent_sign: text[sign..exponent],
    exponent: text[exponent..],
  }
}

// There's only one way to split a number into its parts.
proof fn parts_are_found(spelling: Spelling, text: [u8]) {
  require spelling.spells(text)
  claim parts_of(text) == spelling

  start = spelling.sign.size
  point = start + spelling.whole.size
  fraction = point + spelling.point.size
  end = fraction + spelling.fraction.size
  sign = end + spelling.e.size
  exponent = sign + spelling.exponent_sign.size
  prove text[exponent..] == spelling.exponent
  prove text.skip(start, decimal_digits) == point
}

proof fn ends_with_a_spelling(text: Str) {
  claim (end_of_number(text, 0) == text.size) == is_readable(parts_of(text), text)
}

// The parts of what `Number.text` writes.
spec fn Number.usual_spelling(self) -> Spelling {
  digits = @digits.bytes
  zero = Spelling {
    sign: if @is_negative { ['-'] } else { [] },
    whole: ['0'],
    point: [],
    fraction: [],
    e: [],
    exponent_sign: [],
    exponent: [],
  }

  if digits.size == 0 {
    zero
  } else if @scale < -3 or @scale > 15 {
    Spelling {
      ..zero,
      whole: digits[..1],
      point: if digits.size > 1 { ['.'] } else { [] },
      fraction: digits[1..],
      e: ['e'],
      exponent_sign: if @scale < 1 { ['-'] } else { [] },
      exponent: decimal(max(@scale - 1, 1 - @scale)),
    }
  } else if @scale <= 0 {
    Spelling { ..zero, point: ['.'], fraction: repeated_byte('0', -@scale) + digits }
  } else if @scale >= digits.size {
    Spelling { ..zero, whole: digits + repeated_byte('0', @scale - digits.size) }
  } else {
    Spelling { ..zero, whole: digits[..@scale], point: ['.'], fraction: digits[@scale..] }
  }
}

proof fn usual_spelling_is_right(number: Number) {
  claim number.usual_spelling().is_valid()
  claim number.usual_spelling().value().equals(number.value())

  spelling = number.usual_spelling()
  digits = spelling.whole + spelling.fraction
  start = if -3 <= number.scale <= 0 { 1 - number.scale } else { 0 }
  prove digits[start..start + number.digits.size] == number.digits.bytes
  exact.zeros_around(digits, start, start + number.digits.size)
  decimal_back(max(number.scale - 1, 1 - number.scale))
}
