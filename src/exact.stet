// What a decimal number means, for claims. Nothing here runs, or depends on the code that it
// checks.

pub spec fn ten_to(n: Int) -> Int { Int(10).power(n) }

pub spec fn are_digits(text: [u8]) -> Bool {
  every byte in text { '0' <= byte <= '9' }
}

// `units` times ten to the power `exponent`. Neither has a limit.
pub spec data Value { units: Int, exponent: Int }

// Counts the value in a smaller unit.
pub spec fn Value.in_units(self, exponent: Int) -> Int { @units * ten_to(@exponent - exponent) }

pub spec fn Value.equals(self, other: Value) -> Bool {
  common = min(@exponent, other.exponent)
  @in_units(common) == other.in_units(common)
}

pub spec fn Value.is_below(self, other: Value) -> Bool {
  common = min(@exponent, other.exponent)
  @in_units(common) < other.in_units(common)
}

// The parts of a written number, such as -020p50E+3. One that's left out is empty.
pub spec data Spelling {
  sign: List<u8>,
  whole: List<u8>,
  point: List<u8>,
  fraction: List<u8>,
  e: List<u8>,
  exponent_sign: List<u8>,
  exponent: List<u8>,
}

pub spec fn is_sign(text: [u8]) -> Bool { text is [] | ['+' | '-'] }

pub spec fn Spelling.is_valid(self) -> Bool {
  has_mantissa = match @point {
    [] => @whole.size > 0 and @fraction.size == 0
    ['.'] => @whole.size > 0 or @fraction.size > 0
    ['p' | 'P'] => @whole.size > 0 and @fraction.size > 0
    else => false
  }

  ends_well = match @e {
    [] => @exponent_sign.size == 0 and @exponent.size == 0
    ['e' | 'E'] => is_sign(@exponent_sign) and @exponent.size > 0 and are_digits(@exponent)
    else => false
  }

  is_sign(@sign) and are_digits(@whole) and are_digits(@fraction) and has_mantissa and ends_well
}

pub spec fn Spelling.spells(self, text: [u8]) -> Bool {
  @is_valid() and text == @sign + @whole + @point + @fraction + @e + @exponent_sign + @exponent
}

pub spec fn signed(sign: [u8], digits: [u8]) -> Int {
  if sign is ['-'] { -value_of_digits(digits, 10) } else { value_of_digits(digits, 10) }
}

pub spec fn Spelling.value(self) -> Value {
  Value {
    units: signed(@sign, @whole + @fraction),
    exponent: signed(@exponent_sign, @exponent) - @fraction.size,
  }
}

// Two values can be compared in any unit that's small enough.
pub proof fn compare_in_units(a: Value, b: Value, exponent: Int) {
  require exponent <= a.exponent and exponent <= b.exponent
  claim a.equals(b) == (a.in_units(exponent) == b.in_units(exponent))
  claim a.is_below(b) == (a.in_units(exponent) < b.in_units(exponent))

  common = min(a.exponent, b.exponent)
  power_of_sum(10, a.exponent - common, common - exponent)
  power_of_sum(10, b.exponent - common, common - exponent)
  prove a.in_units(exponent) == a.in_units(common) * ten_to(common - exponent)
}

pub proof fn joined_digits(front: [u8], back: [u8]) {
  claim value_of_digits(front + back, 10)
    == value_of_digits(front, 10) * ten_to(back.size) + value_of_digits(back, 10)

  if back.size > 0 { joined_digits(front, back[..back.size - 1]) }
}

pub proof fn zeros_are_nothing(digits: [u8]) {
  require every digit in digits { digit == '0' }
  claim value_of_digits(digits, 10) == 0
}

pub proof fn zeros_around(digits: [u8], start: Int, end: Int) {
  require 0 <= start <= end <= digits.size
  require every at, digit in digits { start <= at < end or digit == '0' }
  claim value_of_digits(digits, 10)
    == value_of_digits(digits[start..end], 10) * ten_to(digits.size - end)

  zeros_are_nothing(digits[end..])
  joined_digits(digits[..start], digits[start..end])
  joined_digits(digits[..end], digits[end..])
}

// The value of some digits, once zeros have been added at the end to fill the width.
pub spec fn padded(digits: [u8], width: Int) -> Int {
  value_of_digits(digits, 10) * ten_to(width - digits.size)
}

pub proof fn first_digit_weighs_most(digits: [u8], width: Int) {
  require are_digits(digits) and digits.size <= width
  decreases digits.size
  claim if digits.size > 0 {
    padded(digits, width)
      == digit_of(digits[0]) * ten_to(width - 1) + padded(digits[1..], width - 1)
  }

  claim 0 <= padded(digits, width) < ten_to(width)

  if digits.size > 0 {
    first_digit_weighs_most(digits[1..], width - 1)
    joined_digits(digits[..1], digits[1..])
    prove digits[..1] + digits[1..] == digits
    prove value_of_digits(digits[..1], 10) == digit_of(digits[0])
    power_of_sum(10, digits.size - 1, width - digits.size)
  }
}

// The digits after a point sort by value as they do by text, if they don't end with 0.
pub proof fn fractions_sort_as_text(a: [u8], b: [u8], width: Int) {
  require are_digits(a) and are_digits(b) and a.size <= width and b.size <= width
  require a.less(b) and b.last() != '0'
  decreases a.size
  claim padded(a, width) < padded(b, width)

  first_digit_weighs_most(a, width)
  first_digit_weighs_most(b, width)
  if a.first() == b[0] {
    fractions_sort_as_text(a[1..], b[1..], width - 1)
  } else if a.size > 0 {
    // The rest of `a` is worth less than one step in its first digit.
    first_digit_weighs_most(a[1..], width - 1)
    prove (digit_of(a[0]) + 1) * ten_to(width - 1) <= digit_of(b[0]) * ten_to(width - 1)
  }
}
