fn number(text: Str) -> Number { Number.read(text) else panic("{text} isn't a number") }

test "these are all twenty" {
  spelling = each("20", "20.0", "020", "+20", "20.", "20p00", "2e1", "2.E+01", ".2e2", "200e-1")
  expect number(spelling) == number("20")
  expect number(spelling).text() == "20"
}

test "zero has no sign" {
  expect number(each("-0", "0.00", "-.0e5", "000")) == number("0")
}

test "these aren't numbers" {
  expect Number.read(each("", "-", ".", "p5", "5p", "1e", "1e1234", "1.2.3", "--1", " 1", "é"))
    is none
}

test "values that a float would confuse stay apart" {
  expect number("0.3").is_below(number("0.30000000000000000001"))
  expect number("9007199254740992").is_below(number("9007199254740993"))
  expect number("0").is_below(number("1e-999"))
}

test "the usual spelling" {
  expect ["-03.50", ".00025", "0.0000035", "1200", "1e20"].map(text => number(text).text())
    == ["-3.5", "0.00025", "3.5e-6", "1200", "1e20"]
}

test "a number ends where the rest of a name begins" {
  expect end_of_number("V20.old", 1) == 3
  expect end_of_number("V20._pw3", 1) == 4
  expect end_of_number("V20pw3", 1) == 3
  expect end_of_number("V20p3", 1) == 5
  expect end_of_number("V20p3", 1, p_is_point: false) == 3
}

type Few = Int where 0 <= it <= 3
type Shift = Int where -5 <= it <= 5
data Style { leading_zeros: Few, trailing_zeros: Few, exponent: Shift, plus: Bool, p: Bool }

// Spells a number of thousandths.
fn spell(thousandths: i16, style: Style) -> Text {
  // The point goes 8 places from the end, which leaves room for any exponent.
  scaled = Int(thousandths).abs() * Int(10).pow(5 - style.exponent)
  sign = if thousandths < 0 { "-" } else if style.plus { "+" } else { "" }
  var fraction = (scaled % 100_000_000).zero_pad(8)
  while fraction.ends_with("0") { _ = fraction.pop() }
  fraction.add("0".repeat(style.trailing_zeros))
  point = if fraction.is_empty() { "" } else if style.p { "p" } else { "." }
  exponent = if style.exponent == 0 { "" } else { "e{style.exponent}" }
  "{sign}{"0".repeat(style.leading_zeros)}{scaled / 100_000_000}{point}{fraction}{exponent}"
}

test "numbers compare by value, however they're spelled" (a: i16, b: i16, one: Style, two: Style) {
  expect number(spell(a, one)) == number(spell(a, two))
  expect (number(spell(a, one)) == number(spell(b, two))) == (a == b)
  expect number(spell(a, one)).is_below(number(spell(b, two))) == (a < b)
  expect number(number(spell(a, one)).text()) == number(spell(a, one))
}

test "any text is read or refused" (text: Text) { _ = Number.read(text)?.text() }
