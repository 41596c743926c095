part of pattern

spec data Readings { items: List<Reading> }

// Whether the name has given `readings` so far, and fits if what's left of it fits the parts left.
spec fn is_read_up_to(
  parts: [Part],
  name: [u8],
  readings: [Reading],
  left: [Part],
  rest: [u8],
) -> Bool {
  every later: Readings {
    if makes_name(left, later.items, rest) { makes_name(parts, readings + later.items, name) }
  }
}

proof fn rest_is_read(
  parts: [Part],
  name: [u8],
  readings: [Reading],
  left: [Part],
  rest: [u8],
  later: Readings,
) {
  require is_read_up_to(parts, name, readings, left, rest)
  claim if makes_name(left, later.items, rest) { makes_name(parts, readings + later.items, name) }
}

proof fn setting_is_read(
  parts: [Part],
  name: [u8],
  readings: [Reading],
  left: [Part],
  rest: [u8],
  next: Reading,
) {
  require is_read_up_to(parts, name, readings, left, rest)
  require left.first() is some(:setting(_)) and rest.starts_with(next.spelling)
  claim is_read_up_to(parts, name, readings + [next], left[1..], rest[next.spelling.size..])

  prove every later: Readings {
    if makes_name(left[1..], later.items, rest[next.spelling.size..]) {
      makes_name(parts, readings + [next] + later.items, name)
    }
  } by {
    prove ([next] + later.items)[1..] == later.items
    rest_is_read(parts, name, readings, left, rest, Readings { items: [next] + later.items })
  }
}
