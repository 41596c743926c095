fn skipped(values: Str) -> Text? {
  numbers = values.words().filter_map(word => Number.read(word))
  skipped_values(numbers)?.map(value => value.text()).join(" ")
}

test "a gap in even steps is found" {
  expect skipped("10 20 40 50") == "30"
  expect skipped("-0.1 0.1 0.2 0.3") == "0"
  expect skipped("1e-6 1.5e-6 2e-6 3.5e-6 4e-6 4.5e-6") == "2.5e-6 3e-6"
}

test "complete, uneven and extreme series have none" {
  values = each("5", "1 2 3", "1 2 4", "1 2 4 8", "10 20 30 45", "1e-999 1 2 4", "-9e17 0 1 9e17")
  expect skipped(values) is none
}
