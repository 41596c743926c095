// Describes a region in words, such as "high V (30 and up) with the lowest d (20), at every pw".
import ./grid { Axis }
import ./regions { Span }

pub fn describe(axes: [Axis], region: [Span]) -> Text {
  var conditions = List<Text>(), free = List<Text>()
  for at, axis in axes {
    if condition(axis, region[at]) is some(text) {
      conditions.push(text)
    } else if axis.values.size > 1 {
      free.push(axis.name)
    }
  }

  if conditions.is_empty() { return "the whole sweep" }
  var text = conditions[0]
  if conditions.size > 1 { text.add(" with {joined(conditions[1..])}") }
  if not free.is_empty() { text.add(", at every {joined(free)}") }
  text
}

// Returns none if the span has all of the axis's values.
fn condition(axis: Axis, span: Span) -> Text? {
  (name, from, to) = (axis.name, axis.values[span.first].value, axis.values[span.last].value)
  has_lowest = span.first == 0
  has_highest = span.last == axis.values.size - 1
  if has_lowest and has_highest { return none }

  if span.first == span.last {
    if has_lowest { return "the lowest {name} ({from.text()})" }
    if has_highest { return "the highest {name} ({from.text()})" }
    return "{name} = {from.text()}"
  }

  if has_lowest { return "low {name} (up to {to.text()})" }
  if has_highest { return "high {name} ({from.text()} and up)" }
  "{name} from {from.text()} to {to.text()}"
}

fn joined(items: [Text]) -> Text {
  last = items.size - 1
  if last == 0 { items[0] } else { "{items[..last].join(", ")} and {items[last]}" }
}
