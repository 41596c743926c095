// Points out where an inference may be wrong, and the option that would correct it.
import ./number { Number }
import ./survey { Survey }

const rare_outputs_shown = 5

pub fn about(survey: Survey) -> List<Text> {
  var doubts = List<Text>()
  for axis in survey.grid.axes {
    skipped = skipped_values(axis.values.map(reading => reading.value)) else continue
    values = skipped.map(value => value.text()).join(",")
    doubts.push(
      "{axis.name} goes in even steps but for a gap. To fill it: --also {axis.name}={values}"
    )
  }

  if 2 * survey.states.count(state => state is :missing) > survey.grid.cell_count {
    advice = "put * for it in --pattern '{survey.grid.pattern.text()}'"
    doubts.push("Most runs are missing. If a number is a date or a serial number, {advice}")
  }

  rare = survey.expectation.rare
  if not rare.is_empty() {
    more = if rare.size > rare_outputs_shown { ", …" } else { "" }
    names = "{rare.first_items(rare_outputs_shown).join(", ")}{more}"
    doubts.push("Under half of the runs have {names}. To say what they all need, use --expect")
  }

  unjudged = unjudged_count(survey)
  if unjudged > 0 {
    doubts.push("Folders named like runs, but not judged: {unjudged}")
  }

  doubts
}

// Whether there's a doubt that could hide a failure, though every run is done.
pub fn need_a_look(survey: Survey) -> Bool {
  not survey.expectation.rare.is_empty() or unjudged_count(survey) > 0
}

fn unjudged_count(survey: Survey) -> Int {
  survey.folders.count(
    folder => folder.is_stopped_stray() and folder.is_named_like_run(survey.grid)
  )
}

// A value that no run reached leaves no folder, but may show as a gap, as 30 does in 10, 20,
// 40, 50. Returns none unless there are at least two even steps for each value that was skipped.
fn skipped_values(values: [Number]) -> List<Number>? {
  places = try values.map(value => value.places()).max()
  var units = List<Int>()
  for value in values { units.push(try value.in_units(places)) }

  steps = List.filled_by(units.size - 1, at => units[at + 1] - units[at])
  step = try steps.min()
  if steps.any(each => each % step != 0) { return none }
  skipped_count = steps.sum(each => each / step - 1)
  if not 1 <= skipped_count <= steps.count(each => each == step) / 2 { return none }

  var skipped = List<Number>()
  for at, gap in steps {
    for count in 1..gap / step {
      skipped.push(try Number.read("{units[at] + count * step}e{-places}"))
    }
  }

  skipped
}
