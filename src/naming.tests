fn inferred(names: Str) -> Text? { infer(names.words().map(name => copy name))?.text() }

test "settings are named after the words before them" {
  expect inferred("V20_pw3.5_d25 V20.0_pw4_d30") == `V{V}_pw{pw}_d{d}`
  expect inferred("drop_V20V_pw3us.sim") == `drop_V{V}V_pw{pw}us.sim`
  expect inferred("voltage=-20V,pulse_width=3e-6") == `voltage={voltage}V,pulse_width={pulse_width}`
  expect inferred("voltage_20_nozzle_25") == `voltage_{voltage}_nozzle_{nozzle}`
  expect inferred("v=20d=25") == `v={v}d={d}`
}

test "or after their units, or their positions" {
  expect inferred("drop_20V_3.5us_25µm") == `drop_{V}V_{us}us_{µm}µm`
  expect inferred("20V3us") == `{V}V{us}us`
  expect inferred("20-3_25") == `{setting1}-{setting2}_{setting3}`
  expect inferred("x1_x2") == `x{x}_x{x_2}`
}

test "the commonest form wins, and in a tie the one with more settings" {
  expect inferred("plots old_2025 V20_d25_bak V20_d25 V30_d25") == `V{V}_d{d}`
  expect inferred("archive2025 V20_d25") == `V{V}_d{d}`
  expect inferred("plots mesh") is none
  expect inferred("") is none
}

test "a dash is a minus sign only if some names lack it" {
  expect inferred("V-20_d-25 V-30_d-25") == `V-{V}_d-{d}`
  expect inferred("V-20_d25 V-30_d25 V10_d25") == `V{V}_d{d}`
}

test "a p is a decimal point, unless the settings are run together" {
  expect inferred("V20_pw3p5 V20_pw4p0") == `V{V}_pw{pw}`
  expect inferred("v20p3n25 v30p4n25") == `v{v}p{p}n{n}`
  expect inferred("v20w3p5n25 v20w4p5n25 v20w4n25") == `v{v}w{w}n{n}`
  expect inferred("0µ0p0.") == `{µ}µ{µ_2}p{p}`
}

test "an inferred pattern reads every spelling of a value alike" {
  form = Pattern.parse(each(`V{V}_d{d}`, `V={V},d={d}`, `drop_V_{V}_d_{d}`, `V{V}-d{d}.sim`))
  twenties = ["20", "20.0", "020", "+20", "20.", "20p0", "20P0", "2e1", "2.E+01", ".2e2", "200e-1"]
  for first in twenties {
    for second in twenties {
      names = [first, second].map(twenty => form.fill([twenty, "3"]))
      pattern = infer(names) else panic("they have numbers")
      for name in names {
        expect pattern.read(name)?.map(reading => reading.value.text()).join(" ") == "20 3"
      }
    }
  }
}

test "a name's possible values include both readings of a p" {
  values = magnitudes_in("v=-20w3p5").map(value => value.text())
  expect Set.of(values) == Set.of(["20", "3.5", "3", "5"].map(text => copy text))
}

table Piece | text: Str {
  twenty    | "20"
  zero      | "0"
  point     | "."
  p         | "p"
  e         | "e"
  dash      | "-"
  plus      | "+"
  gap       | "_"
  micro     | "µ"
}

test "a name fits the pattern that's inferred from it" (pieces: List<Piece>) {
  name = pieces.map(piece => piece.text).join("")
  pattern = infer([name]) else {
    expect not name.contains("0")
    return
  }

  readings = pattern.read(name) else panic("{name} doesn't fit {pattern.text()}")
  expect pattern.fill(readings.map(reading => reading.spelling)) == name
}

type Signs = List<[Bool; 4]> where 1 <= it.size <= 8

test "each dash is a separator just when every name has it" (signs: Signs) {
  labels = ["a", "_b", "_c", "_d"]
  names = signs.map(has_dash => {
    List.filled_by(4, at => "{labels[at]}{if has_dash[at] { "-" } else { "" }}5").join("")
  })

  pattern = infer(names) else panic("they have numbers")
  for row, name in names {
    readings = pattern.read(name) else panic("{name} doesn't fit {pattern.text()}")
    for at, reading in readings {
      is_negative = signs[row][at] and not signs.all(has_dash => has_dash[at])
      expect reading.value.text() == if is_negative { "-5" } else { "5" }
    }
  }
}

test "one name with an extra number doesn't split the others' values" {
  expect inferred("V20_d1.5 V20_d2.5 V20_d2.5.1") == `V{V}_d{d}`
  expect inferred("t1e-6 t2e-6 t2e-6e-1") == `t{t}`
  expect inferred("d1.5.4711 d2.5.4712 d2.4713") == `d{d}.{setting2}`
}

test "a retry suffix is never part of an inferred pattern, or read by one" {
  expect inferred("V20_retry1 V20_retry2 V30_retry1") == `V{V}`
  expect inferred("mesh_retry2") is none
  pattern = infer(["V20_retry0.5", "V20_retry1.5"]) else panic("they have numbers")
  expect pattern.read_folder("V20_retry2") is none
}

type Value = Int where 1 <= it <= 4

// Forms that compete to be the pattern. Some fit the names of others.
table Form | before: Str | after: Str {
  plain    | "V"         | ""
  dashed   | "V-"        | ""
  ink_a    | "V"         | "_inkA"
  ink_b    | "V"         | "_inkB"
  sized    | "V"         | "_d1"
  with_job | "V"         | ".4711"
}

data Run { form: Form, value: Value }
data Repeat { suffix_number: u8?, is_respelled: Bool }

fn Run.name(self, padding: Str = "") -> Text { "{@form.before}{padding}{@value}.5{@form.after}" }

test "more tries of the same runs leave the pattern as it was" (runs: List<(Run, List<Repeat>)>) {
  first_tries = Set.of(runs.map(((run, _)) => run.name()))
  pattern = infer(first_tries.keys())
  var all_tries = copy first_tries
  for (run, repeats) in runs {
    // A folder that doesn't fit is no run's, so another spelling of it is a name of its own.
    does_fit = pattern?.read(run.name()) is not none
    for repeat in repeats {
      suffix = if repeat.suffix_number is some(number) { "_retry{number}" } else { "" }
      all_tries.add(run.name(if repeat.is_respelled and does_fit { "0" } else { "" }) + suffix)
    }
  }

  expect infer(all_tries.keys()) == pattern
}
