fn values(pattern: Str, name: Str) -> Text? {
  readings = try Pattern.parse(pattern).read(name)
  readings.map(reading => reading.value.text()).join(" ")
}

test "a name gives a value for each setting" {
  expect values(`V{v}_pw{p}_d{d}`, "V20.0_pw3p5_d025") == "20 3.5 25"
  expect values(`V={v},t={t}s`, "V=-20,t=3.5e-6s") == "-20 3.5e-6"
  expect values(`V-{v}-d-{d}`, "V-20-d-25") == "20 25"
  expect values(`{t}µs`, "3µs") == "3"
}

test "the whole name has to fit" {
  name = each("V20_d25_old", "xV20_d25", "V20", "V_d25", "v20_d25", "")
  expect values(`V{v}_d{d}`, name) is none
}

test "a p between two settings isn't a decimal point" {
  expect values(`v{v}p{p}n{n}`, "v20p3n25") == "20 3 25"
  expect values(`v{v}p{p}n{n}`, "v20p3p5n25") == "20 3.5 25"
  expect values(`V{v}P{p}`, "V20P3") == "20 3"
}

test "a star stands for any text" {
  expect values(`*_V{v}*`, "essai_é_017_V20.5_retry2") == "20.5"
  expect values(`*{v}um`, "a1_12.5um") == "12.5"
  expect values(`V{v}*`, "V20") == "20"
}

fn spellings_within(pattern: Str, name: Str) -> List<Text> {
  Pattern.parse(pattern).read_within(name).map(reading => reading.spelling)
}

test "the parts of a name that fit may start or end at a dot, but not between digits" {
  expect spellings_within(`{v}V`, ".20V.tmp") == [".20", "20"]
  expect spellings_within(`{v}V`, "é12.5V_retry") == ["12.5", ".5", "5"]
  expect spellings_within(`V{v}`, "V12.85x") == ["12", "12.", "12.85"]
  expect spellings_within(`{v}V`, each("", "V20")).is_empty()
}

test "a dot in the middle of the part that fits is only read one way" {
  expect spellings_within(`V{v}_d{d}`, "V2.5_d1_retry") == ["2.5", "1"]
}

test "a pattern prints as it was written, and makes names that fit it" {
  pattern = Pattern.parse(`run*_V{voltage}_d{nozzle}`)
  expect pattern.text() == `run*_V{voltage}_d{nozzle}`
  expect pattern.fill(["20.0", "25"]) == "run_V20.0_d25"
}

test "a mistaken pattern is refused" {
  expect Pattern.parse(each(`V{v`, `V}`, `V{}`, `{a{b}`)) fails :bad_braces
  expect Pattern.parse(each("", "V*")) fails :no_settings
  expect Pattern.parse(`{a}_{a}`) fails :repeated_name
  expect Pattern.parse(`{a}{b}`) fails :nothing_between
}

test "any pattern and name are read or refused" (pattern: Text, name: Text) {
  _ = values("{pattern}\{x}*", name) catch _ { none }
}

test "many stars don't take forever" {
  expect values("{"*a".repeat(100)}\{x}", "a".repeat(200)) is none
}

test "a name that's made from a pattern fits it, whatever follows each value" {
  (gap, ending) =
    (each("_", ".", "-", "+", "e", ".e", "e-", ".*"), each("", ".*", "e*", "p*", ".7"))
  pattern = Pattern.parse("V\{a}{gap}\{b}{ending}")
  spellings = ["20", "-3", "1.5", ".5", "20.", "3p5", "4e-6"]
  for first in spellings {
    for second in spellings {
      for anything in ["", "x", "7_", "4711.x"] {
        expect pattern.read(pattern.fill([first, second], anything)) is not none
      }
    }
  }
}

test "a value is the longest that lets the rest fit" {
  expect values(`d{d}.*`, "d1.5.4711") == "1.5"
  expect values(`{a}.{b}.{c}`, "20.3.25") == "20 3 25"
  expect values(`V{V}.e{e}`, "V20.e1") == "20 1"
  expect values(`V{V}d{d}`, "V20.d1") == "20 1"
  expect values(`V{V}0`, "V200") is none
}

test "many dots don't take forever" {
  pattern = List.filled_by(60, at => "\{s{at}}.").join("")
  expect values("{pattern}x", "1.".repeat(100)) is none
}

fn uncut(pattern: Str, name: Str) -> Text? {
  choices = try Pattern.parse(pattern).read_uncut(name)
  choices.map(numbers => numbers.map(value => value.text()).join("|")).join(" ")
}

test "a value that was cut short comes with the numbers that it was cut from" {
  expect uncut(`V{V}_d{d}.*`, "V1_d1.5") == "1 1|1.5"
  expect uncut(`*.{V}V`, "é-1.5V") == "5|-1.5|1.5"
  expect uncut(`*-{V}V`, "-20V") == "20|-20"
  expect uncut(`V{V}.*`, "V1.5e3x") == "1|1.5|1500"
}

test "a separator, another setting or a number that stands apart wasn't cut off" {
  expect uncut(`V{V}_d{d}.*`, "V20_d1.5.4711") == "20 1.5"
  expect uncut(`V-{V}_d.{d}`, "V-20_d.5") == "20 5"
  expect uncut(`v{v}p{p}`, "v2p5") == "2 5"
  expect uncut(`run*_V{V}`, "run30_V20") == "20"
}
