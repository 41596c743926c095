// Works out the pattern of the runs' names from the names themselves.
import ./number { Number }
import ./pattern { Part, Pattern }
import ./retries

const separators = ascii_set("_-=:,;.+ ()[]#@~")

// Trying a form against every name is slow, and a rare form is unlikely to win.
const forms_to_try = 16

// Where a number is in a name.
data Place { start: Size, end: Size }

// Returns the pattern that fits the most names, once their retry suffixes are off, or none if no
// name then has a number.
pub fn infer(folders: [Text]) -> Pattern? {
  names = Set.of(folders.map(folder => Text(retries.without_suffixes(folder)))).keys()

  // A form is as common as its runs, so another try of one, in any spelling, doesn't reorder them.
  var counts = Map<List<Text>, Int>(), runs = Set<Text>()
  for name in names {
    texts = texts_around_numbers(name)
    if texts.size > 1 and runs.add((texts + values_in(name)).join("/")) { counts.increment(texts) }
  }

  // One form can fit another's names, as V{V} fits V-20. In a tie the commoner form wins, so a dash
  // that's in every name is a separator, and one that's only in some is a minus sign.
  forms = counts.entry_list().sorted_by(form => (-form.value, -form.key.size)).map(form => form.key)
  common =
    forms.first_items(forms_to_try).filter(form => form == forms[0] or not splits_values(form))
  var candidates = common.map(form => pattern_around(form))
  for form in common {
    candidates.push_unique(pattern_around(with_shared_dashes(form, forms)))
  }

  best = try candidates.find_min_by(each => names.count(name => each.read(name) is none))
  candidates[best]
}

// The form of V1.5.1, which may be a backup, also fits V1.5, as two settings with a dot between
// them. Such a form mustn't win by that alone. A p is left to `find_numbers`.
fn splits_values(form: [Text]) -> Bool {
  between = form[1..form.size - 1]
  between.any(text => text.lower_ascii() != "p" and Number.read("1{text}1") is not none)
}

// Every name may have a minus sign somewhere, as V-20_d5 and V20_d-5 do. So this drops each dash
// that another form lacks, if the two differ only in their dashes.
fn with_shared_dashes(form: [Text], forms: [List<Text>]) -> List<Text> {
  bare = without_dashes(form)
  alike = forms.filter(other => without_dashes(other) == bare)
  List.filled_by(form.size, at => if alike.any(other => other[at] == bare[at]) {
    bare[at]
  } else {
    form[at]
  })
}

fn without_dashes(form: [Text]) -> List<Text> { form.map(text => copy text.trim_suffix("-")) }

// Returns every value that a name might be giving, without signs, since a dash may not be one.
pub fn magnitudes_in(name: Str) -> List<Number> {
  places = scan(name, p_is_point: true) + scan(name, p_is_point: false)
  places.filter_map(place => Number.read(name[place.start..place.end])?.magnitude())
}

// Whether the name's only number comes last, after words that the pattern lacks, as in plots20.
pub fn numbers_something_else(name: Str, form: Pattern) -> Bool {
  [label, ""] = texts_around_numbers(name) else return false
  (words, known) = (words_in(label), words_in(form.text()))
  not words.is_empty() and not words.any(word => known.has(word))
}

const not_letters = ascii_set_where(c => not c.is_letter())

fn words_in(text: Str) -> List<Text> {
  text.split_in(not_letters).filter(word => not word.is_empty()).map(word => word.lower_ascii())
}

// Returns the text before each number, and then the text after the last.
fn texts_around_numbers(name: Str) -> List<Text> {
  var texts = List<Text>(), done = 0
  for place in find_numbers(name) {
    texts.push(name[done..place.start])
    done = place.end
  }

  texts.push(name[done..])
  texts
}

fn values_in(name: Str) -> List<Text> {
  find_numbers(name).filter_map(place => Number.read(name[place.start..place.end])?.text())
}

// A p is a decimal point in V20_pw3p5. Where settings are run together, as in v20p3n25, it's more
// likely the name of one.
fn find_numbers(name: Str) -> List<Place> {
  places = scan(name, p_is_point: true)
  for at in 1..places.size {
    (first, second) = (places[at - 1], places[at])
    are_run_together = name[first.end..second.start].find_in(separators) is none
    if are_run_together and (has_p(name, first) or has_p(name, second)) {
      return scan(name, p_is_point: false)
    }
  }

  places
}

fn has_p(name: Str, place: Place) -> Bool { name[place.start..place.end].lower_ascii().has('p') }

fn scan(name: Str, p_is_point: Bool) -> List<Place> {
  var places = List<Place>(), at = 0
  while at < name.size {
    may_start = places.last()?.end != at and not is_dash(name, at)
    if may_start and number.end_of_number(name, at, p_is_point) is some(end) {
      places.push(Place { start: at, end })
      at = end
    } else {
      at += 1
    }
  }

  places
}

// Tells the dash in V-20 from the minus sign in V=-20.
fn is_dash(name: Str, at: Size) -> Bool {
  name[at] == '-' and at > 0 and not separators.has(name[at - 1])
}

fn pattern_around(texts: [Text]) -> Pattern {
  var parts = List<Part>()
  for at, name in setting_names(texts) {
    if not texts[at].is_empty() { parts.push(:literal(texts[at])) }
    parts.push(:setting(name))
  }

  if texts.last() is some(tail) and not tail.is_empty() { parts.push(:literal(tail)) }
  Pattern { parts, is_inferred: true }
}

// Names the settings after the words before them, as in V20_pw3, or their units, as in 20V_3us.
fn setting_names(texts: [Text]) -> List<Text> {
  labels = List.filled_by(texts.size - 1, at => copy label_in(texts[at], is_first: at == 0))
  units = texts[1..].map(text => copy first_word(text))
  has_only_units = labels.has("") and not units.has("")
  var names = List<Text>()
  for at in 0..labels.size {
    var name = if has_only_units or labels[at].is_empty() { units[at] } else { labels[at] }
    if name.is_empty() { name = "setting{at + 1}" }
    while names.has(name) { name.add("_{at + 1}") }
    names.push(name)
  }

  names
}

// Returns the name of a setting, given the text between its value and the one before.
fn label_in(text: Str, is_first: Bool) -> Str {
  words = text.split_in(separators).list()
  if words.last() is some(word) and not word.is_empty() { return word }  // as in drop_V20
  unit = if is_first { "" } else { first_word(text) }
  label = text[unit.size..].trim_chars(separators)  // as in 20V_pulse_width=3
  if label.is_empty() and text.ends_with("=") { unit } else { label }
}

fn first_word(text: Str) -> Str { text[..text.find_in(separators) else text.size] }
