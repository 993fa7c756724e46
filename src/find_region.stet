// Finds the region and the country's name. Their words often mean something else, as CT, NE and
// Washington do, so each counts only where it could stand.

import ./digits
import ./draft { Draft }
import ./layout { Layout }
import ./street_end { likeliest_end, may_hold_city }
import ./tokens { is_number }
import ./vocabulary { Vocabulary }

// The name has to come last, and after a comma, a number or a region, unlike in "Rue de France".
pub fn mark_country(edit draft: Draft, vocabulary: Vocabulary) {
  if draft.runs.is_empty() { return }
  index = draft.runs.size - 1
  if not draft.runs[index].is_free() { return }

  run = draft.runs[index].tokens
  size = vocabulary.country_names.match_end(run) else return

  before = run[..run.size - size]
  if before.is_empty() or is_number(before[before.size - 1]) or vocabulary.regions.ends(before) {
    proof digits.joining_adds_no_digit(run[before.size..])
    draft.mark(index, before.size, run.size, :country)
  }
}

// It may also stand between the region and a final postal code, as in "Toronto ON Canada M5H 1A1".
pub fn mark_country_before_code(edit draft: Draft, vocabulary: Vocabulary) {
  [.., last_words, code] = draft.runs[..] else return
  if code.part != :postal_code or not last_words.is_free() { return }

  index = draft.runs.size - 2
  run = last_words.tokens
  start = run.size - (vocabulary.country_names.match_end(run) else return)
  earlier = draft.runs[..index].flat_map(each => each.tokens) + run[..start]
  if vocabulary.regions.ends(earlier) {
    proof digits.joining_adds_no_digit(run[start..])
    draft.mark(index, start, run.size, :country)
  }
}

// The outermost region is taken, since a city may have a region's name, as in "Washington, DC". But
// an abbreviation just before the postal code is no city's name, so the search ends there.
pub fn mark_region(edit draft: Draft, vocabulary: Vocabulary, layout: Layout) {
  landmarks = Landmarks {
    delivery: draft.find(:street) else draft.find(:box),
    postal_code: draft.start_of_code(),
  }

  var found = List<(Size, Size, Size)>()
  for index, run in draft.runs {
    span = match run.part {
      none => in_free_run(run.tokens, index, landmarks, vocabulary, layout)
      some(:street) => at_street_end(draft, index, vocabulary, layout)
      else => none
    }

    (start, end) = span else continue
    found.push((index, start, end))

    is_before_code = landmarks.postal_code == index + 1 and layout.is_before(:region, :postal_code)
    if is_before_code and vocabulary.regions.is_abbreviation(run.tokens[start..end]) { break }
  }

  outermost = if layout.is_before(:region, :city) { found.first() } else { found.last() }
  if outermost is some((index, start, end)) { draft.mark(index, start, end, :region) }
}

// The indexes of the runs that a region is placed by. `delivery` is the street, or else the box.
type Landmarks { delivery: Size?, postal_code: Size? }

fn in_free_run(
  run: [Text],
  index: Size,
  landmarks: Landmarks,
  vocabulary: Vocabulary,
  layout: Layout,
) -> (Size, Size)? {
  span: (Size, Size) = if layout.is_before(:region, :city) {
    (0, try vocabulary.regions.match_start(run))
  } else {
    size = try vocabulary.regions.match_end(run)
    (run.size - size, run.size)
  }

  phrase = run[span.0..span.1]
  is_alone = phrase.size == run.size
  if landmarks.postal_code is some(code) and layout.is_before(:region, :postal_code) {
    if index == code - 1 { return span }

    // What follows the postal code is probably a note, such as "ask for Virginia".
    if index > code and not is_alone { return none }
  }

  is_in_place = match landmarks.delivery {
    some(delivery) => (index < delivery) == layout.is_before(:region, :street)
    none => is_alone or not vocabulary.can_end_street(phrase)
  }

  if is_in_place { span } else { none }
}

// Finds the region in an address with no commas, where the street's run still has the city too.
fn at_street_end(
  draft: Draft,
  index: Size,
  vocabulary: Vocabulary,
  layout: Layout,
) -> (Size, Size)? {
  require index < draft.runs.size

  if not may_hold_city(draft, index, vocabulary, layout) { return none }
  run = draft.runs[index].tokens
  size = try vocabulary.regions.match_end(run)
  start = run.size - size

  // CT is a region in "Elm St Hartford CT", and a type in "Oak Park Ct".
  has_one_meaning = not vocabulary.can_end_street(run[start..])

  // Rhode Island would otherwise be taken for the end of a street that has no type.
  is_plain = vocabulary.regions.is_abbreviation(run[start..]) or vocabulary.street_types.ends(run)
  is_region = match likeliest_end(run[..start], false, vocabulary) {
    some(end) => has_one_meaning or end < start
    none => has_one_meaning and start >= 2 and is_plain
  }

  if is_region { (start, run.size) } else { none }
}
