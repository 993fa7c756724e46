// Decides where a street ends when its city follows with no comma, as in "12 Oak Park Dr St Louis".
// That takes a type after the name, so other streets are left whole.

import ./draft { Draft }
import ./find_city { has_likely_city }
import ./layout { Layout }
import ./tokens { is_identifier }
import ./units { have_implied_comma }
import ./vocabulary { Vocabulary }

// How likely a type is to end the street, and not to be a word in a name.
type Chance = unlikely | possible | likely | almost_sure

type Ending { end: Size, chance: Chance }

// Frees the words after the street's end, so that they can be the city.
pub fn split_off_city(edit draft: Draft, vocabulary: Vocabulary, layout: Layout) {
  index = draft.find(:street) else return
  if not may_hold_city(draft, index, vocabulary, layout) { return }

  run = draft.runs[index].tokens
  is_last = index == draft.runs.size - 1
  var end = likeliest_end(run, is_last, vocabulary) else return
  if end == run.size {
    end = end_that_leaves_city(draft, index, vocabulary, layout) else return
  }

  draft.mark(index, end, run.size, none)
}

// A street that runs up to the region and ends in a spelled-out type has probably swallowed its
// city, as in "Oak Street Lake Forest IL". It's ended at the first type that follows a name.
fn end_that_leaves_city(
  draft: Draft,
  street: Size,
  vocabulary: Vocabulary,
  layout: Layout,
) -> Size? {
  require street < draft.runs.size

  next = try draft.runs.get(street + 1)
  if next.part != :region or next.starts_segment { return none }

  run = draft.runs[street].tokens
  types = vocabulary.street_types
  last_type_start = run.size - (try types.match_end(run))
  if types.is_abbreviation(run[last_type_start..]) { return none }

  end = past_direction(run, try end_of_first_type(run[..last_type_start], vocabulary), vocabulary)

  // In "Oak Park Avenue New York", New York is a likelier city than Avenue.
  if end == last_type_start and has_likely_city(draft, vocabulary, layout) { none } else { end }
}

// `run` is a street without its last type. A direction or a prefix is a name only if just one more
// type follows, as in "North Street Lake Forest" but not in "North Lake Street Lake Forest".
fn end_of_first_type(run: [Text], vocabulary: Vocabulary) -> Size? {
  name_start = start_of_name(run, vocabulary)
  for start in 1..run.size {
    size = vocabulary.street_types.match_start(run[start..]) else continue
    if start > name_start or vocabulary.street_types.has(run[start + size..]) {
      return start + size
    }
  }

  none
}

// Returns the position of the first word that's neither a direction nor a prefix.
fn start_of_name(run: [Text], vocabulary: Vocabulary) -> Size {
  run.find_where(token => {
    not vocabulary.directions.has([token]) and not vocabulary.name_prefixes.has([token])
  }) else run.size
}

// Whether the street's run has an open end, and nothing after it could be the city.
pub fn may_hold_city(draft: Draft, street: Size, vocabulary: Vocabulary, layout: Layout) -> Bool {
  require street < draft.runs.size

  has_open_end = vocabulary.type_position == :after_name
    and layout.is_before(:house_number, :street)
    and layout.is_before(:street, :city)

  if not has_open_end { return false }
  for index in street + 1..draft.runs.size {
    previous = draft.runs[index - 1]
    run = draft.runs[index]
    part = run.part else return false
    follows_comma = run.starts_segment
      or (previous.part == :unit and have_implied_comma(previous.tokens, run.tokens, vocabulary))

    if part == :city or (part is :unit | :box and not follows_comma) { return false }
    if part is :region | :postal_code and layout.is_before(:city, part) { return true }
  }

  true
}

// `is_last` says that the address has nothing after `run`, so that it may well have no city.
pub fn likeliest_end(run: [Text], is_last: Bool, vocabulary: Vocabulary) -> Size? {
  name_start = start_of_name(run, vocabulary)

  var best: Ending? = none
  for start in 0..run.size {
    size = vocabulary.street_types.match_start(run[start..]) else continue
    is_route = run.get(start + size) is some(next) and is_identifier(next)
    if start == 0 and not is_route { continue }

    end = past_direction(run, if is_route { start + size + 1 } else { start + size }, vocabulary)
    chance: Chance = if is_last and end == run.size {
      is_abbreviated = vocabulary.street_types.is_abbreviation(run[start..start + size])
      if is_abbreviated { :almost_sure } else { :likely }
    } else if is_route {
      :likely
    } else {
      chance_of_type(run, start, start + size, name_start, vocabulary)
    }

    if not (best is some(earlier) and Int(earlier.chance) >= Int(chance)) {
      best = Ending { end, chance }
    }
  }

  best?.end
}

fn chance_of_type(
  run: [Text],
  start: Size,
  end: Size,
  name_start: Size,
  vocabulary: Vocabulary,
) -> Chance {
  require start <= end <= run.size

  types = vocabulary.street_types

  // St is Saint in "N St Paul Rd", "Oak Avenue St Louis" and "North Street St Louis".
  if starts_with_prefix(run[start..], vocabulary) {
    follows_whole_street = start > name_start + 1 and types.ends(run[..start])
    repeats_type = start > 0 and types.are_synonyms(run[start - 1..start], run[start..end])
    if start <= name_start or follows_whole_street or repeats_type { return :unlikely }
  }

  // People abbreviate a type far more often than a word in a name.
  if types.is_abbreviation(run[start..end]) { return :likely }

  is_before_type = types.starts(run[end..]) and not starts_with_prefix(run[end..], vocabulary)
  if is_before_type { :unlikely } else { :possible }
}

fn starts_with_prefix(run: [Text], vocabulary: Vocabulary) -> Bool {
  run.size > 1 and vocabulary.name_prefixes.has(run[..1])
}

// A direction stays with the street in "Elm St NW Salem", but not in "Elm St North Bend".
fn past_direction(run: [Text], end: Size, vocabulary: Vocabulary) -> Size {
  require end <= run.size

  rest = run[end..]
  size = vocabulary.directions.match_start(rest) else return end
  if size == rest.size or vocabulary.directions.is_abbreviation(rest[..size]) {
    end + size
  } else {
    end
  }
}
