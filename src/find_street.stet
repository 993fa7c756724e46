// Finds the house number and the street.

import ./draft { Draft, Run }
import ./find_city { anchored_city, has_region_and_code }
import ./find_region { mark_region }
import ./layout { Layout }
import ./street { has_abbreviated_type, has_street_type }
import ./tokens {
  continues_number, end_of_number, is_fraction, is_lone_letter, is_number, is_plain_number,
  looks_ordinal,
}
import ./vocabulary { Vocabulary }

// The length of words such as "bis" and "ter".
const longest_number_suffix = 3

// Where a house number is. Its street is in the same run, or in the next one if a comma parts them.
type HouseNumber { index: Size, start: Size, end: Size, is_street_typed: Bool }

spec fn leaves_room_for_street(number: HouseNumber, runs: [Run], is_number_first: Bool) -> Bool {
  run = runs.get(number.index) else return false
  has_room = if is_number_first {
    number.end < run.tokens.size or number.index < runs.size - 1
  } else {
    number.start > 0 or number.index > 0
  }

  has_room and number.start < number.end <= run.tokens.size
}

// Marks the likeliest house number that leaves the city alone. All of the run beside it is marked
// as the street.
pub fn mark_numbered_street(edit draft: Draft, vocabulary: Vocabulary, layout: Layout) {
  is_number_first = layout.is_before(:house_number, :street)

  var candidates = List<HouseNumber>()
  for index, run in draft.runs {
    invariant every number in candidates {
      leaves_room_for_street(number, draft.runs, is_number_first)
    }

    if not run.is_free() { continue }
    candidate = if is_number_first {
      number_before_street(draft.runs, index, vocabulary)
    } else {
      number_after_street(draft.runs, index, vocabulary)
    }

    if candidate is some(number) { candidates.push(number) }
  }

  var best = likeliest(candidates) else return
  takes_city = if is_number_first {
    is_unit_before_city(candidates[best], candidates, draft, vocabulary, layout)
  } else {
    is_number_of_city(candidates[best], candidates, draft, vocabulary, layout)
  }

  if takes_city {
    _ = candidates.remove(best)
    best = likeliest(candidates) else return
  }

  number = candidates[best]
  draft.mark(number.index, number.start, number.end, :house_number)
  marked = if number.start == 0 { number.index } else { number.index + 1 }
  draft.mark_run(if is_number_first { marked + 1 } else { marked - 1 }, :street)
}

// Finds the first house number whose street has a type, or else just the first.
fn likeliest(candidates: [HouseNumber]) -> Size? {
  try candidates.find_min_by(candidate => not candidate.is_street_typed)
}

// Whether a number is a unit's, which stands alone between the street and the city, as in
// "12 Broadway, 4B, Fall River, MA". Nothing before it could be the street in "12, Broadway, MA".
fn is_unit_before_city(
  number: HouseNumber,
  candidates: [HouseNumber],
  draft: Draft,
  vocabulary: Vocabulary,
  layout: Layout,
) -> Bool {
  require number.index < draft.runs.size

  run = draft.runs[number.index].tokens
  if number.start > 0 or number.end < run.size { return false }

  earlier = draft.runs[..number.index].filter(each => each.is_free())
  follows_house = candidates.any(other => other.index < number.index)
  follows_street = follows_house
    or earlier.any(each => has_street_type(each.tokens, vocabulary))
    or (run is ["#", ..] and not earlier.is_empty() and not number.is_street_typed)

  if not follows_street { return false }

  var located = copy draft
  mark_region(edit located, vocabulary, layout)
  next = located.runs.get(number.index + 1) else return false
  city = anchored_city(located, layout) else return next.part == :region
  is_whole = follows_house and has_region_and_code(located, layout)
  city == number.index + 1 and (is_whole or not has_abbreviated_type(next.tokens, vocabulary))
}

// Whether a number is the city's, as in "3000 Bern 8, Bahnhofstrasse 5". With no box and no other
// street, it's likelier that a comma is missing, as in "3000 Bern Bahnhofstrasse 5".
fn is_number_of_city(
  number: HouseNumber,
  candidates: [HouseNumber],
  draft: Draft,
  vocabulary: Vocabulary,
  layout: Layout,
) -> Bool {
  require number.index < draft.runs.size

  follows_code = draft.runs.get(number.index - 1)?.part == :postal_code
    and not draft.runs[number.index].starts_segment
    and layout.is_just_before(:postal_code, :city)

  if not follows_code { return false }
  candidates.size > 1
    or draft.has(:box)
    or (not number.is_street_typed
      and draft.runs.any(run => run.is_free() and has_street_type(run.tokens, vocabulary)))
}

fn number_before_street(runs: [Run], index: Size, vocabulary: Vocabulary) -> HouseNumber? {
  require index < runs.size
  claim if result is some(number) { leaves_room_for_street(number, runs, true) }

  run = runs[index].tokens
  at = try run.find_where(token => is_number(token))
  start = including_sign(run, at)
  next = free_tokens(runs, index + 1) else []
  suffix = end_of_number(run, at)
  end = if starts_with_suffix(run[suffix..], next, vocabulary) { suffix + 1 } else { suffix }

  is_alone = start == 0 and end == run.size
  name = if is_alone { next } else { run[end..] }
  first = try name.first()
  is_street_typed = has_street_type(name, vocabulary)

  // The first numbers of "4, 12 Main St", "5th Avenue" and "Highway 66 West" aren't house numbers.
  if is_alone and is_plain_number(first) { return none }
  is_name = looks_ordinal(run[at])
    and vocabulary.type_position == :after_name
    and vocabulary.street_types.starts(name)

  if is_name or (vocabulary.street_types.ends(run[..start]) and not is_street_typed) { return none }
  HouseNumber { index, start, end, is_street_typed }
}

// Whether the first token belongs to the number before it, as in "12 1/2" or "12 bis rue Cler".
// `next` is the segment after `run`, which has the street in "12 bis, rue Cler".
fn starts_with_suffix(run: [Text], next: [Text], vocabulary: Vocabulary) -> Bool {
  first = run.first() else return false
  if is_fraction(first) or (run.size == 1 and is_lone_letter(first)) { return true }

  street = if run.size == 1 { next } else { run[1..] }
  vocabulary.type_position == :before_name
    and first.char_count() <= longest_number_suffix
    and not vocabulary.street_types.starts(run)
    and street.size > 1
    and vocabulary.street_types.starts(street)
}

// The last number is taken, since a name may hold one, as in "Via 20 Settembre 4".
fn number_after_street(runs: [Run], index: Size, vocabulary: Vocabulary) -> HouseNumber? {
  require index < runs.size
  claim if result is some(number) { leaves_room_for_street(number, runs, false) }

  run = runs[index].tokens
  last = try run.find_last_where(token => is_number(token))
  at = if continues_number(run, last) { last - 1 } else { last }
  start = including_sign(run, at)
  suffix = end_of_number(run, at)
  end = if run[suffix..] is [letter] and is_lone_letter(letter) { suffix + 1 } else { suffix }

  name = if start == 0 { try free_tokens(runs, index - 1) } else { run[..start] }
  if name.is_empty() { return none }
  HouseNumber { index, start, end, is_street_typed: has_street_type(name, vocabulary) }
}

fn including_sign(run: [Text], number: Size) -> Size {
  if run.get(number - 1) == "#" { number - 1 } else { number }
}

fn free_tokens(runs: [Run], index: Int) -> [Text]? {
  run = try runs.get(index)
  if run.is_free() { run.tokens[..] } else { none }
}

// With no house number to go by, the street is the first free run that has a street type.
pub fn mark_unnumbered_street(edit draft: Draft, vocabulary: Vocabulary, layout: Layout) {
  if draft.has(:street) or draft.has(:box) { return }

  found = draft.runs.find_where(run => run.is_free() and has_street_type(run.tokens, vocabulary))
  index = found else return

  // "The Mill, Port St Lucie, FL" has a named house and a city, and no street.
  follows_name = draft.runs[..index].any(run => run.is_free())
  if not (follows_name and anchored_city(draft, layout) == index) { draft.mark_run(index, :street) }
}
