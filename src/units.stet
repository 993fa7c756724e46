// Finds and labels units and post office boxes, which are each a word and usually a number.

import unicode

import ./draft { Draft }
import ./layout { Layout }
import ./tokens {
  end_of_number, is_common_fraction, is_fraction, is_identifier, is_letter_pair, is_lone_letter,
  is_number, is_plain_number, looks_ordinal, without_last_fraction,
}
import ./vocabulary { Vocabulary }
import ./word { Label, Word, may_come_from_table, typed_tokens }
import ./word_table { WordTable }

const longest_floor_number = 3

pub fn mark_boxes(edit draft: Draft, vocabulary: Vocabulary) {
  draft.mark_each(:box, (run, at, _) => box_size(run[at..], vocabulary))
}

// Numbers that fill the rest of the run are groups of the box's, as in "Postfach 12 34 56".
fn box_size(run: [Text], vocabulary: Vocabulary) -> Size? {
  size = try numbered_size(run, vocabulary.box_words, vocabulary)
  is_grouped = run[size..].all(token => token.chars.all(unicode.is_digit))
  if is_grouped { run.size } else { size }
}

// Marks a number such as #12, if it was left for a house that isn't there. "RR #2" is no unit.
pub fn mark_signed_units(edit draft: Draft, vocabulary: Vocabulary) {
  draft.mark_each(:unit, (run, at, _) => {
    if at == 0 and run is ["#", ..] { word_and_number_size(run, vocabulary) } else { none }
  })
}

pub fn mark_units(edit draft: Draft, vocabulary: Vocabulary, layout: Layout) {
  finder = UnitFinder {
    vocabulary,
    layout,
    is_number_first: layout.is_before(:house_number, :street),
    may_sign_house: may_have_signed_house(draft, vocabulary),
    after_number: after_lone_number(draft),
    locality: likely_locality(draft),
  }

  draft.mark_each(:unit, (run, at, next_run) => finder.unit_size(run, at, next_run))
}

// What the whole address shows about its units. A method for a kind of unit returns the number of
// tokens in the one that starts at `at`, if one does.
type UnitFinder {
  vocabulary: read Vocabulary,
  layout: read Layout,
  is_number_first: Bool,
  may_sign_house: Bool,
  after_number: List<Text>,
  locality: List<Text>,
}

// There are four kinds of unit, which are tried in this order:
//
// - a word that needs no number and comes before another unit, as Rear does in "Rear #4"
// - a word and its number, as in "Apt 4" and "#4"
// - an ordinal and its word, as in "2nd Floor"
// - a bare word, as in "12 Main St Bsmt"
fn UnitFinder.unit_size(self, run: [Text], at: Size, next_run: [Text]) -> Size? {
  require at < run.size

  if @starts_street(run, at) or @may_end_city(run, at) { return none }

  // Such a word is of no other kind, even if the street needs it for a name, as in "12 N Front #4".
  if numberless_size(run, at, next_run, @vocabulary) is some(size) {
    return if @street_needs_name(run[..at]) { none } else { size }
  }

  @numbered_unit_size(run[at..])
    else @ordinal_unit_size(run, at, next_run)
    else @bare_unit_size(run, at)
}

// "12 Upper N St" has no unit.
fn UnitFinder.starts_street(self, run: [Text], at: Size) -> Bool {
  require at < run.size

  @is_number_first and at == end_of_number(run, 0) and is_plain_number(run[0])
}

// "Cedar Key FL 32625" has no unit, even if Key is a unit word. But no city ends in Apt.
fn UnitFinder.may_end_city(self, run: [Text], at: Size) -> Bool {
  at > 0
    and at == run.size - 2
    and run == @locality
    and @vocabulary.regions.has(run[at + 1..])
    and @vocabulary.unit_words.has(run[at..at + 1])
    and not @vocabulary.is_alike_unit_word(run[at..at + 1])
}

fn UnitFinder.street_needs_name(self, before: [Text]) -> Bool {
  @is_number_first and not before.is_empty() and lacks_name(before, @vocabulary)
}

// The # of "#12 Main St" marks the house.
fn UnitFinder.numbered_unit_size(self, rest: [Text]) -> Size? {
  is_house_number = @may_sign_house and rest is ["#", next, ..] and is_plain_number(next)
  if is_house_number { none } else { word_and_number_size(rest, @vocabulary) }
}

// The ordinal of "12 East 5th Rear, #4" is the street's name.
fn UnitFinder.ordinal_unit_size(self, run: [Text], at: Size, next_run: [Text]) -> Size? {
  require at < run.size

  size = try ordinal_and_word_size(run, at, @vocabulary)
  is_name = @street_needs_name(run[..at])
    and numberless_size(run, at + 1, next_run, @vocabulary) is not none

  if is_name { none } else { size }
}

// A word with no number could be a region or part of a name, so what's on each side has to suit.
fn UnitFinder.bare_unit_size(self, run: [Text], at: Size) -> Size? {
  require at < run.size

  rest = run[at..]
  size = try @vocabulary.unit_words.match_start(rest)
  if @vocabulary.regions.has(rest[..size]) or not is_end_or_unit(rest[size..], @vocabulary) {
    return none
  }

  // There may be two such words in a row, as in "Upper Front".
  earlier = at - (@vocabulary.unit_words.match_end(run[..at]) else 0)

  // This only matters near the run's start, and comparing runs at every word would be slow.
  follows_number = earlier <= 2 and run == @after_number
  is_in_place = may_precede_bare_unit(run[..at], follows_number, @vocabulary, @layout)
    or may_precede_bare_unit(run[..earlier], follows_number, @vocabulary, @layout)

  if is_in_place { size } else { none }
}

// A # before the only number marks the house, unless it follows the unit of a street or a box, as
// it does in "Main St Rear #4".
fn may_have_signed_house(draft: Draft, vocabulary: Vocabulary) -> Bool {
  free_tokens = draft.runs.filter(run => run.is_free()).flat_map(run => run.tokens)
  before = free_tokens[..free_tokens.find("#") else return false]
  start = before.size - (vocabulary.unit_words.match_end(before) else 0)
  follows_unit = (start > 0 or draft.has(:box)) and vocabulary.needs_no_number(before[start..])

  first = free_tokens.find_where(token => is_plain_number(token)) else return false
  has_another =
    free_tokens[end_of_number(free_tokens, first)..].any(token => is_plain_number(token))
  not has_another and not follows_unit
}

// Returns the number of tokens in the word at `at`, if it needs no number and comes before a unit
// such as #4 or 2nd Floor. That may begin the next run.
fn numberless_size(run: [Text], at: Size, next_run: [Text], vocabulary: Vocabulary) -> Size? {
  require at <= run.size

  if vocabulary.numberless_unit_words.is_empty() { return none }
  size = try unsigned_size(run[at..], vocabulary.unit_words)
  end = at + size
  is_followed = if end < run.size {
    starts_signed_or_ordinal_unit(run, end, vocabulary)
  } else {
    starts_signed_or_ordinal_unit(next_run, 0, vocabulary)
  }

  if is_followed and vocabulary.needs_no_number(run[at..end]) { size } else { none }
}

fn starts_signed_or_ordinal_unit(run: [Text], at: Size, vocabulary: Vocabulary) -> Bool {
  first = run.get(at) else return false
  if first == "#" {
    return word_and_number_size(run[at..], vocabulary) is not none
  }

  ordinal_and_word_size(run, at, vocabulary) is not none
}

// Whether two units are read as if a comma stood between them, as Rear and #4 are.
pub fn have_implied_comma(first: [Text], second: [Text], vocabulary: Vocabulary) -> Bool {
  numberless_size(first, 0, second, vocabulary) == first.size
}

// Returns the segment after a number that stands alone, as in "12, Main St", or else no tokens.
fn after_lone_number(draft: Draft) -> List<Text> {
  at = draft.runs.find_where(
    run => without_last_fraction(run.tokens).all(token => is_number(token))
  ) else return []
  draft.runs.get(at + 1)?.tokens else []
}

// Returns the tokens that a region would end: those before the postal code, or with no code, the
// last of several segments.
fn likely_locality(draft: Draft) -> List<Text> {
  code = draft.start_of_code()
  end = code else draft.find(:country) else draft.runs.size
  if code is none and end < 2 { [] } else { draft.runs.get(end - 1)?.tokens else [] }
}

// Returns the number of tokens in a unit such as Apt 4, if `run` starts with one.
fn word_and_number_size(run: [Text], vocabulary: Vocabulary) -> Size? {
  size = try numbered_size(run, vocabulary.unit_words, vocabulary)
  if starts_with_region_and_code(run, vocabulary) { none } else { size }
}

// Returns the number of tokens in a unit such as 2nd Floor, if one starts at `at`.
fn ordinal_and_word_size(run: [Text], at: Size, vocabulary: Vocabulary) -> Size? {
  require at < run.size

  if not looks_ordinal(run[at]) { return none }
  size = try unsigned_size(run[at + 1..], vocabulary.unit_words)
  if takes_ordinal(run[..at], run[at + 1..], size, vocabulary) { size + 1 } else { none }
}

// Whether the unit word that starts `rest`, and has `size` tokens, takes the ordinal before it. It
// does in "2nd Floor 12 Main St" and "12 Main St 2nd Floor #4", but not in "12 W 2nd Floor B".
fn takes_ordinal(before: [Text], rest: [Text], size: Size, vocabulary: Vocabulary) -> Bool {
  require size <= rest.size

  if before.is_empty() { return true }

  // West could be the street's name in "12 West 2nd Floor", but W is no name.
  if numbered_size(rest, vocabulary.unit_words, vocabulary) is none {
    direction = before.last_items(vocabulary.directions.match_end(before) else 0)
    return not (lacks_name(before, vocabulary) and vocabulary.directions.is_abbreviation(direction))
  }

  // The 12 of "Rear 2nd Floor 12 Main St" is the house number.
  may_precede_street = vocabulary.needs_no_number(before) and rest.size > size + 1
  has_own_number = vocabulary.is_alike_unit_word(rest[..size])
    or (rest.get(size) is some(next) and is_plain_number(next) and not may_precede_street)

  not lacks_name(before, vocabulary) and not has_own_number
}

// Whether the start of a street is no more than a house number and a direction.
pub fn lacks_name(street: [Text], vocabulary: Vocabulary) -> Bool {
  number = street[..street.size - (vocabulary.directions.match_end(street) else 0)]
  number.size <= 2 and without_last_fraction(number).all(token => is_plain_number(token))
}

// A word such as Rear needs no number if it stands alone, or follows another unit or a whole
// street. `follows_number` says that a house number may be in the segment before this one.
fn may_precede_bare_unit(
  before: [Text],
  follows_number: Bool,
  vocabulary: Vocabulary,
  layout: Layout,
) -> Bool {
  last = without_last_fraction(before).last() else return true
  has_room_for_name = before.size >= if follows_number { 2 } else { 3 }
  ends_with_unit(before, vocabulary)
    or (has_room_for_name and ends_like_street(before, vocabulary))
    or (is_plain_number(last) and layout.is_before(:street, :house_number))
}

// Whether a run ends as Apt 4, Apt PH, Apt 4 B and 2nd Floor do.
fn ends_with_unit(run: [Text], vocabulary: Vocabulary) -> Bool {
  [.., first, second] = run else return false
  words = vocabulary.unit_words
  is_suffix = is_lone_letter(second) or is_fraction(second)
  numbered = without_last_fraction(run[..run.size - 1])
  ((is_identifier(second) or is_letter_pair(second)) and words.ends(run[..run.size - 1]))
    or (is_suffix
      and numbered is [.., number]
      and is_number(number)
      and words.ends(numbered[..numbered.size - 1]))
    or (looks_ordinal(first) and words.has([second]))
}

// Whether a run ends as Elm St, Elm St W and Hwy 66 W do.
fn ends_like_street(run: [Text], vocabulary: Vocabulary) -> Bool {
  types = vocabulary.street_types
  street = run[..run.size - (vocabulary.directions.match_end(run) else 0)]
  last = street.last() else return false
  types.ends(run)
    or types.ends(street)
    or (is_identifier(last) and types.ends(street[..street.size - 1]))
}

// "FL 3310" is a region and a mistyped postal code, but "Fl 12-1/2" is a floor.
fn starts_with_region_and_code(run: [Text], vocabulary: Vocabulary) -> Bool {
  run is [word, number, ..]
    and vocabulary.regions.has([word])
    and number.chars.filter(unicode.is_digit).size > longest_floor_number
    and not number.replace("-", " ").words().any(part => is_common_fraction(part))
}

// Whether a unit or a box is plain to see with a city straight after it. Rear and Apt PH aren't,
// and the N of "Rear N Las Vegas" may be the city's.
pub fn needs_no_comma(unit: [Word], vocabulary: Vocabulary) -> Bool {
  texts = unit.map(word => word.text)
  texts.any(text => is_identifier(text))
    and not vocabulary.directions.ends(texts)
    and not starts_with_region_and_code(texts, vocabulary)
}

// Returns the number of tokens in a word and its number, such as "Apt 4 B", at the start of `run`.
fn numbered_size(run: [Text], words: WordTable, vocabulary: Vocabulary) -> Size? {
  size = try words.match_start(run)
  rest = run[size..]
  first = try rest.first()
  suffix = end_of_number(rest, 0)

  // A house number follows the letter in "Unit 4 B 12 Smith St".
  has_letter = is_number(first)
    and rest.get(suffix) is some(letter)
    and is_lone_letter(letter)
    and (is_end_or_unit(rest[suffix + 1..], vocabulary)
      or (rest.get(suffix + 1) is some(next) and is_plain_number(next)))

  if has_letter { return size + suffix + 1 }
  if is_number(first) and rest.get(1) is some(next) and is_fraction(next) { return size + 2 }

  is_code = is_letter_pair(first)
    and not vocabulary.street_types.has([first])
    and is_end_or_unit(rest[1..], vocabulary)

  if is_identifier(first) or is_code { size + 1 } else { none }
}

// Whether the segment ends here or another unit begins. Anywhere else, B, PH and Rear could be the
// start of a name.
fn is_end_or_unit(rest: [Text], vocabulary: Vocabulary) -> Bool {
  first = rest.first() else return true
  words = vocabulary.unit_words
  if looks_ordinal(first) { return words.starts(rest[1..]) }

  size = words.match_start(rest) else return false
  next = rest.get(size) else return not vocabulary.regions.has(rest)
  is_identifier(next) or is_letter_pair(next)
}

// Returns the number of tokens in the word that starts `run`, without any # or No after it. The
// tables list those as part of the word, which is only right if a number follows.
fn unsigned_size(run: [Text], words: WordTable) -> Size? {
  claim if result is some(size) { 0 < size <= run.size }

  size = try words.match_start(run)
  is_signed = size > 1 and run[size - 1] is "#" | "NO" and words.has(run[..size - 1])
  if is_signed { size - 1 } else { size }
}

// Labels a unit or a box, whose word may come before its number or after it.
pub fn numbered_words(run: [Text], words: WordTable, word: Label, number: Label) -> List<Word> {
  proved require may_come_from_table(word)
  claim typed_tokens(result) == run
  claim every each in result { each.label == word or each.label == number }

  word_size = if words.has(run) { unsigned_size(run, words) } else { words.match_start(run) }
  if word_size is some(size) {
    first = Word.standardized(word, run[..size], words)
    return if size == run.size { [first] } else { [first, Word.kept(number, run[size..])] }
  }

  size = words.match_end(run) else return [Word.kept(number, run)]
  split = run.size - size
  [Word.kept(number, run[..split]), Word.standardized(word, run[split..], words)]
}
