// Labels the words of a street by their positions: [direction] name [type] [direction], or the same
// with the type before the name.

import ./tokens { is_identifier }
import ./vocabulary { Vocabulary }
import ./word {
  Label, Word, has_label, has_name_for_type, keeps_city_as_typed, may_come_from_table, typed_tokens,
}
import ./word_table { WordTable }

// The length of words such as "du", "del" and "the".
const longest_linking_word = 3

pub fn street_words(run: [Text], vocabulary: Vocabulary) -> List<Word> {
  claim typed_tokens(result) == run
  claim has_name_for_type(result)
  claim every word in result {
    word.label is :direction | :name_prefix | :street_name | :street_type
  }

  end = run.size - trailing_direction_size(run, vocabulary)
  start = leading_direction_size(run[..end], vocabulary)

  optional_word(:direction, run[..start], vocabulary.directions)
    + name_and_type(run[start..end], vocabulary)
    + optional_word(:direction, run[end..], vocabulary.directions)
}

fn optional_word(label: Label, phrase: [Text], spellings: WordTable) -> List<Word> {
  proved require may_come_from_table(label)
  claim typed_tokens(result) == phrase

  if phrase.is_empty() { [] } else { [Word.standardized(label, phrase, spellings)] }
}

// North is a direction in North Main Street, but North Street needs it for a name.
fn leading_direction_size(run: [Text], vocabulary: Vocabulary) -> Size {
  claim result <= run.size

  size = vocabulary.directions.match_start(run) else return 0
  if can_be_name(run[size..], vocabulary) { size } else { 0 }
}

// The direction is part of the name in Avenue N, and in Rue du Nord.
fn trailing_direction_size(run: [Text], vocabulary: Vocabulary) -> Size {
  claim result <= run.size

  size = vocabulary.directions.match_end(run) else return 0
  rest = run[..run.size - size]
  is_in_name = not can_be_name(rest, vocabulary)
    or vocabulary.directions.has(rest)
    or ends_with_linking_word(rest, vocabulary)

  if is_in_name { 0 } else { size }
}

fn can_be_name(run: [Text], vocabulary: Vocabulary) -> Bool {
  not run.is_empty() and not vocabulary.street_types.has(run)
}

fn ends_with_linking_word(run: [Text], vocabulary: Vocabulary) -> Bool {
  last = run.last() else return false
  last.char_count() <= longest_linking_word
    and not is_identifier(last)
    and leading_type(run, vocabulary) is not none
    and trailing_type(run, vocabulary) is none
}

fn name_and_type(run: [Text], vocabulary: Vocabulary) -> List<Word> {
  claim typed_tokens(result) == run
  claim has_name_for_type(result)

  (start, end) = find_type(run, vocabulary) else return name_words(:street_name, run, vocabulary)

  name_words(:street_name, run[..start], vocabulary)
    + [Word.standardized(:street_type, run[start..end], vocabulary.street_types)]
    + name_words(:street_name, run[end..], vocabulary)
}

// Returns where the street's type starts and ends. It's never the whole of `run`.
fn find_type(run: [Text], vocabulary: Vocabulary) -> (Size, Size)? {
  claim if result is some((start, end)) { start < end <= run.size and end - start < run.size }

  leading = leading_type(run, vocabulary)
  trailing = trailing_type(run, vocabulary)
  route = route_type(run, vocabulary)
  match vocabulary.type_position {
    :after_name => trailing else route else leading
    :before_name => leading else trailing else route
  }
}

// The St of St James is a prefix, and not a type.
fn leading_type(run: [Text], vocabulary: Vocabulary) -> (Size, Size)? {
  size = try vocabulary.street_types.match_start(run)
  if size == run.size or vocabulary.name_prefixes.has(run[..size]) { none } else { (0, size) }
}

fn trailing_type(run: [Text], vocabulary: Vocabulary) -> (Size, Size)? {
  size = try vocabulary.street_types.match_end(run)
  if size == run.size { none } else { (run.size - size, run.size) }
}

// Finds the type in a numbered road, such as County Road 12.
fn route_type(run: [Text], vocabulary: Vocabulary) -> (Size, Size)? {
  if run.is_empty() or not is_identifier(run[run.size - 1]) { return none }
  trailing_type(run[..run.size - 1], vocabulary)
}

// Whether some word of `run` could be the type of a street that has a name.
pub fn has_street_type(run: [Text], vocabulary: Vocabulary) -> Bool {
  leading_type(run, vocabulary) is not none
    or (not run.is_empty() and vocabulary.street_types.occurs_in(run[1..]))
}

// People abbreviate the type of Main St far more often than that of a city such as Fall River.
pub fn has_abbreviated_type(run: [Text], vocabulary: Vocabulary) -> Bool {
  start = if vocabulary.type_position == :after_name { 1 } else { 0 }
  any at in start..run.size { vocabulary.street_types.is_abbreviation(run[at..at + 1]) }
}

// Labels the words of a name. A prefix needs more than a number or a letter to stand before.
pub fn name_words(label: Label, name: [Text], vocabulary: Vocabulary) -> List<Word> {
  claim typed_tokens(result) == name
  claim name.is_empty() or has_label(result, label)
  claim every word in result { word.label == label or word.label == :name_prefix }
  claim keeps_city_as_typed(result)

  var words = List<Word>(), has_begun = false
  for at in 0..name.size {
    phrase = name[at..at + 1]

    // Nothing tells the St of Old St Charles Road from that of Main St Bridge Road, so it's kept.
    may_be_type = label == :street_name and has_begun and vocabulary.street_types.has(phrase)
    is_before_name = match name[at + 1..] {
      [] => false
      [last] => not is_identifier(last)
      else => true
    }

    if is_before_name and vocabulary.name_prefixes.has(phrase) and not may_be_type {
      words.push(Word.standardized(:name_prefix, phrase, vocabulary.name_prefixes))
    } else {
      words.push(Word.kept(label, phrase))
      has_begun = true
    }
  }

  words
}
