// Makes the comparison key, which is the words of the mailing lines with minor differences folded
// away. It has no marks between parts, so two addresses match even if a missing comma made one of
// them split in the wrong place.

import unicode

import ./tokens { is_between_digits, is_number }
import ./vocabulary { Vocabulary }
import ./word { Word }

pub fn comparison_key(words: [Word], vocabulary: Vocabulary) -> Text {
  words.flat_map(word => terms(word, vocabulary)).join(" ")
}

fn terms(word: Word, vocabulary: Vocabulary) -> List<Text> {
  if word.label == :country { return [] }
  if word.label == :unit_word and vocabulary.alike_unit_words.has(word.text) { return ["#"] }
  if is_number(word.text) { return [closed_up(word.text)] }

  plain = without_accents(word.text).replace("'", "").replace("-", " ")
  is_name = word.label is :street_name | :city | :unrecognized
  plain.words().map(term => if is_name { name_term(term, vocabulary) } else { copy term })
}

// 4-B and 4 B are both 4B, but 12-14 isn't 1214.
fn closed_up(number: Str) -> Text {
  chars = number.char_list()
  var text = ""
  for at, c in chars {
    is_minus = c == '-' and at == 0
    if c is not ' ' | '-' | '#' or is_minus or is_between_digits(chars, at) { text.push_char(c) }
  }

  text
}

// Only the accents of Latin, Greek and Cyrillic go, since in other scripts a mark may be a vowel.
fn without_accents(text: Str) -> Text {
  unaccented = unicode.nfd(text).char_list().filter(c => c is not '\u{300}'..='\u{36f}')
  unicode.nfc(Text.from_chars(unaccented))
}

// The mailing lines keep a name as it was typed, but Ct St should still match Court St, and
// St-Denis should match Saint-Denis.
fn name_term(term: Str, vocabulary: Vocabulary) -> Text {
  as_type = vocabulary.street_types.standard([term]) else term
  without_accents(vocabulary.name_prefixes.standard([as_type]) else as_type)
}
