// The spellings that the key treats as one, whatever their words were taken to mean.

import unicode

import ./digits { digits }
import ./numbers { number_in, numbers_in, same_number, without_signs }
import ./tokens { is_number }
import ./word_table { TableError }

// Splits a word's text into terms, which have no accents or apostrophes, and no hyphens in names.
pub fn plain_terms(text: Str) -> List<Text> {
  claim numbers_in(result) == number_in(text)

  if is_number(text) { return [closed_up(text)] }
  plain = without_accents(text).replace("'", "").replace("-", " ")
  prove digits(plain).size == 0
  terms = plain.words().map(term => copy term)
  prove every term in terms { digits(term).size == 0 }
  terms
}

// 4-B and 4 B are both 4B, but 12-14 and 12--14 aren't 1214.
fn closed_up(number: Str) -> Text {
  claim number_in(result) == number_in(number)

  chars = number.char_list()
  var kept = List<Char>()
  for at, c in chars {
    invariant without_signs(kept.map(each => Int(u32(each))))
      == without_signs(chars[..at].map(each => Int(u32(each))))

    is_minus = c == '-' and at == 0
    parts_digits = kept.last() is some(previous)
      and unicode.is_digit(previous)
      and chars.get(at + 1) is some(next)
      and unicode.is_digit(next)

    if c is not ' ' | '-' | '#' or is_minus or parts_digits { kept.push(c) }
  }

  text = Text.from_chars(kept)
  proof same_number(text, number)
  text
}

// Only the accents of Latin, Greek and Cyrillic go, since in other scripts a mark may be a vowel.
fn without_accents(text: Str) -> Text {
  claim digits(result).size == 0 or digits(text).size > 0

  if text.is_ascii() { return text }

  unaccented = unicode.nfd(text).char_list().filter(c => c is not '\u{300}'..='\u{36f}')
  plain = unicode.nfc(Text.from_chars(unaccented))

  // No accent hides a digit today, but Unicode's tables are outside the proof.
  if is_number(plain) { text } else { plain }
}

type Phrase = List<Text>

// Single terms are replaced before phrases, so that listing North East covers N East too.
pub type Synonyms { terms: Replacements, phrases: Replacements }

pub fn Synonyms.new(rows: [List<Text>]) -> Synonyms fails TableError {
  plain_rows = rows.map(row => row.map(spelling => phrase_of(spelling)))

  var terms = Replacements {}, phrases = Replacements {}
  for row in plain_rows { terms.add_row(row.filter(phrase => phrase.size == 1)) }
  for row in plain_rows { phrases.add_row(row.map(phrase => terms.applied_to(phrase))) }
  Synonyms { terms, phrases }
}

fn phrase_of(spelling: Str) -> Phrase fails TableError {
  claim if succeeds { numbers_in(result).size == 0 }

  terms_of(word_table.phrase_of(spelling))
}

fn terms_of(words: [Text]) -> List<Text> {
  claim numbers_in(result) == numbers_in(words)

  words.flat_map(text => plain_terms(text))
}

spec fn has_no_numbers(row: [Phrase]) -> Bool {
  every phrase in row { numbers_in(phrase).size == 0 }
}

// Returns the terms of some words, with one spelling in place of all its synonyms.
pub fn Synonyms.folded(self, words: [Text]) -> List<Text> {
  claim numbers_in(result) == numbers_in(words)

  @phrases.applied_to(@terms.applied_to(terms_of(words)))
}

type Replacements { standards: Map<Phrase, Phrase> = Map(), longest_phrase: Size = 0 }
  claim every phrase, standard in @standards {
    numbers_in(phrase).size == 0 and numbers_in(standard).size == 0
  }

// Rows that share a spelling are merged. St may be Street or Saint, so all three have to match.
fn Replacements.add_row(edit self, row: [Phrase]) {
  proved require has_no_numbers(row)

  merged = row.filter_map(phrase => copy @standards.get(phrase))
  standard = merged.first() else row.first() else return
  if not merged.is_empty() {
    for _, edit earlier in @standards {
      if merged.has(earlier) { earlier = standard }
    }
  }

  for phrase in row {
    @standards[phrase] = standard
    @longest_phrase = max(@longest_phrase, phrase.size)
  }
}

fn Replacements.applied_to(self, terms: [Text]) -> List<Text> {
  claim numbers_in(result) == numbers_in(terms)

  var replaced = List<Text>(), done = 0
  for at in 0..terms.size {
    invariant at <= done <= terms.size and numbers_in(replaced) == numbers_in(terms[..done])

    if at < done { continue }
    (size, standard) = @longest_match(terms[at..]) else (1, terms[at..at + 1])
    replaced.extend(standard)
    done = at + size
  }

  replaced
}

// Returns the size of the longest listed phrase that `terms` starts with, and what replaces it.
fn Replacements.longest_match(self, terms: [Text]) -> (Size, [Text])? {
  claim if result is some((size, standard)) {
    0 < size <= terms.size and numbers_in(standard) == numbers_in(terms[..size])
  }

  for size in reverse 1..min(@longest_phrase, terms.size) + 1 {
    if @standards.get(terms[..size]) is some(standard) { return (size, standard[..]) }
  }

  none
}
