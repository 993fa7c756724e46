// The spellings that the key treats as one, whatever their words were taken to mean.

import unicode

import ./tokens { is_between_digits, is_number }

// Splits a word's text into terms, which have no accents or apostrophes, and no hyphens in names.
pub fn plain_terms(text: Str) -> List<Text> {
  if is_number(text) { return [closed_up(text)] }
  without_accents(text).replace("'", "").replace("-", " ").words().map(term => copy term)
}

// 4-B and 4 B are both 4B, but 12-14 isn't 1214.
fn closed_up(number: Str) -> Text {
  chars = number.char_list()
  var text = ""
  for at, c in chars {
    is_minus = c == '-' and at == 0
    if c is not ' ' | '-' | '#' or is_minus or is_between_digits(chars, at) { text.push_char(c) }
  }

  text
}

// Only the accents of Latin, Greek and Cyrillic go, since in other scripts a mark may be a vowel.
fn without_accents(text: Str) -> Text {
  if text.is_ascii() { return text }

  unaccented = unicode.nfd(text).char_list().filter(c => c is not '\u{300}'..='\u{36f}')
  unicode.nfc(Text.from_chars(unaccented))
}

type Phrase = List<Text>

// Single terms are replaced before phrases, so that listing North East covers N East too.
pub type Synonyms { terms: Replacements, phrases: Replacements }

pub fn Synonyms.new(rows: [List<Text>]) -> Synonyms {
  plain_rows = rows.map(row => row.map(spelling => phrase_of(spelling)))

  var terms = Replacements {}, phrases = Replacements {}
  for row in plain_rows { terms.add_row(row.filter(phrase => phrase.size == 1)) }
  for row in plain_rows { phrases.add_row(row.map(phrase => terms.applied_to(phrase))) }
  Synonyms { terms, phrases }
}

fn phrase_of(spelling: Str) -> Phrase {
  tokens.segments(spelling).flatten().flat_map(token => plain_terms(token))
}

// Returns the terms of some words, with one spelling in place of all its synonyms.
pub fn Synonyms.folded(self, words: [Text]) -> List<Text> {
  @phrases.applied_to(@terms.applied_to(words.flat_map(text => plain_terms(text))))
}

type Replacements { standards: Map<Phrase, Phrase> = Map(), longest_phrase: Size = 0 }

// Rows that share a spelling are merged. St may be Street or Saint, so all three have to match.
fn Replacements.add_row(edit self, row: [Phrase]) {
  merged = row.filter_map(phrase => copy @standards.get(phrase))
  standard = merged.first() else row.first() else return
  if not merged.is_empty() {
    for _, edit earlier in @standards {
      if merged.has(earlier) { earlier = standard }
    }
  }

  for phrase in row {
    @standards[phrase] = standard
    @longest_phrase = max(@longest_phrase, phrase.size)
  }
}

fn Replacements.applied_to(self, terms: [Text]) -> List<Text> {
  var replaced = List<Text>(), done = 0
  for at in 0..terms.size {
    if at < done { continue }
    (size, standard) = @longest_match(terms[at..]) else (1, terms[at..at + 1])
    replaced.extend(standard)
    done = at + size
  }

  replaced
}

// Returns the size of the longest listed phrase that `terms` starts with, and what replaces it.
fn Replacements.longest_match(self, terms: [Text]) -> (Size, [Text])? {
  for size in reverse 1..min(@longest_phrase, terms.size) + 1 {
    if @standards.get(terms[..size]) is some(standard) { return (size, standard[..]) }
  }

  none
}
