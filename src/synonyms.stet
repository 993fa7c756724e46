// The spellings that the key treats as one, whatever their words were taken to mean.

import ./endings { Endings }
import ./numbers { numbers_in }
import ./terms { terms_of }
import ./word_table { TableError, phrase_of }

type Phrase = List<Text>

// Single terms are replaced before phrases, so that listing North East covers N East too.
pub type Synonyms { pub readonly endings: Endings, terms: Replacements, phrases: Replacements }

pub fn Synonyms.new(rows: [List<Text>], take endings: Endings) -> Synonyms fails TableError {
  plain_rows = rows.map(row => row.map(spelling => terms_of_spelling(spelling)))

  var terms = Replacements {}, phrases = Replacements {}
  for row in plain_rows { terms.add_row(row.filter(phrase => phrase.size == 1)) }
  for row in plain_rows {
    var spellings = row.map(phrase => with_endings_apart(phrase, endings, terms))

    // If Landstraße is a type itself, Landstr and Land Straße have to match it.
    if not endings.is_empty() {
      spellings += row.map(phrase => with_endings_apart(phrase, endings, Replacements {}))
    }

    phrases.add_row(spellings.map(phrase => terms.applied_to(phrase)))
  }

  Synonyms { endings, terms, phrases }
}

// A term that's `listed` is left whole, so that it still finds its synonyms.
fn with_endings_apart(take terms: Phrase, endings: Endings, listed: Replacements) -> Phrase {
  claim numbers_in(result) == numbers_in(old terms)

  if endings.is_empty() { return terms }

  var apart = List<Text>()
  for at, term in terms {
    if listed.standards.has(terms[at..at + 1]) {
      apart.push(term)
    } else {
      apart += endings.split(term)
    }
  }

  apart
}

fn terms_of_spelling(spelling: Str) -> Phrase fails TableError {
  claim if succeeds { numbers_in(result).size == 0 }

  terms_of(phrase_of(spelling))
}

spec fn has_no_numbers(row: [Phrase]) -> Bool {
  every phrase in row { numbers_in(phrase).size == 0 }
}

// Returns the terms of some words, with one spelling in place of all its synonyms.
pub fn Synonyms.folded(self, words: [Text]) -> List<Text> {
  claim numbers_in(result) == numbers_in(words)

  @folded_phrases(@folded_terms(words))
}

// The first half of folding, in which no word depends on its neighbors.
pub fn Synonyms.folded_terms(self, words: [Text]) -> List<Text> {
  claim numbers_in(result) == numbers_in(words)

  @terms.applied_to(with_endings_apart(terms_of(words), @endings, @terms))
}

pub fn Synonyms.folded_phrases(self, terms: [Text]) -> List<Text> { @phrases.applied_to(terms) }

// The most terms that may be folded into one.
pub fn Synonyms.longest_phrase(self) -> Size { max(@phrases.longest_phrase, 1) }

type Replacements { standards: Map<Phrase, Phrase> = Map(), longest_phrase: Size = 0 }
  claim every phrase, standard in @standards {
    numbers_in(phrase).size == 0 and numbers_in(standard).size == 0
  }

// Rows that share a spelling are merged. St may be Street or Saint, so all three have to match.
fn Replacements.add_row(edit self, row: [Phrase]) {
  proved require has_no_numbers(row)

  merged = row.filter_map(phrase => copy @standards.get(phrase))
  standard = merged.first() else row.first() else return
  if not merged.is_empty() {
    for _, edit earlier in @standards {
      if merged.has(earlier) { earlier = standard }
    }
  }

  for phrase in row {
    @standards[phrase] = standard
    @longest_phrase = max(@longest_phrase, phrase.size)
  }
}

fn Replacements.applied_to(self, terms: [Text]) -> List<Text> {
  claim numbers_in(result) == numbers_in(terms)

  var replaced = List<Text>(), done = 0
  for at in 0..terms.size {
    invariant at <= done <= terms.size and numbers_in(replaced) == numbers_in(terms[..done])

    if at < done { continue }
    (size, standard) = @longest_match(terms[at..]) else (1, terms[at..at + 1])
    replaced.extend(standard)
    done = at + size
  }

  replaced
}

// Returns the size of the longest listed phrase that `terms` starts with, and what replaces it.
fn Replacements.longest_match(self, terms: [Text]) -> (Size, [Text])? {
  claim if result is some((size, standard)) {
    0 < size <= terms.size and numbers_in(standard) == numbers_in(terms[..size])
  }

  for size in reverse 1..min(@longest_phrase, terms.size) + 1 {
    if @standards.get(terms[..size]) is some(standard) { return (size, standard[..]) }
  }

  none
}
