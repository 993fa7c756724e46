// The street types that may end a word, as Straße does in Hauptstraße.

import unicode

import ./digits { digits }
import ./numbers { number_in, numbers_in }
import ./terms { plain_terms, terms_of }
import ./tokens { is_number }
import ./word_table { TableError, WordTable, phrase_of }

// The longest spelling comes first. Like the key's terms, they have no accents.
pub type Endings { spellings: List<Text> }

// Each of `listed` stands for every spelling of its type.
pub fn Endings.new(listed: [Text], type_rows: [List<Text>]) -> Endings fails TableError {
  types = WordTable(type_rows)
  phrases = type_rows.flatten().map(spelling => phrase_of(spelling))

  var spellings = List<Text>()
  for entry in listed {
    typed = tokens.tokenize(entry)
    if not types.has(typed) { fail :not_a_street_type(entry) }
    for phrase in phrases {
      if types.are_synonyms(phrase, typed) { spellings.push_unique(terms_of(phrase).join("")) }
    }
  }

  Endings { spellings: spellings.sorted_by(spelling => -spelling.size) }
}

pub fn Endings.is_empty(self) -> Bool { @spellings.is_empty() }

// Cuts a term before the longest spelling that it ends in, if other letters come first.
fn Endings.cut(self, term: Str) -> (Str, Str)? {
  claim if result is some((start, end)) { term == start + end and end.size > 0 }

  ending = try @spellings.first_where(spelling => spelling != "" and term.ends_with(spelling))
  stem = try term.strip_suffix(ending)
  if unicode.split_suffix_where(stem, c => not unicode.is_letter(c)).0.is_empty() { return none }
  (stem, ending[..])
}

// Returns the words that a term counts as. What's left of FELDWEGSTR is split in turn, since it
// would be if it were typed apart.
pub fn Endings.split(self, term: Str) -> List<Text> {
  claim numbers_in(result) == number_in(term)

  if is_number(term) { return [term] }

  var stem = term, parts = List<Text>()
  while @cut(stem) is some((start, ending)) {
    invariant digits(stem).size == 0 and every part in parts { digits(part).size == 0 }
    decreases stem.size

    parts.push(ending)
    stem = start
  }

  parts.push(stem)
  parts.reversed()
}

// Cuts a word, which may have accents and hyphens, into its ending and the terms before that.
pub fn Endings.cut_word(self, word: Str) -> (List<Text>, Text)? {
  claim if result is some((stem, ending)) {
    digits(word).size == 0 and numbers_in(stem).size == 0 and digits(ending).size == 0
  }

  if @is_empty() or is_number(word) { return none }

  var parts = plain_terms(word)
  last = try parts.pop()
  if @spellings.has(last) { return (parts, last) }
  (start, end) = try @cut(last)
  parts.push(start)
  (parts, end)
}
