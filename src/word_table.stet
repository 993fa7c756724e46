// One of the user's word tables, indexed so that any spelling finds its standard form.

import ./abbreviations { Spelling }
import ./digits { digits }
import ./numbers { no_numbers_in_joined, numbers_in }
import ./terms { may_have_marks, terms_of }
import ./tokens { is_number }

// As in USA and NSW.
const most_initials = 3

pub type TableError =
  | empty_row
  | blank_spelling
  | has_digit(Text)
  | two_meanings(Text)
  | bad_postal_pattern(Text)
  | not_a_unit_word(Text)
  | not_a_street_type(Text)
  | not_a_region(Text)
  | bad_postal_code(Text)

pub TableError is Shown {
  fn text(self) -> Text {
    match self {
      :empty_row => "a table has an empty row"
      :blank_spelling => "a table has a spelling with no words in it"
      :has_digit(spelling) => "a table's spellings can't have digits, as {spelling} does"
      :two_meanings(spelling) => "a table gives {spelling} two standard forms"
      :bad_postal_pattern(pattern) => "{pattern} isn't a postal code pattern, such as A9A 9A9"
      :not_a_unit_word(spelling) => "{spelling} isn't in the table of unit words"
      :not_a_street_type(spelling) => "{spelling} isn't in the table of street types"
      :not_a_region(spelling) => "{spelling} isn't in the table of regions"
      :bad_postal_code(code) => "{code} isn't a postal code, or the part before its hyphen or space"
    }
  }
}

type Entry { standard: Text, is_abbreviation: Bool }

// A spelling may be a phrase of several tokens, such as NEW YORK. It's also found with other
// accents, apostrophes or hyphens, so that what the key ignores can't change an address's reading.
pub type WordTable { entries: Map<List<Text>, Entry>, longest_phrase: Size }
  claim every phrase, entry in @entries {
    digits(phrase.join(" ")).size == 0 and digits(entry.standard).size == 0
  }

// Returns one row for each standard form, with the rows and their other spellings sorted. So what's
// built from them can't depend on how the user split or ordered them.
pub fn merged_rows(rows: [List<Text>]) -> List<List<Text>> fails TableError {
  var merged = Map<List<Text>, List<Text>>()
  for row in rows {
    standard = row.first() else fail :empty_row
    merged.get_or_insert(phrase_of(standard), [standard]).extend(row[1..])
  }

  for _, edit row in merged {
    if row.size > 1 { row[1..].sort() }
  }

  merged.entry_list().sorted_by(entry => entry.key[..]).map(entry => entry.value)
}

// Each row is a standard form, followed by the other ways of typing it.
pub fn WordTable.new(rows: [List<Text>]) -> WordTable fails TableError {
  var entries = Map<List<Text>, Entry>(), longest_phrase: Size = 0
  for row in merged_rows(rows) {
    phrases = row.map(spelling => phrase_of(spelling))
    standard = phrases.first()?.join(" ") else fail :empty_row
    spellings = phrases.map(phrase => Spelling(phrase))
    for at, phrase in phrases {
      spelling = phrase.join(" ")
      if entries.get(phrase) is some(earlier) and earlier.standard != standard {
        fail :two_meanings(spelling)
      }

      is_abbreviation = spellings.any(other => spellings[at].abbreviates(other, spellings[0]))
      entries[phrase] = Entry { standard, is_abbreviation }
      longest_phrase = max(longest_phrase, phrase.size)
    }
  }

  var words = WordTable { entries, longest_phrase }
  words.add_spellings(phrase => terms_of(phrase))
  words
}

// Lets a short first word be typed as initials with spaces, as in "P. O. Box" and "D. C.". That
// isn't done for a direction, since the N E of "Elm St N E" is no region.
pub fn WordTable.with_initials(take self, directions: WordTable) -> WordTable {
  @add_spellings(phrase => match phrase {
    [first, ..] if first.char_count() <= most_initials and not directions.has(phrase) => {
      first.char_list().map(c => "{c}") + phrase[1..]
    }
    else => phrase
  })

  self
}

// Lets each spelling be typed another way too, unless that has a meaning already or could have two.
fn WordTable.add_spellings(edit self, respelled: pure fn([Text]) -> List<Text>) {
  listed = copy @entries
  var meanings = Map<List<Text>, Set<Text>>()
  for phrase, entry in listed {
    meanings.get_or_insert(respelled(phrase), Set()).add(entry.standard)
  }

  for phrase, entry in listed {
    other = respelled(phrase)
    is_clear = not listed.has(other) and meanings.get(other)?.size == 1
    if is_clear and not other.is_empty() and not is_number(other.join(" ")) {
      @entries[other] = entry
      @longest_phrase = max(@longest_phrase, other.size)
    }
  }
}

fn WordTable.entry(self, phrase: [Text]) -> read Entry? {
  claim if result is some(entry) {
    digits(phrase.join(" ")).size == 0 and digits(entry.standard).size == 0
  }

  if phrase.size > @longest_phrase { return none }
  if @entries.get(phrase) is some(entry) { return entry }
  if not phrase.any(token => may_have_marks(token)) or is_number(phrase.join(" ")) { return none }
  @entries.get(terms_of(phrase))
}

pub fn phrase_of(spelling: Str) -> List<Text> fails TableError {
  claim if succeeds { digits(result.join(" ")).size == 0 }
  claim if succeeds { numbers_in(result).size == 0 }

  phrase = tokens.tokenize(spelling)
  if phrase.is_empty() { fail :blank_spelling }

  // Such a row could add digits to an address, or take them away.
  if is_number(phrase.join(" ")) { fail :has_digit(spelling) }
  proof no_numbers_in_joined(phrase)
  phrase
}

pub fn WordTable.standard(self, phrase: [Text]) -> Text? {
  claim if result is some(text) { digits(text) == digits(phrase.join(" ")) }
  claim if result is some(text) { digits(text).size == 0 }

  @entry(phrase)?.standard
}

pub fn WordTable.has(self, phrase: [Text]) -> Bool { @entry(phrase) is not none }

pub fn WordTable.are_synonyms(self, a: [Text], b: [Text]) -> Bool {
  @has(a) and @standard(a) == @standard(b)
}

pub fn WordTable.is_abbreviation(self, phrase: [Text]) -> Bool {
  @entry(phrase) is some(entry) and entry.is_abbreviation
}

// Returns the number of tokens in the longest spelling that `run` starts with.
pub fn WordTable.match_start(self, run: [Text]) -> Size? {
  claim if result is some(size) { 0 < size <= run.size }

  for size in reverse 1..min(@longest_phrase, run.size) + 1 {
    if @has(run[..size]) { return size }
  }

  none
}

// Returns the number of tokens in the longest spelling that `run` ends with.
pub fn WordTable.match_end(self, run: [Text]) -> Size? {
  claim if result is some(size) { 0 < size <= run.size }
  claim if result is some(size) { digits(run[run.size - size..].join(" ")).size == 0 }

  for size in reverse 1..min(@longest_phrase, run.size) + 1 {
    if @has(run[run.size - size..]) { return size }
  }

  none
}

pub fn WordTable.starts(self, run: [Text]) -> Bool { @match_start(run) is not none }

pub fn WordTable.ends(self, run: [Text]) -> Bool { @match_end(run) is not none }

pub fn WordTable.occurs_in(self, run: [Text]) -> Bool {
  any at in 0..run.size { @starts(run[at..]) }
}
