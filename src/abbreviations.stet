// Tells an abbreviation from a full name, by the other spellings in its row.

import unicode

import ./terms { terms_of }

// As in XING and FRNT.
const most_letters_in_code = 4

// A spelling's words, with nothing but their letters.
pub type Spelling { words: List<Text>, letters: List<Char> }

pub fn Spelling.new(phrase: [Text]) -> Spelling {
  words = terms_of(phrase).map(term => Text.from_chars(term.chars.filter(unicode.is_letter)))
  Spelling { letters: words.join("").char_list(), words }
}

// An abbreviation leaves letters out of a longer spelling's words. So Washington isn't one of
// Washington State or of Evergreen State. `standard` is their row's standard form.
pub fn Spelling.abbreviates(self, longer: Spelling, standard: Spelling) -> Bool {
  left_out = longer.letters.size - @letters.size
  if left_out <= 0 or @is_whole_in(longer) { return false }

  // One letter only makes another spelling, as in Harbor and Harbour.
  if @letters.size > most_letters_in_code { return left_out > 1 and @has_letters_from(longer) }

  // A code may have letters of its own, as PQ does for Québec.
  @letters.size <= standard.letters.size or @has_letters_from(longer)
}

// Whether it's some whole words of the other, as Northwest is of North by West.
fn Spelling.is_whole_in(self, other: Spelling) -> Bool {
  var beginnings: List<Text> = [""]
  whole = @words.join("")
  for word in other.words {
    longer = beginnings.map(each => each + word).filter(each => whole.starts_with(each))
    for each in longer { beginnings.push_unique(each) }
  }

  beginnings.has(whole)
}

// Whether the other has all of its letters, in order.
fn Spelling.has_letters_from(self, other: Spelling) -> Bool {
  var rest = @letters[..]
  for letter in other.letters {
    if rest.first() == letter { rest = rest[1..] }
  }

  rest.is_empty()
}
