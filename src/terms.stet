// Takes the minor differences out of a word's spelling, for the key and for the word tables.

import unicode

import ./digits { digits, have_no_digits }
import ./numbers {
  is_ordinal, number_in, numbers_in, same_number, with_fractions_written_out, without_signs,
  writes_out_fractions, written_out,
}
import ./tokens { is_common_fraction, is_number, looks_ordinal }

// Splits a word's text into terms, which have no accents or apostrophes, and no hyphens in names.
pub fn plain_terms(text: Str) -> List<Text> {
  claim numbers_in(result) == number_in(text)
  claim is_number(text) or have_no_digits(result)

  if is_number(text) { return [closed_up(text)] }
  plain = without_marks(text).replace("'", "").replace("`", "").replace("-", " ")
  prove digits(plain).size == 0
  terms = plain.words().map(term => copy term)
  prove every term in terms { digits(term).size == 0 }
  terms
}

// A quick test that's true of any word whose terms aren't just the word itself.
pub fn may_have_marks(word: Str) -> Bool { word.bytes.any(c => c >= 0x80 or c is '\'' | '`' | '-') }

// 2ÈME is 2EME. Other numbers keep their accents, since 12Å and 12A may be neighbors.
pub fn with_plain_ordinal(text: Str) -> Text {
  claim digits(result) == digits(text)
  claim if text.is_ascii() or not is_ordinal(text.char_list()) { result == text }

  if text.is_ascii() or not looks_ordinal(text) { return text }
  without_marks(text)
}

// 12½ and 12-1/2 are 12 1/2. A space keeps the fraction apart, since 121/2 may be another house.
pub fn with_plain_fractions(number: Str) -> Text {
  claim writes_out_fractions(result, number)

  chars = number.char_list()
  var plain = List<Char>()
  for at, c in chars {
    invariant without_signs(plain.map(each => Int(u32(each))))
      == without_signs(with_fractions_written_out(chars[..at].map(each => Int(u32(each)))))

    joins_fraction = c == '-' and at > 0 and starts_with_fraction(chars[at + 1..])
    if joins_fraction { plain.push(' ') } else { plain.append(spaced_out(c)) }
  }

  Text.from_chars(plain)
}

fn spaced_out(c: Char) -> List<Char> {
  claim without_signs(result.map(each => Int(u32(each)))) == without_signs(written_out(Int(u32(c))))

  match c {
    '¼' => [' ', '1', '/', '4', ' ']
    '½' => [' ', '1', '/', '2', ' ']
    '¾' => [' ', '3', '/', '4', ' ']
    else => [c]
  }
}

fn starts_with_fraction(chars: [Char]) -> Bool {
  end = chars.find_where(c => not unicode.is_digit(c) and c != '/') else chars.size
  is_common_fraction(Text.from_chars(chars[..end]))
}

// 4-B and 4 B are both 4B, but 12-14 and 12--14 aren't 1214.
fn closed_up(number: Str) -> Text {
  claim number_in(result) == number_in(number)

  chars = number.char_list()
  var kept = List<Char>()
  for at, c in chars {
    invariant without_signs(kept.map(each => Int(u32(each))))
      == without_signs(chars[..at].map(each => Int(u32(each))))

    is_minus = c == '-' and at == 0
    parts_digits = kept.last() is some(previous)
      and unicode.is_digit(previous)
      and chars.get(at + 1) is some(next)
      and unicode.is_digit(next)

    if c is not ' ' | '-' | '#' or is_minus or parts_digits { kept.push(c) }
  }

  text = Text.from_chars(kept)
  proof same_number(text, number)
  text
}

fn without_marks(text: Str) -> Text {
  claim digits(result) == digits(text)

  if text.is_ascii() { return text }

  // A few capitals, such as ẞ, aren't what their own small letters turn into.
  letters = unicode.nfd(unicode.upper(unicode.lower(text))).char_list().filter(c => not is_mark(c))
  plain = unicode.nfc(Text.from_chars(letters))

  // No accent hides a digit today, but Unicode's tables are outside the proof.
  has_same_digits = plain.bytes.filter(c => c.is_digit()) == text.bytes.filter(c => c.is_digit())
  if has_same_digits { plain } else { text }
}

// Only the accents of Latin, Greek and Cyrillic count, since in other scripts a mark may be a
// vowel. The rest are typed for apostrophes.
fn is_mark(c: Char) -> Bool { c is '\u{300}'..='\u{36f}' | '´' | 'ʻ' | 'ʼ' }

pub fn terms_of(words: [Text]) -> List<Text> {
  claim numbers_in(result) == numbers_in(words)

  words.flat_map(text => plain_terms(text))
}
