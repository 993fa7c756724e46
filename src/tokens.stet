// Splits typed text into tokens, which are its words in capitals and without stray punctuation.

import unicode

import ./digits { digits }

// Returns the tokens of each segment, which is a stretch of text between commas or line ends.
// No segment is empty.
pub fn segments(typed: Str) -> List<List<Text>> {
  visible = Text.from_chars(typed.char_list().filter(c => not is_invisible(c)))

  // NFKC would be wrong here, as it runs the digits of 12½ together.
  capitals = unicode.nfc(unicode.upper(unicode.nfc(visible)))

  var found = List<List<Text>>()
  for stretch in unicode.split_where(capitals, ends_segment) {
    tokens = unicode.words(respaced(stretch.char_list())).map(word => without_loose_dashes(word))

    // A dash that stood alone is now empty, and separates segments as a comma does.
    for segment in tokens.split_where(token => token.is_empty()) {
      if not segment.is_empty() { found.push(segment) }
    }
  }

  found
}

// A dash just before a digit stays, since floor -1 isn't floor 1.
fn without_loose_dashes(word: Str) -> Text {
  if word.bytes is ['-', '0'..='9', ..] { word.trim_end_chars("-") } else { word.trim_chars("-") }
}

// Soft hyphens, zero-width spaces and direction marks come along with pasted text. The joiners
// U+200C and U+200D aren't here, since some scripts spell with them.
fn is_invisible(c: Char) -> Bool {
  c is '\u{ad}' | '\u{200b}' | '\u{200e}' | '\u{200f}' | '\u{202a}'..='\u{202e}' | '\u{feff}'
}

fn ends_segment(c: Char) -> Bool {
  c is ',' | ';' | '(' | ')' | '\n' | '\r' | '\u{85}' | '\u{2028}' | '\u{2029}' | '،' | '、' | '，'
}

// Rewrites punctuation so that only white space separates the tokens.
fn respaced(chars: [Char]) -> Text {
  var text = ""
  for at, c in chars {
    match c {
      '.' | ':' if is_between_digits(chars, at) => text.push_char(c)
      '.' if is_initial(chars, at - 1) and is_initial(chars, at + 1) => {}
      '.' | ':' | '"' | '“' | '”' => text.push(' ')
      '#' => text.add(" # ")
      '‘' | '’' => text.add("'")
      else => match unicode.category(c) {
        :dash_punctuation => text.push('-')
        :control => text.push(' ')
        else => text.push_char(c)
      }
    }
  }

  text
}

pub fn is_between_digits(chars: [Char], at: Size) -> Bool {
  0 < at < chars.size - 1 and unicode.is_digit(chars[at - 1]) and unicode.is_digit(chars[at + 1])
}

// Whether a letter stands alone here, as each one in "N.W." does.
fn is_initial(chars: [Char], at: Int) -> Bool {
  c = chars.get(at) else return false
  unicode.is_letter(c) and not is_in_word(chars.get(at - 1)) and not is_in_word(chars.get(at + 1))
}

fn is_in_word(neighbor: Char?) -> Bool {
  neighbor is some(c) and (unicode.is_letter(c) or unicode.is_digit(c) or c is '\'' | '‘' | '’')
}

// Any token with a digit counts as a number, such as 12, 4B, 1/2 or N6W23001.
pub fn is_number(token: Str) -> Bool {
  claim result or digits(token).size == 0

  token.bytes.any(c => c.is_digit()) or (not token.is_ascii() and token.chars.any(unicode.is_digit))
}

pub fn is_lone_letter(token: Str) -> Bool {
  token.char_count() == 1 and token.chars.all(unicode.is_letter)
}

// Whether a token could pick out one road or unit, as in Highway 66 or Suite B.
pub fn is_identifier(token: Str) -> Bool { is_number(token) or is_lone_letter(token) }

// Whether a token is digits and then a word's ending, as in 5TH or 2ÈME.
pub fn looks_ordinal(token: Str) -> Bool {
  (number, ending) = unicode.split_prefix_where(token, unicode.is_digit)
  not number.is_empty() and ending.char_count() >= 2 and ending.chars.all(unicode.is_letter)
}

pub fn is_plain_number(token: Str) -> Bool { is_number(token) and not looks_ordinal(token) }

pub fn is_fraction(token: Str) -> Bool {
  token.char_list() is ['1'..='9', '/', '1'..='9'] | ['¼' | '½' | '¾']
}
