// Splits typed text into tokens, which are its words in capitals and without stray punctuation.

import unicode

import ./content {
  content, content_by_chars, content_of_char, content_of_chars, content_of_segments,
  content_of_tokens, loses_only_lone_marks, splitting_keeps,
}
import ./digits { digits }
import ./numbers { is_ordinal }

// Returns the tokens of each segment, which is a stretch of text between separators, such as
// commas or line ends. No segment is empty.
pub fn segments(typed: Str) -> List<List<Text>> {
  claim content_of_segments(result) == typed_content(typed)

  chars = in_capitals(typed).char_list()
  lines = chars.split_where(c => c == '\n')

  var found = List<List<Text>>()
  for at, line in lines {
    invariant content_of_segments(found) == lines[..at].flat_map(each => content_of_line(each))

    found.append(between_separators(without_separating_marks(all_tokens(line), line)))
  }

  found
}

// Returns all of a text's tokens, whatever separators are between them.
pub fn tokenize(typed: Str) -> List<Text> { segments(typed).flatten() }

// Returns the segments that the text would have if parentheses didn't separate them.
pub fn segments_across_parentheses(typed: Str) -> List<List<Text>> {
  segments(typed.replace("(", " ").replace(")", " "))
}

// All that was typed, in capitals, apart from spaces, separators and stray punctuation.
pub spec fn typed_content(typed: Str) -> [Int] {
  opaque
  in_capitals(typed).char_list().split_where(c => c == '\n').flat_map(each => content_of_line(each))
}

// The claims of the two functions that this calls say what's left out.
spec fn content_of_line(line: [Char]) -> [Int] {
  content_of_tokens(without_separating_marks(all_tokens(line), line))
}

// An empty token stands for a separator.
fn all_tokens(chars: [Char]) -> List<Text> {
  claim content_of_tokens(result) == content_of_chars(chars)

  stretches = chars.split_where(ends_segment)
  proof splitting_keeps(chars, ends_segment, c => content_of_char(c))

  var found = List<Text>()
  for at, stretch in stretches {
    invariant content_of_tokens(found) == stretches[..at].flat_map(each => content_of_chars(each))

    found.append(tokens_in(stretch))
    found.push("")
  }

  found
}

// A slash or a middle dot that stands alone is a separator too. But a slash that begins its line
// has no space before it, and may have been printed there from "Apt 4 / 5".
fn without_separating_marks(take tokens: List<Text>, line: [Char]) -> List<Text> {
  claim loses_only_lone_marks(result, old tokens)

  for at in 0..tokens.size {
    if at == 0 and line is ['/', ..] { continue }
    if tokens[at] == "·" or (tokens[at] == "/" and not joins_pair(tokens, at)) { tokens[at] = "" }
  }

  tokens
}

// Whether a token is between two numbers or two lone letters, as in "4 / 12 Elm St" and "c / o".
fn joins_pair(tokens: [Text], at: Size) -> Bool {
  sides = [(tokens.get(at - 1) else return false)[..], (tokens.get(at + 1) else return false)[..]]
  sides.all(token => is_number(token) or is_fraction(token))
    or sides.all(token => is_lone_letter(token))
}

// Returns the text in capitals and in one normal form, without its invisible characters.
pub fn in_capitals(typed: Str) -> Text {
  claim if typed.is_ascii() { result == typed.upper_ascii() }

  if typed.is_ascii() { return typed.upper_ascii() }
  visible = Text.from_chars(typed.char_list().filter(c => not is_invisible(c)))

  // NFKC would be wrong here, as it runs the digits of 12½ together.
  unicode.nfc(unicode.upper(unicode.nfc(visible)))
}

// A dash that stands alone gives an empty token.
fn tokens_in(stretch: [Char]) -> List<Text> {
  claim content_of_tokens(result) == content_of_chars(stretch)

  chars = respaced(stretch)
  words = chars.split_where(c => c.is_space())
  proof splitting_keeps(chars, c => c.is_space(), c => content_of_char(c))

  var tokens = List<Text>()
  for at, word in words {
    invariant content_of_tokens(tokens) == words[..at].flat_map(each => content_of_chars(each))

    if word.is_empty() { continue }
    kept = without_loose_dashes(word)
    token = Text.from_chars(kept)
    proof content_by_chars(token, kept)
    tokens.push(token)
  }

  tokens
}

fn between_separators(tokens: [Text]) -> List<List<Text>> {
  claim content_of_segments(result) == content_of_tokens(tokens)

  parts = tokens.split_where(token => token.is_empty())
  proof splitting_keeps(tokens, token => token.is_empty(), token => content(token))

  var found = List<List<Text>>()
  for at, part in parts {
    invariant content_of_segments(found) == parts[..at].flat_map(each => content_of_tokens(each))

    if not part.is_empty() { found.push(part) }
  }

  found
}

// A dash just before a digit stays, since floor -1 isn't floor 1.
fn without_loose_dashes(word: [Char]) -> [Char] {
  claim content_of_chars(result) == content_of_chars(word)

  start = word.find_where(c => c != '-') else return word[..0]
  last = word.find_last_where(c => c != '-') else return word[..0]
  if word is ['-', '0'..='9', ..] { word[..last + 1] } else { word[start..last + 1] }
}

// Soft hyphens, zero-width spaces and direction marks come along with pasted text. The joiners and
// Mongolian's vowel separator are left out, since some scripts spell with them.
fn is_invisible(c: Char) -> Bool {
  unicode.is_default_ignorable(c)
    and unicode.category(c) == :format
    and c is not '\u{200c}' | '\u{200d}' | '\u{180e}'
}

fn ends_segment(c: Char) -> Bool {
  c is ',' | ';' | '(' | ')' | '|' | '•' | '،' | '、' | '，'
    or c is '\n' | '\r' | '\u{85}' | '\u{2028}' | '\u{2029}'
}

// Rewrites punctuation so that only white space separates the tokens.
fn respaced(chars: [Char]) -> List<Char> {
  claim content_of_chars(result) == content_of_chars(chars)

  var spaced = List<Char>()
  for at, c in chars {
    invariant content_of_chars(spaced) == content_of_chars(chars[..at])

    match c {
      '.' | ':' if is_between_digits(chars, at) => spaced.push(c)
      '.' if is_initial(chars, at - 1) and is_initial(chars, at + 1) => {}
      '.' if parts_initial_from_slash(chars, at) => {}
      '.' | ':' | '"' | '“' | '”' => spaced.push(' ')
      '#' => spaced.extend([' ', '#', ' '])
      '‘' | '’' => spaced.push('\'')
      else => match unicode.category(c) {
        :dash_punctuation => spaced.push('-')
        :control => spaced.push(' ')
        else => spaced.push(c)
      }
    }
  }

  spaced
}

fn is_between_digits(chars: [Char], at: Size) -> Bool {
  0 < at < chars.size - 1 and unicode.is_digit(chars[at - 1]) and unicode.is_digit(chars[at + 1])
}

// Whether a letter stands alone here, as each one in "N.W." does.
fn is_initial(chars: [Char], at: Int) -> Bool {
  c = chars.get(at) else return false
  unicode.is_letter(c) and not is_in_word(chars.get(at - 1)) and not is_in_word(chars.get(at + 1))
}

// A space for the period of "C./ Mayor" would leave its slash alone, and make that a separator.
fn parts_initial_from_slash(chars: [Char], at: Size) -> Bool {
  chars.get(at + 1) == '/'
    and not is_in_word(chars.get(at + 2))
    and is_initial(chars, at - 1)
    and chars.get(at - 2) != '.'
}

fn is_in_word(neighbor: Char?) -> Bool {
  neighbor is some(c) and (unicode.is_letter(c) or unicode.is_digit(c) or c is '\'' | '‘' | '’')
}

// Any token with a digit counts as a number, such as 12, 4B, 1/2 or N6W23001.
pub fn is_number(token: Str) -> Bool {
  claim result or digits(token).size == 0

  token.bytes.any(c => c.is_digit()) or (not token.is_ascii() and token.chars.any(unicode.is_digit))
}

pub fn is_lone_letter(token: Str) -> Bool {
  token.char_count() == 1 and token.chars.all(unicode.is_letter)
}

pub fn is_letter_pair(token: Str) -> Bool {
  token.char_count() == 2 and token.chars.all(unicode.is_letter)
}

// Whether a token could pick out one road or unit, as in Highway 66 or Suite B.
pub fn is_identifier(token: Str) -> Bool { is_number(token) or is_lone_letter(token) }

// Whether a token is digits and then a word's ending, as in 5TH or 2ÈME.
pub fn looks_ordinal(token: Str) -> Bool {
  claim if result { is_ordinal(token.char_list()) }

  if not is_number(token) or not token.chars.any(unicode.is_letter) { return false }
  chars = token.char_list()
  start = chars.find_where(c => not unicode.is_digit(c)) else return false
  0 < start <= chars.size - 2 and chars[start..].all(unicode.is_letter)
}

pub fn is_plain_number(token: Str) -> Bool { is_number(token) and not looks_ordinal(token) }

pub fn is_fraction(token: Str) -> Bool {
  token.char_list() is ['1'..='9', '/', '1'..='9'] | ['¼' | '½' | '¾']
}

// These are the fractions that match however they're written.
pub fn is_common_fraction(token: Str) -> Bool { token is "1/4" | "1/2" | "3/4" | "¼" | "½" | "¾" }

// Whether the token at `at` is a fraction that belongs to the number before it, as in "12 1/2".
pub fn continues_number(run: [Text], at: Int) -> Bool {
  0 < at < run.size and is_common_fraction(run[at]) and is_number(run[at - 1])
}

// Returns where the number that starts at `at` ends, so that "12 1/2" can be read as 12½ is.
pub fn end_of_number(run: [Text], at: Size) -> Size {
  require at < run.size

  if continues_number(run, at + 1) { at + 2 } else { at + 1 }
}

pub fn without_last_fraction(run: [Text]) -> [Text] {
  if continues_number(run, run.size - 1) { run[..run.size - 1] } else { run }
}
