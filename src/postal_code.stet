// The forms that a country's postal codes take, such as "99999-9999" or "A9A 9A9".

import ./digits { digits, without_gaps }
import ./tokens
import ./word_table { TableError }

// In a pattern, 9 is a digit and A is a letter. A space or a hyphen is a gap, which may be typed as
// either of those or left out.
pub type PostalCodes { patterns: List<Text>, most_tokens: Size }

pub fn PostalCodes.new(patterns: [Text]) -> PostalCodes fails TableError {
  var most_tokens: Size = 0
  for pattern in patterns {
    groups = pattern.bytes.split_where(is_gap)
    is_well_formed = groups.all(group => not group.is_empty() and group.all(c => c is '9' | 'A'))

    // A pattern with no digit would match ordinary words.
    if not is_well_formed or not pattern.has('9') { fail :bad_postal_pattern(pattern) }
    most_tokens = max(most_tokens, groups.size)
  }

  PostalCodes { patterns, most_tokens }
}

fn is_gap(c: u8) -> Bool { c is ' ' | '-' }

// Returns a code with the gaps of the first pattern that it fits.
pub fn PostalCodes.standard(self, code: [Text]) -> Text? {
  claim if result is some(text) { digits(text) == digits(code.join(" ")) }
  claim if result is some(text) { without_gaps(text) == without_gaps(code.join(" ")) }

  typed = code.join(" ")
  for pattern in @patterns {
    if fitted(typed, pattern) is some(text) { return text }
  }

  none
}

fn fitted(typed: [u8], pattern: [u8]) -> Text? {
  claim if result is some(text) { digits(text) == digits(typed) }
  claim if result is some(text) { without_gaps(text) == without_gaps(typed) }

  var code = List<u8>(), at = 0
  for wanted in pattern {
    invariant 0 <= at <= typed.size and digits(code) == digits(typed[..at])
    invariant without_gaps(code) == without_gaps(typed[..at])

    c = try typed.get(at)
    if is_gap(wanted) {
      code.push(wanted)
      if is_gap(c) { at += 1 }
    } else {
      fits = if wanted == '9' { c.is_digit() } else { c.is_letter() }
      if not fits { return none }
      code.push(c)
      at += 1
    }
  }

  if at == typed.size { code.into_text() } else { none }
}

// Returns the number of tokens in the longest code that `run` starts with.
pub fn PostalCodes.match_start(self, run: [Text]) -> Size? {
  claim if result is some(size) { 0 < size <= run.size }

  for size in reverse 1..min(@most_tokens, run.size) + 1 {
    if @standard(run[..size]) is not none { return size }
  }

  none
}

// Checks a place's code, which may stop at one of a pattern's gaps, and returns it with no gaps.
pub fn PostalCodes.listed(self, code: Str) -> Text fails TableError {
  [groups] = tokens.segments(code) else fail :bad_postal_code(code)
  typed = groups.join(" ")
  forms = @patterns.flat_map(pattern => beginnings(pattern))
  if not forms.any(form => fitted(typed, form) is not none) { fail :bad_postal_code(code) }
  closed_up(typed)
}

// Returns the listed codes that would cover a code in its standard form.
pub fn covering(code: Str) -> List<Text> { beginnings(code).map(part => closed_up(part)) }

// Returns the part before each gap of a code or a pattern, and then the whole.
fn beginnings(code: Str) -> List<Text> {
  var found = List<Text>(), before = ""
  for c in code.chars {
    if c is ' ' | '-' { found.push(before) }
    before.push_char(c)
  }

  found + [before]
}

fn closed_up(code: Str) -> Text { code.replace(" ", "").replace("-", "") }
