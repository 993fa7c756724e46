// Finds the postal code, and tells it from a house number that has as many digits.

import unicode

import ./box_address { Delivery }
import ./draft { Draft, tokens_of }
import ./layout { Layout }
import ./street { has_street_type }
import ./tokens { is_number, is_plain_number, looks_ordinal }
import ./vocabulary { Vocabulary }

const fewest_mistyped_digits = 4

// Some tokens that have the form of a postal code.
type Candidate { index: Size, start: Size, end: Size, is_first_number: Bool }

// Only the outermost candidate is considered, at the end where the layout puts the code.
pub fn mark_postal_code(
  edit draft: Draft,
  delivery: Delivery,
  vocabulary: Vocabulary,
  layout: Layout,
) {
  found = candidates(draft, vocabulary, rest => vocabulary.postal_codes.match_start(rest))
  outermost = if layout.is_before(:postal_code, :street) { found.first() } else { found.last() }
  code = outermost else return

  if not is_house_number(code, draft, delivery, vocabulary, layout) {
    draft.mark(code.index, code.start, code.end, :postal_code)
  }
}

// Returns a copy of the draft with its final number as the postal code, if that fits no pattern but
// could be a mistyped code after a region.
pub fn with_mistyped_code(
  draft: Draft,
  delivery: Delivery,
  vocabulary: Vocabulary,
  layout: Layout,
) -> Draft? {
  claim if result is some(marked) { tokens_of(marked.runs) == tokens_of(draft.runs) }

  run = try draft.runs.last_where(each => each.part != :country)
  number = try run.tokens.last()
  is_mistyped = is_long_number(number) and vocabulary.postal_codes.standard([number]) is none
  if not is_mistyped or not layout.is_just_before(:region, :postal_code) { return none }

  // It has to pass the same tests as a valid code.
  code = try candidates(draft, vocabulary, rest => if rest == [number] { 1 } else { none }).last()
  is_final = draft.runs[code.index + 1..].all(each => each.part == :country)
  if not is_final or is_house_number(code, draft, delivery, vocabulary, layout) { return none }

  var marked = draft
  marked.mark(code.index, code.start, code.end, :postal_code)
  marked
}

// Whether a token is enough digits to be a mistyped code, perhaps with a hyphen.
fn is_long_number(token: Str) -> Bool {
  token.chars.all(c => unicode.is_digit(c) or c == '-')
    and token.chars.filter(unicode.is_digit).size >= fewest_mistyped_digits
    and token.count("-") <= 1
}

// `code_size` returns the number of tokens in the code that the rest of a run starts with.
fn candidates(
  draft: Draft,
  vocabulary: Vocabulary,
  code_size: pure fn([Text]) -> Size?,
) -> List<Candidate> {
  claim every code in result {
    code.index < draft.runs.size and code.start <= code.end <= draft.runs[code.index].tokens.size
  }

  var found = List<Candidate>(), is_first_number = true
  for index, run in draft.runs {
    var end: Size = 0
    for start, token in run.tokens {
      if start < end or expects_number(run.tokens[..start], vocabulary) { continue }
      if code_size(run.tokens[start..]) is some(size) {
        end = start + size
        found.push(Candidate { index, start, end, is_first_number })
      }

      if is_number(token) { is_first_number = false }
    }
  }

  found
}

// Whether the next number belongs to a unit or a box. FL may be a floor, but not in FL 33101, and
// 2nd Floor and Apt PH are whole already.
fn expects_number(before: [Text], vocabulary: Vocabulary) -> Bool {
  is_whole = before is [.., first, word]
    and (looks_ordinal(first) or vocabulary.is_alike_unit_word([first]))
    and vocabulary.unit_words.has([word])
    and not vocabulary.is_alike_unit_word([word])

  vocabulary.ends_with_numbered_word(before)
    and not vocabulary.regions.ends(before)
    and not is_whole
}

fn is_house_number(
  code: Candidate,
  draft: Draft,
  delivery: Delivery,
  vocabulary: Vocabulary,
  layout: Layout,
) -> Bool {
  require code.index < draft.runs.size
    and code.start <= code.end <= draft.runs[code.index].tokens.size

  if code.end - code.start > 1 or delivery == :box_only { return false }

  run = draft.runs[code.index].tokens
  after = run[code.end..]
  if layout.is_before(:street, :house_number) {
    return code.is_first_number
      and after.is_empty()
      and layout.is_before(:street, :postal_code)
      and not follows_region(code, draft, vocabulary, layout)
  }

  // A comma may follow it, as in "12345, Main St", unless the street has a number of its own.
  if run.size == 1 and code.is_first_number and draft.runs.get(code.index + 1) is some(next) {
    return has_street_type(next.tokens, vocabulary)
      and not next.tokens.first_items(1).any(token => is_plain_number(token))
  }

  // Where codes come before cities, the words after one are probably its city.
  if layout.is_before(:postal_code, :city) {
    return code.is_first_number and has_street_type(after, vocabulary)
  }

  has_street_type(after, vocabulary) or (code.is_first_number and not after.is_empty())
}

// The region has to be abbreviated or stand alone, since a street may be named after one.
fn follows_region(code: Candidate, draft: Draft, vocabulary: Vocabulary, layout: Layout) -> Bool {
  require code.index < draft.runs.size and code.start <= draft.runs[code.index].tokens.size

  before = if code.start > 0 {
    draft.runs[code.index].tokens[..code.start]
  } else {
    (draft.runs.get(code.index - 1) else return false).tokens[..]
  }

  region = before.last_items(vocabulary.regions.match_end(before) else return false)
  is_plain = vocabulary.regions.is_abbreviation(region) and not vocabulary.can_end_street(region)
  layout.is_just_before(:region, :postal_code) and (is_plain or region.size == before.size)
}
