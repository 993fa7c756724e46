// Finds the postal code, and tells it from a house number that has as many digits.

import ./draft { Draft }
import ./layout { Layout }
import ./street { has_street_type }
import ./tokens { is_number }
import ./vocabulary { Vocabulary }

// Some tokens that have the form of a postal code.
type Candidate { index: Size, start: Size, end: Size, is_first_number: Bool }

// Only the outermost candidate is considered, at the end where the layout puts the code.
pub fn mark_postal_code(edit draft: Draft, vocabulary: Vocabulary, layout: Layout) {
  found = candidates(draft, vocabulary)
  outermost = if layout.is_before(:postal_code, :street) { found.first() } else { found.last() }
  code = outermost else return

  if not is_house_number(code, draft.runs[code.index].tokens, vocabulary, layout) {
    draft.mark(code.index, code.start, code.end, :postal_code)
  }
}

fn candidates(draft: Draft, vocabulary: Vocabulary) -> List<Candidate> {
  claim every code in result {
    code.index < draft.runs.size and code.start <= code.end <= draft.runs[code.index].tokens.size
  }

  var found = List<Candidate>(), is_first_number = true
  for index, run in draft.runs {
    var end: Size = 0
    for start, token in run.tokens {
      if start < end or expects_number(run.tokens[..start], vocabulary) { continue }
      if vocabulary.postal_codes.match_start(run.tokens[start..]) is some(size) {
        end = start + size
        found.push(Candidate { index, start, end, is_first_number })
      }

      if is_number(token) { is_first_number = false }
    }
  }

  found
}

// Whether the next number belongs to a unit or a box. FL may be a floor, but not in FL 33101.
fn expects_number(before: [Text], vocabulary: Vocabulary) -> Bool {
  vocabulary.ends_with_numbered_word(before) and not vocabulary.regions.ends(before)
}

fn is_house_number(code: Candidate, run: [Text], vocabulary: Vocabulary, layout: Layout) -> Bool {
  require code.end <= run.size

  if code.end - code.start > 1 { return false }

  after = run[code.end..]
  if layout.is_before(:street, :house_number) {
    return code.is_first_number and after.is_empty() and layout.is_before(:street, :postal_code)
  }

  // Where codes come before cities, the words after one are probably its city.
  if layout.is_before(:postal_code, :city) {
    return code.is_first_number and has_street_type(after, vocabulary)
  }

  has_street_type(after, vocabulary) or (code.is_first_number and not after.is_empty())
}
