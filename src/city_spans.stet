// Finds the words of an address that spell a listed city.

import ./draft { Draft }
import ./tokens { is_number }
import ./vocabulary { Vocabulary }

// Each span costs a reading of the whole text, so a long text can't have all of its own tried. A
// city stands by its region, its code or an end of the address, so the nearest few are enough.
const most_spans = 16

// Some tokens of one segment. `offset` is the number of tokens in the segments before it.
pub data Span { segment: Size, offset: Size, start: Size, end: Size }

pub fn Span.is_within(self, segments: [List<Text>]) -> Bool {
  @segment < segments.size and @start <= @end <= segments[@segment].size
}

// Whether the span has the token at this position in the whole address.
pub fn Span.has(self, position: Size) -> Bool { @offset + @start <= position < @offset + @end }

fn Span.distance_to(self, position: Size) -> Int {
  max(max(@offset + @start - position, position - (@offset + @end)), 0)
}

// `plain` is how the address is read with no table.
pub fn city_spans(segments: [List<Text>], plain: Draft, vocabulary: Vocabulary) -> List<Span> {
  var spans = List<Span>(), offset: Size = 0
  for segment, tokens in segments {
    for (start, end) in spellings_in(tokens, vocabulary) {
      spans.push(Span { segment, offset, start, end })
    }

    offset = Size.of(offset + tokens.size) else panic("the tokens fit in memory")
  }

  if spans.size > most_spans {
    edges = landmarks(plain)
    spans.sort_by_int(span => edges.map(edge => span.distance_to(edge)).min() else 0)
    spans.truncate(most_spans)
  }

  spans
}

// Returns where each spelling starts and ends.
fn spellings_in(tokens: [Text], vocabulary: Vocabulary) -> List<(Size, Size)> {
  synonyms = vocabulary.synonyms
  places = vocabulary.places
  terms =
    tokens.map(token => if is_number(token) { none } else { some(synonyms.folded_terms([token])) })

  var found = List<(Size, Size)>(), spelling = List<Text>()
  for start in 0..terms.size {
    spelling.clear()
    for last in start..min(start + places.most_tokens, terms.size) {
      spelling.extend(terms[last] else break)
      if places.has_spelling(synonyms.folded_phrases(spelling)) { found.push((start, last + 1)) }
    }
  }

  found
}

// Returns the positions of the address's ends, its region and its postal code.
fn landmarks(plain: Draft) -> List<Size> {
  parts = plain.token_parts()

  var found: List<Size> = [0, parts.size]
  for at, part in parts {
    if part is some(:region | :postal_code) { found.push(at) }
  }

  found
}
