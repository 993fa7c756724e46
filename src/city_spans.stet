// Finds the words of an address that spell a listed city.

import ./draft { Draft }
import ./layout { Part }
import ./tokens { is_number }
import ./vocabulary { Vocabulary }

// Each span costs a reading of the whole text, so a long text can't have all of its own tried. A
// city stands by its region, its code or an end of the address, so the nearest few are enough.
const most_spans = 16

// Some tokens of one segment. `offset` is the number of tokens in the segments before it.
pub data Span { segment: Size, offset: Size, start: Size, end: Size }

pub fn Span.is_within(self, segments: [List<Text>]) -> Bool {
  @segment < segments.size and @start <= @end <= segments[@segment].size
}

// Whether the span has the token at this position in the whole address.
pub fn Span.has(self, position: Size) -> Bool { @offset + @start <= position < @offset + @end }

fn Span.distance_to(self, position: Size) -> Int {
  max(max(@offset + @start - position, position - (@offset + @end)), 0)
}

// `plain` is how the address is read with no table.
pub fn city_spans(segments: [List<Text>], plain: Draft, vocabulary: Vocabulary) -> List<Span> {
  claim every span in result { span.is_within(segments) }

  parts = plain.token_parts()
  house = parts.find_where(part => part == :house_number) else parts.size

  var spans = List<Span>(), offset: Size = 0
  for segment, tokens in segments {
    for end in 1..tokens.size + 1 {
      // After the house number and the city, a word that begins no other part is unrecognized.
      needs_part = offset + end > house and parts.get(offset + end) is some(some(_))
      if needs_part and not may_follow_city(tokens[end..], vocabulary) { continue }

      for start in starts_of_spellings(tokens[..end], vocabulary) {
        spans.push(Span { segment, offset, start, end })
      }
    }

    offset = Size.of(offset + tokens.size) else panic("the tokens fit in memory")
  }

  if spans.size > most_spans {
    edges = landmarks(parts)
    spans.sort_by_int(span => edges.map(edge => span.distance_to(edge)).min() else 0)
    spans.truncate(most_spans)
  }

  spans
}

fn may_follow_city(rest: [Text], vocabulary: Vocabulary) -> Bool {
  first = rest.first() else return true
  is_number(first)
    or vocabulary.regions.starts(rest)
    or vocabulary.unit_words.starts(rest)
    or vocabulary.box_words.starts(rest)
    or vocabulary.country_names.starts(rest)
    or vocabulary.postal_codes.match_start(rest) is not none
}

// Returns the start of each listed spelling that ends `run`.
fn starts_of_spellings(run: [Text], vocabulary: Vocabulary) -> List<Size> {
  claim every start in result { start < run.size }

  synonyms = vocabulary.synonyms
  places = vocabulary.places

  var found = List<Size>(), terms = List<Text>()
  for start in reverse max(run.size - places.most_tokens, 0)..run.size {
    if is_number(run[start]) { break }
    terms = synonyms.folded_terms(run[start..start + 1]) + terms
    if places.has_spelling(synonyms.folded_phrases(terms)) { found.push(start) }
  }

  found
}

// Returns the positions of the address's ends, its region and its postal code.
fn landmarks(parts: [Part?]) -> List<Size> {
  var found: List<Size> = [0, parts.size]
  for at, part in parts {
    if part is some(:region | :postal_code) { found.push(at) }
  }

  found
}
