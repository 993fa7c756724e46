// Finds the words of an address that spell a listed city.

import ./draft { Draft }
import ./layout { Part }
import ./span { Boundary, Span, segment_starts }
import ./tokens { is_number, segments_across_parentheses }
import ./vocabulary { Vocabulary }

// Each span costs a reading of the whole text, so a long text can't have all of its own tried. A
// city stands by its region, its code or an end of the address, so the nearest few are enough.
const most_spans = 16

// `segments` are those of `typed`, and `plain` is how they're read with no table.
pub fn city_spans(
  typed: Str,
  segments: [List<Text>],
  plain: Draft,
  vocabulary: Vocabulary,
) -> List<Span> {
  claim every span in result { span.is_within(segments) }

  parts = plain.token_parts()
  house = parts.find_where(part => part == :house_number) else parts.size

  var spans = List<Span>(), position: Size = 0
  for segment, tokens in segments {
    for offset in 1..tokens.size + 1 {
      position = Size.of(position + 1) else panic("the tokens fit in memory")

      // After the house number and the city, a word that begins no other part is unrecognized.
      needs_part = position > house and parts.get(position) is some(some(_))
      if needs_part and not may_follow_city(tokens[offset..], vocabulary) { continue }

      spans += spellings_before(Boundary { segment, offset }, segments, vocabulary)
    }
  }

  if spans.any(span => span.has_separator()) {
    joined = segments_across_parentheses(typed)
    spans.retain(span => is_separated_as_listed(span, segments, joined, vocabulary))
  }

  if spans.size > most_spans { nearest_spans(spans, landmarks(parts), segments) } else { spans }
}

fn nearest_spans(spans: [Span], edges: [Size], segments: [List<Text>]) -> List<Span> {
  proved require every span in spans { span.is_within(segments) }
  claim every span in result { span.is_within(segments) }

  starts = segment_starts(segments)
  var by_distance = spans.map(span => {
    (start, end) = span.positions(starts)
    (edges.map(edge => max(max(start - edge, edge - end), 0)).min() else 0, span)
  })

  by_distance.sort_by_int(((distance, _)) => distance)
  by_distance.first_items(most_spans).map(((_, span)) => span)
}

fn may_follow_city(rest: [Text], vocabulary: Vocabulary) -> Bool {
  first = rest.first() else return true
  is_number(first)
    or vocabulary.regions.starts(rest)
    or vocabulary.unit_words.starts(rest)
    or vocabulary.box_words.starts(rest)
    or vocabulary.country_names.starts(rest)
    or vocabulary.postal_codes.match_start(rest) is not none
}

// Returns each span that ends at `end` and has the words of a listed spelling, shortest first.
fn spellings_before(end: Boundary, segments: [List<Text>], vocabulary: Vocabulary) -> List<Span> {
  require end.is_within(segments)
  claim every span in result { span.is_within(segments) }

  synonyms = vocabulary.synonyms
  places = vocabulary.places
  earliest = if places.has_separators() { 0 } else { end.segment }

  var found = List<Span>(), terms = List<Text>(), tokens_left = places.most_tokens
  for segment in reverse earliest..end.segment + 1 {
    run = if segment == end.segment {
      segments[segment][..end.offset]
    } else {
      segments[segment][..]
    }

    for offset in reverse 0..run.size {
      if tokens_left == 0 or is_number(run[offset]) { return found }
      tokens_left -= 1
      terms = synonyms.folded_terms(run[offset..offset + 1]) + terms
      if places.has_spelling(synonyms.folded_phrases(terms)) {
        found.push(Span { start: Boundary { segment, offset }, end })
      }
    }
  }

  found
}

// A city may only have the separators that its spelling is listed with. `joined` is the address's
// segments across its parentheses.
fn is_separated_as_listed(
  span: Span,
  segments: [List<Text>],
  joined: [List<Text>],
  vocabulary: Vocabulary,
) -> Bool {
  require span.is_within(segments)

  if not span.has_separator() { return true }
  stretches = span.stretches(segments)
  folded = stretches.map(words => vocabulary.synonyms.folded(words))
  listed = vocabulary.places.separators_in(folded) else return false
  (not listed.are_parentheses or has_phrase(joined, stretches.flatten()))
    and (not listed.close_last_word or span.after(segments).is_empty())
}

fn has_phrase(segments: [List<Text>], phrase: [Text]) -> Bool {
  segments.any(run => any at in 0..run.size { run[at..].first_items(phrase.size) == phrase })
}

// Returns the positions of the address's ends, its region and its postal code.
fn landmarks(parts: [Part?]) -> List<Size> {
  var found: List<Size> = [0, parts.size]
  for at, part in parts {
    if part is some(:region | :postal_code) { found.push(at) }
  }

  found
}
