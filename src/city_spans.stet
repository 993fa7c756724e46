// Finds the words of an address that spell a listed city.

import ./content { flattened }
import ./draft { Draft }
import ./layout { Part }
import ./tokens { is_number, segments_across_parentheses }
import ./vocabulary { Vocabulary }

// Each span costs a reading of the whole text, so a long text can't have all of its own tried. A
// city stands by its region, its code or an end of the address, so the nearest few are enough.
const most_spans = 16

// Tokens from `start` in the segment `first`, up to `end` in the segment `last`. `from` and `until`
// are the same two positions in the whole address.
pub data Span { first: Size, start: Size, last: Size, end: Size, from: Size, until: Size }

pub fn Span.is_within(self, segments: [List<Text>]) -> Bool {
  @first <= @last < segments.size
    and @start <= segments[@first].size
    and @end <= segments[@last].size
    and (@has_separator() or @start <= @end)
}

pub fn Span.has_separator(self) -> Bool { @first < @last }

// Returns the span's tokens in each of its segments.
pub fn Span.stretches(self, segments: [List<Text>]) -> List<List<Text>> {
  require @is_within(segments)
  claim segments[@first][..@start] + flattened(result) + segments[@last][@end..]
    == flattened(segments[@first..@last + 1])

  if not @has_separator() { return [segments[@first][@start..@end]] }
  var stretches: List<List<Text>> = [segments[@first][@start..]]
  stretches.extend(segments[@first + 1..@last])
  stretches.push(segments[@last][..@end])
  stretches
}

// Whether the span has the token at this position in the whole address.
pub fn Span.has(self, position: Size) -> Bool { @from <= position < @until }

fn Span.distance_to(self, position: Size) -> Int {
  max(max(@from - position, position - @until), 0)
}

// `segments` are those of `typed`, and `plain` is how they're read with no table.
pub fn city_spans(
  typed: Str,
  segments: [List<Text>],
  plain: Draft,
  vocabulary: Vocabulary,
) -> List<Span> {
  claim every span in result { span.is_within(segments) }

  parts = plain.token_parts()
  house = parts.find_where(part => part == :house_number) else parts.size

  var spans = List<Span>(), until: Size = 0
  for last, tokens in segments {
    for end in 1..tokens.size + 1 {
      until = Size.of(until + 1) else panic("the tokens fit in memory")

      // After the house number and the city, a word that begins no other part is unrecognized.
      needs_part = until > house and parts.get(until) is some(some(_))
      if needs_part and not may_follow_city(tokens[end..], vocabulary) { continue }

      empty = Span { first: last, start: end, last, end, from: until, until }
      spans += spellings_before(empty, segments, vocabulary)
    }
  }

  if spans.any(span => span.has_separator()) {
    joined = segments_across_parentheses(typed)
    spans.retain(span => is_separated_as_listed(span, segments, joined, vocabulary))
  }

  if spans.size > most_spans {
    edges = landmarks(parts)
    spans.sort_by_int(span => edges.map(edge => span.distance_to(edge)).min() else 0)
    spans.truncate(most_spans)
  }

  spans
}

fn may_follow_city(rest: [Text], vocabulary: Vocabulary) -> Bool {
  first = rest.first() else return true
  is_number(first)
    or vocabulary.regions.starts(rest)
    or vocabulary.unit_words.starts(rest)
    or vocabulary.box_words.starts(rest)
    or vocabulary.country_names.starts(rest)
    or vocabulary.postal_codes.match_start(rest) is not none
}

// Grows an empty span backward, and returns it each time that it has the words of a listed
// spelling.
fn spellings_before(empty: Span, segments: [List<Text>], vocabulary: Vocabulary) -> List<Span> {
  require empty.is_within(segments)
  claim every span in result { span.is_within(segments) }

  synonyms = vocabulary.synonyms
  places = vocabulary.places
  earliest = if places.has_separators() { 0 } else { empty.last }

  var found = List<Span>(), terms = List<Text>(), from = empty.until
  for first in reverse earliest..empty.last + 1 {
    run = if first == empty.last { segments[first][..empty.end] } else { segments[first][..] }
    for start in reverse 0..run.size {
      if from <= max(empty.until - places.most_tokens, 0) or is_number(run[start]) { return found }
      from -= 1
      terms = synonyms.folded_terms(run[start..start + 1]) + terms
      if places.has_spelling(synonyms.folded_phrases(terms)) {
        found.push(Span { ..empty, first, start, from })
      }
    }
  }

  found
}

// A city may only have the separators that its spelling is listed with. `joined` is the address's
// segments across its parentheses.
fn is_separated_as_listed(
  span: Span,
  segments: [List<Text>],
  joined: [List<Text>],
  vocabulary: Vocabulary,
) -> Bool {
  require span.is_within(segments)

  if not span.has_separator() { return true }
  stretches = span.stretches(segments)
  folded = stretches.map(words => vocabulary.synonyms.folded(words))
  listed = vocabulary.places.separators_in(folded) else return false
  (not listed.are_parentheses or has_phrase(joined, stretches.flatten()))
    and (not listed.close_last_word or span.end == segments[span.last].size)
}

fn has_phrase(segments: [List<Text>], phrase: [Text]) -> Bool {
  segments.any(run => any at in 0..run.size { run[at..].first_items(phrase.size) == phrase })
}

// Returns the positions of the address's ends, its region and its postal code.
fn landmarks(parts: [Part?]) -> List<Size> {
  var found: List<Size> = [0, parts.size]
  for at, part in parts {
    if part is some(:region | :postal_code) { found.push(at) }
  }

  found
}
