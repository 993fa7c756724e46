// Splits typed text, and mends the missing spaces and extra commas that only the tables can show.

import unicode

import ./content {
  content, content_of_cut, content_of_segments, content_of_tokens, dash_is_not_content,
}
import ./street { has_street_type }
import ./terms { plain_terms }
import ./tokens { is_lone_letter, is_number, typed_content }
import ./units { lacks_name }
import ./vocabulary { Vocabulary }

pub fn mended_segments(typed: Str, vocabulary: Vocabulary) -> List<List<Text>> {
  claim content_of_segments(result) == typed_content(typed)

  segments = tokens.segments(typed)
  var mended = List<List<Text>>()
  for at, segment in segments {
    invariant content_of_segments(mended) == content_of_segments(segments[..at])

    if edit mended.last() is some(previous) and continues_street(previous, segment, vocabulary) {
      previous.extend(segment)
    } else {
      follows_number = mended.last() is some(last) and last.all(token => is_number(token))
      apart = with_numbers_apart(segment, vocabulary)
      mended.push(with_road_numbers_apart(apart, follows_number, vocabulary))
    }
  }

  mended
}

// A direction is often set off by a comma, as in "Elm St, N.W., Washington".
pub fn continues_street(previous: [Text], segment: [Text], vocabulary: Vocabulary) -> Bool {
  vocabulary.street_types.ends(previous) and vocabulary.directions.is_abbreviation(segment)
}

// Splits APT4, APT-4 and APT-B, but not the postal code RM1 2AB or the number in "Suite RM2".
fn with_numbers_apart(segment: [Text], vocabulary: Vocabulary) -> List<Text> {
  claim content_of_tokens(result) == content_of_tokens(segment)

  var apart = List<Text>()
  for at, token in segment {
    invariant content_of_tokens(apart) == content_of_tokens(segment[..at])

    (word, rest) = unicode.split_prefix_where(token, unicode.is_letter)
    apart.push(word)
    is_joined = (is_number(rest) or (rest.strip_prefix("-") is some(end) and is_lone_letter(end)))
      and not word.is_empty()
      and awaits_number(apart, vocabulary)
      and vocabulary.postal_codes.match_start(segment[at..]) is none

    if is_joined {
      proof content_of_cut(token, word, rest)
      proof dash_is_not_content(rest)
      apart.push(rest.trim_prefix("-"))
    } else {
      apart[apart.size - 1] = token
    }
  }

  apart
}

// Whether a run ends in a unit word or a box word that doesn't follow another.
fn awaits_number(run: [Text], vocabulary: Vocabulary) -> Bool {
  size = vocabulary.box_words.match_end(run) else vocabulary.unit_words.match_end(run) else 0
  size > 0 and not vocabulary.ends_with_numbered_word(run[..run.size - size])
}

// Splits HWY-66 and US-HWY-A1A. `follows_number` says that the segment before is just a number.
fn with_road_numbers_apart(
  take segment: List<Text>,
  follows_number: Bool,
  vocabulary: Vocabulary,
) -> List<Text> {
  claim content_of_tokens(result) == content_of_tokens(old segment)

  if not segment.any(token => token.has('-')) { return segment }

  var apart = List<Text>()
  for at, token in segment {
    invariant content_of_tokens(apart) == content_of_tokens(segment[..at])

    (word, rest) = cut_before_number(token) else {
      apart.push(token)
      continue
    }

    // The word is empty in "Hwy.-66", whose period has ended a token already.
    done = apart.size
    if not word.is_empty() { apart.push(word) }

    number = rest.trim_prefix("-")
    is_house_number = at == 0 and not follows_number and has_street_type(segment[1..], vocabulary)
    if is_road_number(apart, number, vocabulary) and not is_house_number {
      proof content_of_cut(token, word, rest)
      proof dash_is_not_content(rest)
      apart.push(number)
    } else {
      apart.truncate(done)
      apart.push(token)
    }
  }

  apart
}

// Cuts a token just before the last hyphen that comes before its first digit.
fn cut_before_number(token: Str) -> (Str, Str)? {
  claim if result is some((word, rest)) { token == word + rest }

  (start, number) = unicode.split_prefix_where(token, c => not unicode.is_digit(c))
  if number.is_empty() { return none }
  hyphen = try start.find_last('-')
  (token[..hyphen], token[hyphen..])
}

// Whether a number that has a hyphen before it is a road's. It isn't in "Suite PL-2", "Trailer -1"
// or "Hartford CT-06101".
fn is_road_number(before: [Text], number: Str, vocabulary: Vocabulary) -> Bool {
  last = before.last() else return false
  earlier = before[..before.size - 1]
  types = vocabulary.street_types
  follows_type = types.ends(before) or types.ends(plain_terms(last))

  // Neither "Scott Key Hwy-66" nor "12 Side Road-10" has a unit.
  start = earlier[..earlier.size - (vocabulary.unit_words.match_end(earlier) else 0)]
  is_in_name = types.ends(earlier) or (not start.is_empty() and lacks_name(start, vocabulary))
  is_in_unit = vocabulary.ends_with_numbered_word(before)
    or (vocabulary.ends_with_numbered_word(earlier) and not is_in_name)

  is_code =
    vocabulary.regions.ends(before) and vocabulary.postal_codes.standard([number]) is not none
  follows_type and not is_in_unit and not is_code
}
