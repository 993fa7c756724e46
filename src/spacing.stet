// Splits typed text, and mends the missing spaces and extra commas that only the tables can show.

import unicode

import ./tokens { is_number }
import ./vocabulary { Vocabulary }

pub fn mended_segments(typed: Str, vocabulary: Vocabulary) -> List<List<Text>> {
  var mended = List<List<Text>>()
  for segment in tokens.segments(typed) {
    if edit mended.last() is some(previous) and continues_street(previous, segment, vocabulary) {
      previous.extend(segment)
    } else {
      mended.push(with_numbers_apart(segment, vocabulary))
    }
  }

  mended
}

// A direction is often set off by a comma, as in "Elm St, N.W., Washington".
fn continues_street(previous: [Text], segment: [Text], vocabulary: Vocabulary) -> Bool {
  vocabulary.street_types.ends(previous) and vocabulary.directions.is_abbreviation(segment)
}

// Splits APT4 and APT-4, but not the postal code RM1 2AB or the number in "Suite RM2".
fn with_numbers_apart(segment: [Text], vocabulary: Vocabulary) -> List<Text> {
  var apart = List<Text>()
  for at, token in segment {
    (word, rest) = unicode.split_prefix_where(token, unicode.is_letter)
    is_joined = is_number(rest)
      and vocabulary.ends_with_numbered_word([word])
      and not vocabulary.ends_with_numbered_word(segment[..at])
      and vocabulary.postal_codes.match_start(segment[at..]) is none

    if is_joined {
      apart.push(word)
      apart.push(rest.trim_prefix("-"))
    } else {
      apart.push(token)
    }
  }

  apart
}
