// Splits typed text, and mends the missing spaces and extra commas that only the tables can show.

import unicode

import ./content {
  content, content_of_cut, content_of_segments, content_of_tokens, dash_is_not_content,
}
import ./tokens { typed_content, is_number }
import ./vocabulary { Vocabulary }

pub fn mended_segments(typed: Str, vocabulary: Vocabulary) -> List<List<Text>> {
  claim content_of_segments(result) == typed_content(typed)

  segments = tokens.segments(typed)
  var mended = List<List<Text>>()
  for at, segment in segments {
    invariant content_of_segments(mended) == content_of_segments(segments[..at])

    if edit mended.last() is some(previous) and continues_street(previous, segment, vocabulary) {
      previous.extend(segment)
    } else {
      mended.push(with_numbers_apart(segment, vocabulary))
    }
  }

  mended
}

// A direction is often set off by a comma, as in "Elm St, N.W., Washington".
fn continues_street(previous: [Text], segment: [Text], vocabulary: Vocabulary) -> Bool {
  vocabulary.street_types.ends(previous) and vocabulary.directions.is_abbreviation(segment)
}

// Splits APT4 and APT-4, but not the postal code RM1 2AB or the number in "Suite RM2".
fn with_numbers_apart(segment: [Text], vocabulary: Vocabulary) -> List<Text> {
  claim content_of_tokens(result) == content_of_tokens(segment)

  var apart = List<Text>()
  for at, token in segment {
    invariant content_of_tokens(apart) == content_of_tokens(segment[..at])

    (word, rest) = unicode.split_prefix_where(token, unicode.is_letter)
    is_joined = is_number(rest)
      and vocabulary.ends_with_numbered_word([word])
      and not vocabulary.ends_with_numbered_word(segment[..at])
      and vocabulary.postal_codes.match_start(segment[at..]) is none

    if is_joined {
      proof content_of_cut(token, word, rest)
      proof dash_is_not_content(rest)
      apart.push(word)
      apart.push(rest.trim_prefix("-"))
    } else {
      apart.push(token)
    }
  }

  apart
}
