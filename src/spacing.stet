// Splits typed text, and mends the missing spaces and extra commas that only the tables can show.

import unicode

import ./content {
  content, content_of_cut, content_of_segments, content_of_tokens, dash_is_not_content,
}
import ./tokens { is_lone_letter, is_number, typed_content }
import ./vocabulary { Vocabulary }

pub fn mended_segments(typed: Str, vocabulary: Vocabulary) -> List<List<Text>> {
  claim content_of_segments(result) == typed_content(typed)

  segments = tokens.segments(typed)
  var mended = List<List<Text>>()
  for at, segment in segments {
    invariant content_of_segments(mended) == content_of_segments(segments[..at])

    if edit mended.last() is some(previous) and continues_street(previous, segment, vocabulary) {
      previous.extend(segment)
    } else {
      mended.push(with_numbers_apart(segment, vocabulary))
    }
  }

  mended
}

// A direction is often set off by a comma, as in "Elm St, N.W., Washington".
fn continues_street(previous: [Text], segment: [Text], vocabulary: Vocabulary) -> Bool {
  vocabulary.street_types.ends(previous) and vocabulary.directions.is_abbreviation(segment)
}

// Splits APT4, APT-4 and APT-B, but not the postal code RM1 2AB or the number in "Suite RM2".
fn with_numbers_apart(segment: [Text], vocabulary: Vocabulary) -> List<Text> {
  claim content_of_tokens(result) == content_of_tokens(segment)

  var apart = List<Text>()
  for at, token in segment {
    invariant content_of_tokens(apart) == content_of_tokens(segment[..at])

    (word, rest) = unicode.split_prefix_where(token, unicode.is_letter)
    apart.push(word)
    is_joined = (is_number(rest) or (rest.strip_prefix("-") is some(end) and is_lone_letter(end)))
      and not word.is_empty()
      and awaits_number(apart, vocabulary)
      and vocabulary.postal_codes.match_start(segment[at..]) is none

    if is_joined {
      proof content_of_cut(token, word, rest)
      proof dash_is_not_content(rest)
      apart.push(rest.trim_prefix("-"))
    } else {
      apart[apart.size - 1] = token
    }
  }

  apart
}

// Whether a run ends in a unit word or a box word that doesn't follow another.
fn awaits_number(run: [Text], vocabulary: Vocabulary) -> Bool {
  size = vocabulary.box_words.match_end(run) else vocabulary.unit_words.match_end(run) else 0
  size > 0 and not vocabulary.ends_with_numbered_word(run[..run.size - size])
}
