// Reads an address in four steps:
//
// 1. Find its parts by the word tables alone. That tries two rival readings: a box with no street,
//    and a mistyped postal code.
// 2. Look it up in the table of places, which may find its parts again around a listed city.
// 3. Label the words of each part.
// 4. Complete it with the name and the region of the place that fits.

import ./completion { completed }
import ./content { flattened }
import ./digits
import ./draft { Draft, Run, tokens_of }
import ./find_parts { find_parts }
import ./find_place { Fit, Lookup, look_up }
import ./key { has_no_number_in_country }
import ./layout { Layout, Piece, are_labeled_for, words_in }
import ./street { name_words, street_words }
import ./units { numbered_words }
import ./vocabulary { Vocabulary }
import ./word { Word, has_name_for_type, keeps_city_as_typed, renames_city_only_to, typed_tokens }

// An address's pieces, in the order that they were typed, and what the table of places says of
// them.
pub data Reading { pieces: List<Piece>, fit: Fit }

pub fn read_address(
  typed: Str,
  segments: [List<Text>],
  vocabulary: Vocabulary,
  layout: Layout,
) -> Reading {
  claim typed_tokens(words_in(result.pieces)) == flattened(segments)
  claim every piece in result.pieces { has_name_for_type(piece.words) }
  claim every piece in result.pieces { are_labeled_for(piece.part, piece.words) }
  claim every piece in result.pieces { has_no_number_in_country(piece) }
  claim every piece in result.pieces { renames_city_only_to(result.fit.places(), piece.words) }

  plain = find_parts(Draft(segments), vocabulary, layout)
  Lookup { draft, fit } = look_up(plain, typed, segments, vocabulary, layout)
  pieces = labeled(draft, vocabulary)
  Reading { pieces: completed(pieces, fit.places(), layout), fit }
}

fn labeled(draft: Draft, vocabulary: Vocabulary) -> List<Piece> {
  claim typed_tokens(words_in(result)) == tokens_of(draft.runs)
  claim every piece in result { has_name_for_type(piece.words) }
  claim every piece in result { are_labeled_for(piece.part, piece.words) }
  claim every piece in result { has_no_number_in_country(piece) }
  claim every piece in result { keeps_city_as_typed(piece.words) }

  var pieces = List<Piece>()
  for run in draft.runs {
    words = words_of(run, vocabulary)
    proof digits.joining_adds_no_digit(run.tokens)
    pieces.push(Piece { part: run.part, words, starts_segment: run.starts_segment })
  }

  pieces
}

fn words_of(run: Run, vocabulary: Vocabulary) -> List<Word> {
  claim typed_tokens(result) == run.tokens
  claim has_name_for_type(result)
  claim are_labeled_for(run.part, result)
  claim keeps_city_as_typed(result)
  claim if run.part == :country {
    every word in result { word.typed == run.tokens }
  }

  part = run.part else return run.tokens.map(token => Word.kept(:unrecognized, [token]))
  match part {
    :house_number => [Word.kept(:house_number, run.tokens)]
    :street => street_words(run.tokens, vocabulary)
    :unit => numbered_words(run.tokens, vocabulary.unit_words, :unit_word, :unit_number)
    :box => numbered_words(run.tokens, vocabulary.box_words, :box_word, :box_number)
    :city => name_words(:city, run.tokens, vocabulary)
    :region => [Word.standardized(:region, run.tokens, vocabulary.regions)]
    :postal_code => [Word.postal_code(run.tokens, vocabulary.postal_codes)]
    :country => [Word.standardized(:country, run.tokens, vocabulary.country_names)]
  }
}
