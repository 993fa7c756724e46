// Reads an address in two passes. The first finds its parts, and the second labels their words.

import ./box_address
import ./completion { completed }
import ./content { flattened }
import ./digits
import ./draft { Draft, Run, tokens_of }
import ./find_city
import ./find_place { Fit, Lookup, look_up }
import ./find_postal_code
import ./find_region
import ./find_street
import ./key { has_no_number_in_country }
import ./layout { Layout, Piece, are_labeled_for, words_in }
import ./street { name_words, street_words }
import ./street_end
import ./units { numbered_words }
import ./vocabulary { Vocabulary }
import ./word { Word, has_name_for_type, keeps_city_as_typed, renames_city_only_to, typed_tokens }

// An address's pieces, in the order that they were typed, and what the table of places says of
// them.
pub data Reading { pieces: List<Piece>, fit: Fit }

pub fn read_address(
  typed: Str,
  segments: [List<Text>],
  vocabulary: Vocabulary,
  layout: Layout,
) -> Reading {
  claim typed_tokens(words_in(result.pieces)) == flattened(segments)
  claim every piece in result.pieces { has_name_for_type(piece.words) }
  claim every piece in result.pieces { are_labeled_for(piece.part, piece.words) }
  claim every piece in result.pieces { has_no_number_in_country(piece) }
  claim every piece in result.pieces { renames_city_only_to(result.fit.places(), piece.words) }

  Lookup { draft, fit } = look_up(typed, segments, vocabulary, layout)
  Reading { pieces: completed(labeled(draft, vocabulary), fit.places(), layout), fit }
}

fn labeled(draft: Draft, vocabulary: Vocabulary) -> List<Piece> {
  claim typed_tokens(words_in(result)) == tokens_of(draft.runs)
  claim every piece in result { has_name_for_type(piece.words) }
  claim every piece in result { are_labeled_for(piece.part, piece.words) }
  claim every piece in result { has_no_number_in_country(piece) }
  claim every piece in result { keeps_city_as_typed(piece.words) }

  var pieces = List<Piece>()
  for run in draft.runs {
    words = words_of(run, vocabulary)
    proof digits.joining_adds_no_digit(run.tokens)
    pieces.push(Piece { part: run.part, words, starts_segment: run.starts_segment })
  }

  pieces
}

pub fn find_parts(take draft: Draft, vocabulary: Vocabulary, layout: Layout) -> Draft {
  claim tokens_of(result.runs) == tokens_of(old draft.runs)

  first = with_parts(draft, vocabulary, layout)
  if not box_address.may_be_misread(first) { return first }

  draft.may_have_street = false
  streetless = with_parts(draft, vocabulary, layout)
  if box_address.is_likelier(streetless, first, vocabulary, layout) { streetless } else { first }
}

// The parts with the surest signs go first, and each one narrows the search for the rest.
fn with_parts(take draft: Draft, vocabulary: Vocabulary, layout: Layout) -> Draft {
  claim tokens_of(result.runs) == tokens_of(old draft.runs)

  find_region.mark_country(edit draft, vocabulary)
  guess = find_postal_code.with_mistyped_code(draft, vocabulary, layout)
  find_postal_code.mark_postal_code(edit draft, vocabulary, layout)
  find_region.mark_country_before_code(edit draft, vocabulary)

  if guess is some(mistyped) {
    finished = with_other_parts(mistyped, vocabulary, layout)
    if confirms_mistyped_code(finished, draft.tokens_in(:postal_code)) { return finished }
  }

  with_other_parts(draft, vocabulary, layout)
}

// The region has to be just before the code. No valid code may have been found, unless that turned
// out to be the house number, as in "Apt 4, 12345 Broadway, Salem MA 1970".
fn confirms_mistyped_code(finished: Draft, valid_code: [Text]?) -> Bool {
  region = finished.find(:region) else return false
  finished.find(:postal_code) == region + 1
    and (valid_code is none or valid_code == finished.tokens_in(:house_number))
}

fn with_other_parts(take draft: Draft, vocabulary: Vocabulary, layout: Layout) -> Draft {
  claim tokens_of(result.runs) == tokens_of(old draft.runs)

  units.mark_boxes(edit draft, vocabulary)
  units.mark_units(edit draft, vocabulary, layout)
  if draft.may_have_street {
    find_street.mark_numbered_street(edit draft, vocabulary, layout)
  } else {
    units.mark_signed_units(edit draft, vocabulary)
  }

  find_region.mark_region(edit draft, vocabulary, layout)
  find_street.mark_unnumbered_street(edit draft, vocabulary, layout)
  street_end.split_off_city(edit draft, vocabulary, layout)
  find_city.mark_city(edit draft, vocabulary, layout)
  draft
}

fn words_of(run: Run, vocabulary: Vocabulary) -> List<Word> {
  claim typed_tokens(result) == run.tokens
  claim has_name_for_type(result)
  claim are_labeled_for(run.part, result)
  claim keeps_city_as_typed(result)
  claim if run.part == :country {
    every word in result { word.typed == run.tokens }
  }

  part = run.part else return run.tokens.map(token => Word.kept(:unrecognized, [token]))
  match part {
    :house_number => [Word.kept(:house_number, run.tokens)]
    :street => street_words(run.tokens, vocabulary)
    :unit => numbered_words(run.tokens, vocabulary.unit_words, :unit_word, :unit_number)
    :box => numbered_words(run.tokens, vocabulary.box_words, :box_word, :box_number)
    :city => name_words(:city, run.tokens, vocabulary)
    :region => [Word.standardized(:region, run.tokens, vocabulary.regions)]
    :postal_code => [Word.postal_code(run.tokens, vocabulary.postal_codes)]
    :country => [Word.standardized(:country, run.tokens, vocabulary.country_names)]
  }
}
