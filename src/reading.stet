// Reads an address in two passes. The first finds its parts, and the second labels their words.

import ./draft { Draft, Run }
import ./find_city
import ./find_postal_code
import ./find_region
import ./find_street
import ./layout { Layout, Piece }
import ./street { name_words, street_words }
import ./street_end
import ./units { numbered_words }
import ./vocabulary { Vocabulary }
import ./word { Word }

// Returns an address's pieces, in the order that they were typed.
pub fn read_pieces(segments: [List<Text>], vocabulary: Vocabulary, layout: Layout) -> List<Piece> {
  runs = find_parts(segments, vocabulary, layout).runs
  runs.map(run => Piece {
    part: run.part,
    words: words_of(run, vocabulary),
    starts_segment: run.starts_segment,
  })
}

// The parts with the surest signs go first, and each one narrows the search for the rest.
fn find_parts(segments: [List<Text>], vocabulary: Vocabulary, layout: Layout) -> Draft {
  var draft = Draft(segments)
  find_region.mark_country(edit draft, vocabulary)
  find_postal_code.mark_postal_code(edit draft, vocabulary, layout)
  units.mark_boxes(edit draft, vocabulary)
  units.mark_units(edit draft, vocabulary, layout)
  find_street.mark_numbered_street(edit draft, vocabulary, layout)
  find_region.mark_region(edit draft, vocabulary, layout)
  find_street.mark_unnumbered_street(edit draft, vocabulary, layout)
  street_end.split_off_city(edit draft, vocabulary, layout)
  find_city.mark_city(edit draft, vocabulary, layout)
  draft
}

fn words_of(run: Run, vocabulary: Vocabulary) -> List<Word> {
  part = run.part else return run.tokens.map(token => Word.kept(:unrecognized, [token]))
  match part {
    :house_number => [Word.kept(:house_number, run.tokens)]
    :street => street_words(run.tokens, vocabulary)
    :unit => numbered_words(run.tokens, vocabulary.unit_words, :unit_word, :unit_number)
    :box => numbered_words(run.tokens, vocabulary.box_words, :box_word, :box_number)
    :city => name_words(:city, run.tokens, vocabulary)
    :region => [Word.standardized(:region, run.tokens, vocabulary.regions)]
    :postal_code => [Word.postal_code(run.tokens, vocabulary.postal_codes)]
    :country => [Word.standardized(:country, run.tokens, vocabulary.country_names)]
  }
}
