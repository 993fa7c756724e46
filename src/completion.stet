// Gives an address the standard name and the region of the one place that fits it.

import ./key { has_no_number_in_country }
import ./layout { Layout, Part, Piece, are_labeled_for, words_in }
import ./places { PlaceName }
import ./word { Word, has_name_for_type, renames_city_only_to, typed_tokens }

spec fn is_well_formed(piece: Piece, places: [PlaceName]) -> Bool {
  has_name_for_type(piece.words)
    and are_labeled_for(piece.part, piece.words)
    and has_no_number_in_country(piece)
    and renames_city_only_to(places, piece.words)
}

spec fn without_city_or_region(pieces: [Piece]) -> [Piece] {
  pieces.filter(piece => piece.part is not some(:city | :region))
}

// `places` are those that fit.
pub fn completed(take pieces: List<Piece>, places: [PlaceName], layout: Layout) -> List<Piece> {
  proved require every piece in pieces { is_well_formed(piece, places) }
  claim every piece in result { is_well_formed(piece, places) }
  claim typed_tokens(words_in(result)) == typed_tokens(words_in(old pieces))

  // So no postal code is added, dropped or changed.
  claim identical(without_city_or_region(result), without_city_or_region(old pieces))
  claim if places.is_empty() { identical(result, old pieces) }

  if places.is_empty() { return pieces }
  rename_city(edit pieces, places)

  [place] = places else return pieces
  if not pieces.any(piece => piece.part == :city) {
    add(edit pieces, :city, Word.city_of(place, []), layout)
  }

  lacks_region = layout.has(:region) and not pieces.any(piece => piece.part == :region)
  if lacks_region and Word.added_region(place) is some(word) {
    add(edit pieces, :region, word, layout)
  }

  pieces
}

// A standard name is kept as typed even if other places share it. Otherwise STL would be mailed as
// ST LOUIS, and tidying that again would make it SAINT LOUIS.
fn rename_city(edit pieces: List<Piece>, places: [PlaceName]) {
  claim typed_tokens(words_in(pieces)) == typed_tokens(words_in(old pieces))
  claim identical(without_city_or_region(pieces), without_city_or_region(old pieces))

  at = pieces.find_where(piece => piece.part == :city) else return
  typed = pieces[at].tokens()
  place = places.first_where(each => places.size == 1 or each.city == typed.join(" ")) else return
  pieces[at].words = [Word.city_of(place, typed)]
}

// The part goes where it would have been typed among the city, the region and the postal code,
// since a piece that the layout leaves out is printed below the one before it.
fn add(edit pieces: List<Piece>, part: Part, word: Word, layout: Layout) {
  proved require word.typed.is_empty() and part is :city | :region
  claim typed_tokens(words_in(pieces)) == typed_tokens(words_in(old pieces))
  claim identical(without_city_or_region(pieces), without_city_or_region(old pieces))

  previous = pieces.find_last_where(piece => {
    is_locality(piece) and piece.part is some(other) and layout.is_before(other, part)
  })

  at = if previous is some(index) {
    index + 1
  } else {
    pieces.find_where(piece => is_locality(piece)) else pieces.size
  }

  pieces.insert(at, Piece { part, words: [word] })
}

fn is_locality(piece: Piece) -> Bool { piece.part is some(:city | :region | :postal_code) }
