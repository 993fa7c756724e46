// Gives an address the standard name and the region of the one place that fits it.

import ./layout { Layout, Part, Piece }
import ./places { PlaceName }
import ./word { Word }

// `places` are those that fit.
pub fn completed(take pieces: List<Piece>, places: [PlaceName], layout: Layout) -> List<Piece> {
  if places.is_empty() { return pieces }
  for edit piece in pieces {
    if piece.part == :city { rename(edit piece, places) }
  }

  [place] = places else return pieces
  if not pieces.any(piece => piece.part == :city) {
    add(edit pieces, :city, Word.city_of(place, []), layout)
  }

  lacks_region = layout.has(:region) and not pieces.any(piece => piece.part == :region)
  if lacks_region and Word.added_region(place) is some(word) {
    add(edit pieces, :region, word, layout)
  }

  pieces
}

// A standard name is kept as typed even if other places share it. Otherwise STL would be mailed as
// ST LOUIS, and tidying that again would make it SAINT LOUIS.
fn rename(edit city: Piece, places: [PlaceName]) {
  typed = city.tokens()
  place = places.first_where(each => places.size == 1 or each.city == typed.join(" ")) else return
  city.words = [Word.city_of(place, typed)]
}

// The part goes where it would have been typed among the city, the region and the postal code,
// since a piece that the layout leaves out is printed below the one before it.
fn add(edit pieces: List<Piece>, part: Part, word: Word, layout: Layout) {
  previous = pieces.find_last_where(piece => {
    is_locality(piece) and piece.part is some(other) and layout.is_before(other, part)
  })

  at = if previous is some(index) {
    index + 1
  } else {
    pieces.find_where(piece => is_locality(piece)) else pieces.size
  }

  pieces.insert(at, Piece { part, words: [word] })
}

fn is_locality(piece: Piece) -> Bool { piece.part is some(:city | :region | :postal_code) }
