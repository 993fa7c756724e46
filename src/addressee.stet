// Finds the name or the company that's typed above an address, so that the key can leave it out.

import unicode

import ./layout { Piece }
import ./tokens { is_identifier, is_number }

// As in 12bis. A word with more, such as 7-Eleven, is a name.
const most_letters_in_number = 3

// `pieces` are in the order that they were typed.
pub fn without_addressee(pieces: [Piece]) -> List<Piece> {
  // Nothing is left out from the first recognized part on, and before it only a door's number
  // stays.
  claim every first in 0..pieces.size {
    if pieces[first].part is not none and every piece in pieces[..first] { piece.part is none } {
      identical(
        result,
        pieces[..first].filter(piece => may_number_door(piece.tokens())) + pieces[first..],
      )
    }
  }

  claim if every piece in pieces { piece.part is none } { identical(result, pieces) }

  // So the key never loses a house number, a street or any other recognized part.
  claim identical(recognized(result), recognized(pieces))

  start = pieces.find_where(piece => piece.part is not none) else return pieces
  pieces[..start].filter(piece => may_number_door(piece.tokens())) + pieces[start..]
}

spec fn recognized(pieces: [Piece]) -> [Piece] { pieces.filter(piece => piece.part is not none) }

// The first line of "4B, 12 Main St" or "12 - 14 Elm St" isn't recognized, but it's all that tells
// the address from its neighbor's. Several letters with no number are likelier to be initials.
fn may_number_door(line: [Text]) -> Bool {
  (line.size == 1 or line.any(token => is_number(token))) and line.all(token => {
    is_identifier(token) and token.chars.filter(unicode.is_letter).size <= most_letters_in_number
  })
}
