// Finds the name or the company that's typed above an address, so that the key can leave it out.

import ./key { has_number, numbered }
import ./layout { Piece }
import ./tokens { is_lone_letter, looks_ordinal }
import ./vocabulary { Vocabulary }

// `pieces` are in the order of the mailing lines, where an addressee is still at the top.
pub fn without_addressee(pieces: [Piece], vocabulary: Vocabulary) -> List<Piece> {
  spec first = start_of_address(pieces)

  // Nothing is left out from the start of the address on, and before it only what may tell doors
  // apart stays.
  claim identical(
    result,
    pieces[..first].filter(piece => may_name_door(piece, vocabulary)) + pieces[first..],
  )

  claim if every piece in pieces { piece.part is not some(:house_number | :box) } {
    identical(result, pieces)
  }

  // So the key never loses a house number, a street or any other recognized part.
  claim identical(recognized(result), recognized(pieces))

  // Nor does it lose a number, even one that wasn't recognized.
  claim identical(numbered(result), numbered(pieces))

  start = start_of_address(pieces)
  kept = door_lines(pieces[..start], vocabulary)

  // No line of the addressee is recognized, whether it's kept or not.
  prove recognized(pieces[..start]).size == 0 and recognized(kept).size == 0
  kept + pieces[start..]
}

fn start_of_address(pieces: [Piece]) -> Size {
  claim result <= pieces.size and every piece in pieces[..result] { piece.part is none }

  // An address with a house or a box starts at its first recognized part.
  claim if has_house_or_box(pieces) and not has_ordinal_house(pieces) {
    result < pieces.size and pieces[result].part is not none
  }

  // The exception is an ordinal house number. Then it starts at any number that comes sooner.
  claim if has_ordinal_house(pieces) {
    result < pieces.size
      and (pieces[result].part is not none or has_number(pieces[result]))
      and every piece in pieces[..result] { not has_number(piece) }
  }

  if not has_house_or_box(pieces) { return 0 }
  first_part = pieces.find_where(piece => piece.part is not none) else return 0
  if not has_ordinal_house(pieces) { return first_part }

  // In "1500 Broadway (between 43rd and 44th St)", 43rd is taken for the house number. The address
  // has begun at the real one, so BETWEEN is no addressee.
  pieces[..first_part].find_where(piece => has_number(piece)) else first_part
}

fn door_lines(addressee: [Piece], vocabulary: Vocabulary) -> List<Piece> {
  claim identical(result, addressee.filter(piece => may_name_door(piece, vocabulary)))
  claim identical(numbered(result), numbered(addressee))

  var kept = List<Piece>()
  for at, line in addressee {
    invariant identical(numbered(kept), numbered(addressee[..at]))

    if may_name_door(line, vocabulary) { kept.push(line) }
  }

  kept
}

spec fn recognized(pieces: [Piece]) -> [Piece] { pieces.filter(piece => piece.part is not none) }

// With neither, a name such as Rose Cottage may be all that tells the address from its neighbor's.
fn has_house_or_box(pieces: [Piece]) -> Bool {
  pieces.any(piece => piece.part is some(:house_number | :box))
}

fn has_ordinal_house(pieces: [Piece]) -> Bool {
  pieces.any(
    piece => piece.part == :house_number and piece.words.any(word => looks_ordinal(word.text))
  )
}

// As "RR 2", "Ground Floor Flat" and "B" do. So does "Studio 54", but it's better to miss a
// duplicate than to drop a customer. Several lone letters are likelier to be initials.
fn may_name_door(line: Piece, vocabulary: Vocabulary) -> Bool {
  claim result or key.numbers_of(line).size == 0

  typed = line.tokens()
  has_number(line)
    or vocabulary.unit_words.occurs_in(typed)
    or (typed is [token] and is_lone_letter(token))
}
