// Finds the name or the company that's typed above an address, so that the key can leave it out.

import ./layout { Piece }

// `pieces` are in the order that they were typed.
pub fn without_addressee(pieces: [Piece]) -> List<Piece> {
  start = pieces.find_where(piece => piece.part is not none) else pieces.size
  pieces[start..]
}
