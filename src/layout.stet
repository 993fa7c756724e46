// A country's line order, which says where each part of an address is printed.

import ./word { Word }

pub table Part | description: Str {
  house_number | "house number"
  street       | "street"
  unit         | "unit"
  box          | "post office box"
  city         | "city"
  region       | "region"
  postal_code  | "postal code"
  country      | "country"
}

// Words that were typed together as one part. Unrecognized words have no part.
pub data Piece { part: Part?, words: List<Word>, starts_segment: Bool = true }

pub fn Piece.tokens(self) -> List<Text> { @words.flat_map(word => word.typed) }

pub spec fn words_in(pieces: [Piece]) -> [Word] { pieces.flat_map(piece => piece.words) }

pub type LayoutError = missing_part(Part) | repeated_part(Part)

pub LayoutError is Shown {
  fn text(self) -> Text {
    match self {
      :missing_part(part) => "the line order has no {part.description}"
      :repeated_part(part) => "the line order has the {part.description} twice"
    }
  }
}

// An address can't be read without knowing the order of these.
const required_parts: List<Part> = [:house_number, :street, :city]

// `inserted` is 0 on one of the layout's own lines, and orders the lines that are added below it.
type Place { line: Int, inserted: Int = 0, column: Int = 0 }

Place is Ordered

pub type Layout { places: Map<Part, Place> }

pub fn Layout.new(lines: [List<Part>]) -> Layout fails LayoutError {
  var places = Map<Part, Place>()
  for line, parts in lines {
    for column, part in parts {
      if places.has(part) { fail :repeated_part(part) }
      places[part] = Place { line, column }
    }
  }

  for part in required_parts {
    if not places.has(part) { fail :missing_part(part) }
  }

  Layout { places }
}

pub fn Layout.has(self, part: Part) -> Bool { @places.has(part) }

// A part that the layout leaves out counts as coming after all those that it has.
pub fn Layout.is_before(self, first: Part, second: Part) -> Bool {
  place = @places.get(first) else return false
  other = @places.get(second) else return true
  place < other
}

// Whether `second` is the next part after `first`, on the same line or on a later one.
pub fn Layout.is_just_before(self, first: Part, second: Part) -> Bool {
  @has(second)
    and @is_before(first, second)
    and not Part.all.any(part => @is_before(first, part) and @is_before(part, second))
}

type PlacedPiece { place: Place, piece: Piece }

// Sorts the pieces by their places. A piece that has no place in the layout gets a line of its own,
// below the piece that was typed before it.
fn Layout.placed(self, pieces: [Piece]) -> List<PlacedPiece> {
  claim is_permutation(words_placed(result), words_in(pieces))

  var placed = List<PlacedPiece>(), line = -1
  for at, piece in pieces {
    invariant words_placed(placed) == words_in(pieces[..at])

    place = @place_of(piece) else Place { line, inserted: at + 1 }
    placed.push(PlacedPiece { place, piece })
    line = place.line
  }

  spec unsorted = placed
  placed.sort_by(piece => piece.place)
  proof sorting_keeps_words(placed, unsorted)
  placed
}

pub fn Layout.in_order(self, pieces: [Piece]) -> List<Piece> {
  @placed(pieces).map(each => each.piece)
}

// Returns the words of each mailing line.
pub fn Layout.arrange(self, pieces: [Piece]) -> List<List<Word>> {
  claim is_permutation(result.flatten(), words_in(pieces))

  placed = @placed(pieces)
  lines = placed.chunks_by(piece => (piece.place.line, piece.place.inserted))
  var arranged = List<List<Word>>()
  for at, on_line in lines {
    invariant identical(
      arranged.flat_map(words => words),
      words_placed(lines[..at].flat_map(each => each)),
    )

    arranged.push(on_line.flat_map(each => each.piece.words))
  }

  prove identical(lines.flat_map(each => each), placed)
  arranged
}

fn Layout.place_of(self, piece: Piece) -> Place? { @places.get(try piece.part) }

spec fn words_placed(placed: [PlacedPiece]) -> [Word] { placed.flat_map(each => each.piece.words) }

proof fn sorting_keeps_words(sorted: [PlacedPiece], unsorted: [PlacedPiece]) {
  require is_permutation(sorted, unsorted)
  claim is_permutation(words_placed(sorted), words_placed(unsorted))

  prove every word in words_placed(sorted) + words_placed(unsorted) {
    words_placed(sorted).count_of(word) == words_placed(unsorted).count_of(word)
  } by {
    // A word's count is a sum over the pieces, and reordering them doesn't change a sum.
    count_by_piece(sorted, word)
    count_by_piece(unsorted, word)
    permutation_sum(sorted, unsorted, each => each.piece.words.count_of(word))
  }
}

proof fn count_by_piece(placed: [PlacedPiece], word: Word) {
  claim words_placed(placed).count_of(word) == placed.sum(each => each.piece.words.count_of(word))
}
