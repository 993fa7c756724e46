// A country's line order, which says where each part of an address is printed.

import ./word { Word }

pub table Part | description: Str {
  house_number | "house number"
  street       | "street"
  unit         | "unit"
  box          | "post office box"
  city         | "city"
  region       | "region"
  postal_code  | "postal code"
  country      | "country"
}

// Words that were typed together as one part. Unrecognized words have no part.
pub data Piece { part: Part?, words: List<Word>, starts_segment: Bool = true }

pub fn Piece.tokens(self) -> List<Text> { @words.flat_map(word => word.typed) }

// Whether it came from the table of places, with nothing typed for it.
pub fn Piece.is_added(self) -> Bool { @words.all(word => word.typed.is_empty()) }

pub spec fn words_in(pieces: [Piece]) -> [Word] { pieces.flat_map(piece => piece.words) }

// Whether each word's label is one of the part's own.
pub spec fn are_labeled_for(part: Part?, words: [Word]) -> Bool {
  every word in words {
    match word.label {
      :house_number => part == :house_number
      :direction | :street_name | :street_type => part == :street
      :name_prefix => part == :street or part == :city
      :unit_word | :unit_number => part == :unit
      :box_word | :box_number => part == :box
      :city => part == :city
      :region => part == :region
      :postal_code => part == :postal_code
      :country => part == :country
      :unrecognized => part is none
    }
  }
}

pub type LayoutError = missing_part(Part) | repeated_part(Part)

pub LayoutError is Shown {
  fn text(self) -> Text {
    match self {
      :missing_part(part) => "the line order has no {part.description}"
      :repeated_part(part) => "the line order has the {part.description} twice"
    }
  }
}

// An address can't be read without knowing the order of these.
const required_parts: List<Part> = [:house_number, :street, :city]

// Where a piece is printed. `inserted` is 0 on one of the layout's own lines, and orders the lines
// that are added below it.
type Slot { line: Int, inserted: Int = 0, column: Int = 0 }

Slot is Ordered

pub type Layout { slots: Map<Part, Slot> }

pub fn Layout.new(lines: [List<Part>]) -> Layout fails LayoutError {
  claim if succeeds {
    every line, parts in lines {
      every column, part in parts { result.slots.get(part) == Slot { line, column } }
    }
  }

  var slots = Map<Part, Slot>()
  for line, parts in lines {
    for column, part in parts {
      if slots.has(part) { fail :repeated_part(part) }
      slots[part] = Slot { line, column }
    }
  }

  for part in required_parts {
    if not slots.has(part) { fail :missing_part(part) }
  }

  Layout { slots }
}

pub fn Layout.has(self, part: Part) -> Bool { @slots.has(part) }

// A part that the layout leaves out counts as coming after all those that it has.
pub fn Layout.is_before(self, first: Part, second: Part) -> Bool {
  slot = @slots.get(first) else return false
  other = @slots.get(second) else return true
  slot < other
}

// Whether `second` is the next part after `first`, on the same line or on a later one.
pub fn Layout.is_just_before(self, first: Part, second: Part) -> Bool {
  @has(second)
    and @is_before(first, second)
    and not Part.all.any(part => @is_before(first, part) and @is_before(part, second))
}

// `mailed` is the typed pieces in the layout's order. Those of one part, such as BLDG 3 and APT 4,
// stay in the order that they were typed.
pub spec fn Layout.is_mailing_order(self, mailed: [Piece], typed: [Piece]) -> Bool {
  is_permutation(mailed, typed) and @orders_parts(mailed) and @keeps_typed_order(mailed, typed)
}

spec fn Layout.orders_parts(self, mailed: [Piece]) -> Bool {
  every j in 0..mailed.size {
    every i in 0..j {
      if mailed[i].part is some(earlier) and @has(earlier) and mailed[j].part is some(later) {
        not @is_before(later, earlier)
      }
    }
  }
}

spec fn Layout.keeps_typed_order(self, mailed: [Piece], typed: [Piece]) -> Bool {
  every part: Part {
    not @has(part) or identical(pieces_of(part, mailed), pieces_of(part, typed))
  }
}

spec fn pieces_of(part: Part, pieces: [Piece]) -> [Piece] {
  pieces.filter(piece => piece.part == part)
}

pub spec fn pieces_on(lines: [List<Piece>]) -> [Piece] { lines.flat_map(line => line) }

type SlottedPiece { slot: Slot, typed_at: Int, piece: Piece }

// Sorts the pieces by their slots. A piece that has no slot in the layout gets a line of its own,
// below the piece that was typed before it.
fn Layout.slotted(self, pieces: [Piece]) -> List<SlottedPiece> {
  claim @is_mailing_order(without_slots(result), pieces)

  var slotted = List<SlottedPiece>(), line = -1
  for at, piece in pieces {
    invariant identical(without_slots(slotted), pieces[..at])

    slot = @slot_of(piece) else Slot { line, inserted: at + 1 }
    slotted.push(SlottedPiece { slot, typed_at: at, piece })
    line = slot.line
  }

  spec unsorted = slotted
  slotted.sort_by(each => (each.slot, each.typed_at))
  proof sorting_gives_mailing_order(self, slotted, unsorted)
  slotted
}

// Returns the pieces on each mailing line.
pub fn Layout.arrange(self, pieces: [Piece]) -> List<List<Piece>> {
  claim @is_mailing_order(pieces_on(result), pieces)

  slotted = @slotted(pieces)
  lines = slotted.chunks_by(piece => (piece.slot.line, piece.slot.inserted))
  var arranged = List<List<Piece>>()
  for at, on_line in lines {
    invariant identical(pieces_on(arranged), without_slots(lines[..at].flat_map(each => each)))

    arranged.push(on_line.map(each => each.piece))
  }

  prove identical(lines.flat_map(each => each), slotted)
  arranged
}

fn Layout.slot_of(self, piece: Piece) -> Slot? { @slots.get(try piece.part) }

spec fn without_slots(slotted: [SlottedPiece]) -> [Piece] { slotted.map(each => each.piece) }

spec fn Layout.is_in_own_slot(self, each: SlottedPiece) -> Bool {
  if @slot_of(each.piece) is some(slot) { each.slot == slot } else { true }
}

spec fn goes_before(a: SlottedPiece, b: SlottedPiece) -> Bool {
  (a.slot, a.typed_at) < (b.slot, b.typed_at)
}

proof fn sorting_gives_mailing_order(
  layout: Layout,
  sorted: [SlottedPiece],
  typed: [SlottedPiece],
) {
  require is_permutation(sorted, typed), sorted.sorted(goes_before)
  require every i in 0..typed.size { typed[i].typed_at == i }
  require every each in typed { layout.is_in_own_slot(each) }
  claim layout.is_mailing_order(without_slots(sorted), without_slots(typed))

  permutation_map(sorted, typed, each => each.piece)
  prove every part: Part {
    if layout.has(part) {
      identical(pieces_of(part, without_slots(sorted)), pieces_of(part, without_slots(typed)))
    }
  } by {
    sorting_keeps_typed_order(layout, sorted, typed, part)
  }
}

proof fn sorting_keeps_typed_order(
  layout: Layout,
  sorted: [SlottedPiece],
  typed: [SlottedPiece],
  part: Part,
) {
  require is_permutation(sorted, typed), sorted.sorted(goes_before), layout.has(part)
  require every i in 0..typed.size { typed[i].typed_at == i }
  require every each in typed { layout.is_in_own_slot(each) }
  claim identical(pieces_of(part, without_slots(sorted)), pieces_of(part, without_slots(typed)))

  a = sorted.filter(each => each.piece.part == part)
  b = typed.filter(each => each.piece.part == part)

  // Both lists are sorted, and one is a permutation of the other, so they're equal.
  prove a.sorted(goes_before)
  prove every i in 1..b.size { b[i - 1].typed_at < b[i].typed_at }
  prove every each in b { layout.slots.get(part) == each.slot }
  permutation_sorted(a, b, goes_before)
  prove identical(pieces_of(part, without_slots(sorted)), without_slots(a))
  prove identical(pieces_of(part, without_slots(typed)), without_slots(b))
}
