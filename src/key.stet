// Makes the comparison key, which is the words of the mailing lines with minor differences folded
// away. Two addresses have to match even if a missing comma made one of them split in the wrong
// place, so nothing in the key may show where the street ends and the city begins.

import ./digits { digits }
import ./layout { Layout, Piece }
import ./numbers { no_numbers_in_joined, number_in, numbers_in, writes_out_fractions }
import ./terms { plain_terms, with_plain_fractions, with_plain_ordinal }
import ./tokens { is_number }
import ./units { needs_no_comma }
import ./vocabulary { Vocabulary }
import ./word { Word }

// The key is terms with spaces between them, and those that have a digit are just these numbers.
pub spec fn holds_numbers(key: [u8], terms: [Text], numbers: [[Int]]) -> Bool {
  key == terms.join(" ") and numbers_in(terms) == numbers
}

// Two keys have the same numbers, in the same order.
pub spec fn have_same_numbers(key: [u8], other: [u8]) -> Bool {
  any terms: List<Text>, others: List<Text> {
    other == others.join(" ") and holds_numbers(key, terms, numbers_in(others))
  }
}

// The numbers of the pieces, in order, except that some pieces come last.
pub spec fn numbers_in_key_order(
  pieces: [Piece],
  vocabulary: Vocabulary,
  layout: Layout,
) -> [[Int]] {
  numbers_in_place(pieces, vocabulary, layout) + numbers_put_last(pieces, vocabulary, layout)
}

spec fn numbers_in_place(pieces: [Piece], vocabulary: Vocabulary, layout: Layout) -> [[Int]] {
  pieces.flat_map(piece => if goes_last(piece, vocabulary, layout) {
    []
  } else {
    numbers_of(piece)
  })
}

spec fn numbers_put_last(pieces: [Piece], vocabulary: Vocabulary, layout: Layout) -> [[Int]] {
  pieces.flat_map(piece => if goes_last(piece, vocabulary, layout) {
    numbers_of(piece)
  } else {
    []
  })
}

pub fn has_number(piece: Piece) -> Bool {
  claim result or numbers_of(piece).size == 0

  piece.words.any(word => is_number(compared_text(word)))
}

pub spec fn numbered(pieces: [Piece]) -> [Piece] {
  pieces.filter(piece => numbers_of(piece).size > 0)
}

// So leaving any other piece out takes no number out of the key.
pub proof fn numbers_are_in_numbered_pieces(
  pieces: [Piece],
  vocabulary: Vocabulary,
  layout: Layout,
) {
  claim numbers_in_place(numbered(pieces), vocabulary, layout)
    == numbers_in_place(pieces, vocabulary, layout)
  claim numbers_put_last(numbered(pieces), vocabulary, layout)
    == numbers_put_last(pieces, vocabulary, layout)

  if pieces.size > 0 {
    numbers_are_in_numbered_pieces(pieces[..pieces.size - 1], vocabulary, layout)
  }
}

// So the key loses no number by leaving the country's name out.
pub spec fn has_no_number_in_country(piece: Piece) -> Bool {
  piece.part != :country
    or every word in piece.words { word.label == :country and digits(word.text).size == 0 }
}

pub spec fn numbers_of(piece: Piece) -> [[Int]] { numbers_of_words(piece.words) }

spec fn numbers_of_words(words: [Word]) -> [[Int]] {
  words.flat_map(word => number_in(compared_text(word)))
}

// `pieces` are in the order of the mailing lines.
pub fn comparison_key(pieces: [Piece], vocabulary: Vocabulary, layout: Layout) -> Text {
  proved require every piece in pieces { has_no_number_in_country(piece) }
  claim any each: List<Text> {
    holds_numbers(result, each, numbers_in_key_order(pieces, vocabulary, layout))
  }

  has_region = pieces.any(piece => piece.part == :region)

  var builder = KeyBuilder {}, last_terms = List<Text>()
  for at, piece in pieces {
    invariant builder.numbers() == numbers_in_place(pieces[..at], vocabulary, layout)
    invariant numbers_in(last_terms) == numbers_put_last(pieces[..at], vocabulary, layout)

    if piece.part == :country { continue }
    if goes_last(piece, vocabulary, layout) {
      last_terms += unfolded(piece.words, vocabulary)
      continue
    }

    if piece.part == :postal_code and not has_region {
      standardize_region(edit builder.names, vocabulary)
    }

    builder.add(piece, vocabulary)
  }

  drop_country_name(edit builder.names, vocabulary)
  all = builder.done + vocabulary.synonyms.folded(builder.names) + last_terms
  key = all.join(" ")
  prove holds_numbers(key, all, numbers_in_key_order(pieces, vocabulary, layout))
  key
}

// Neighboring names are folded together, since a phrase such as North East may span the split. So
// they wait in `names` until some other word comes.
type KeyBuilder { done: List<Text> = [], names: List<Text> = [] }

spec fn KeyBuilder.numbers(self) -> [[Int]] { numbers_in(@done) + numbers_in(@names) }

fn KeyBuilder.add(edit self, piece: Piece, vocabulary: Vocabulary) {
  claim @numbers() == (old self).numbers() + numbers_of_words(piece.words)

  kept = direction_in_name(piece.words, vocabulary)
  untyped_name = start_of_untyped_name(piece.words)
  for at, word in piece.words {
    invariant @numbers() == (old self).numbers() + numbers_of_words(piece.words[..at])

    is_kept = kept is some((start, end)) and start <= at < end
    if untyped_name == at and not is_kept {
      @add_start_of_name(compared_text(word), vocabulary)
    } else if is_name(piece) and not is_kept {
      @names.push(compared_text(word))
    } else {
      @done.append(vocabulary.synonyms.folded(@names))
      @done.append(unfolded_terms(word, vocabulary))
      @names.clear()
    }
  }
}

// The direction in Nordstraße is the street's name, as it is in Nord Straße, so it isn't folded.
fn KeyBuilder.add_start_of_name(edit self, text: Str, vocabulary: Vocabulary) {
  claim @numbers() == (old self).numbers() + number_in(text)

  if vocabulary.synonyms.endings.cut_word(text) is some((stem, ending))
      and vocabulary.directions.has(stem) {
    @done.append(vocabulary.synonyms.folded(@names))
    @done.extend(stem)
    @names = [ending]
  } else {
    @names.push(text)
  }
}

// Without commas, the words of any of these parts can be taken for another's.
fn is_name(piece: Piece) -> Bool { piece.part is none | some(:street | :city | :region) }

// Finds a direction that begins a street's name, since N St and North St are different streets.
fn direction_in_name(words: [Word], vocabulary: Vocabulary) -> (Int, Int)? {
  start = try words.find_where(word => word.label == :street_name)
  size = try vocabulary.directions.match_start(words[start..].map(word => word.text))
  (start, start + size)
}

// Finds where a street's name begins, if no word of its own is the street's type.
fn start_of_untyped_name(words: [Word]) -> Int? {
  if words.any(word => word.label == :street_type) { return none }
  words.find_where(word => word.label == :street_name)
}

// A part that's printed between the street and the city would show the split. But a unit that may
// be read as part of either has to stay between them, so that both readings match.
fn goes_last(piece: Piece, vocabulary: Vocabulary, layout: Layout) -> Bool {
  claim if result {
    piece.part is not none | some(:house_number | :street | :city)
  }

  part = piece.part else return false
  layout.is_before(:house_number, :street)
    and layout.is_before(:street, part)
    and layout.is_before(part, :city)
    and (part is not :unit | :box or needs_no_comma(piece.words, vocabulary))
}

// In "12 Broadway Salem Oregon 97301", no type ends the street, so it has taken in the region too.
// A street and a city need a word each.
fn standardize_region(edit names: List<Text>, vocabulary: Vocabulary) {
  claim numbers_in(names) == numbers_in(old names)

  size = vocabulary.regions.match_end(names) else return
  start = names.size - size
  if start >= 2 and vocabulary.regions.standard(names[start..]) is some(region) {
    proof no_numbers_in_joined(names[start..])
    names = names[..start] + [region]
  }
}

// "Paris France" is read as a city, since Fort de France is one. Both lose their last word here.
fn drop_country_name(edit names: List<Text>, vocabulary: Vocabulary) {
  claim numbers_in(names) == numbers_in(old names)

  while vocabulary.country_names.match_end(names) is some(size) and size < names.size {
    decreases names.size

    start = names.size - size
    proof no_numbers_in_joined(names[start..])
    names.truncate(start)
  }
}

fn unfolded(words: [Word], vocabulary: Vocabulary) -> List<Text> {
  claim numbers_in(result) == numbers_of_words(words)

  words.flat_map(word => unfolded_terms(word, vocabulary))
}

fn unfolded_terms(word: Word, vocabulary: Vocabulary) -> List<Text> {
  claim numbers_in(result) == number_in(compared_text(word))

  is_alike = word.label == :unit_word and vocabulary.alike_unit_words.has(word.text)
  if is_alike { return ["#"] }

  // Apt Å and Apt A may be neighbors.
  text = compared_text(word)
  if word.label == :unit_number and not is_number(text) { [text] } else { plain_terms(text) }
}

// The claims about the key start from this, so its own say what a word may lose.
fn compared_text(word: Word) -> Text {
  claim if word.label is :house_number | :unit_number {
    writes_out_fractions(result, with_plain_ordinal(word.text))
  } else {
    result == with_plain_ordinal(word.text)
  }

  text = with_plain_ordinal(word.text)
  if word.label is :house_number | :unit_number { with_plain_fractions(text) } else { text }
}
