// Rewrites freely typed street addresses into a standard mailing form and a matching key.

pub module

// Anyone can type an address, so no text may crash the caller.
must only panic explicitly

import ./src/addressee { without_addressee }
import ./src/content { content_of_flattened, content_of_tokens, flattened }
import ./src/doubts { find_doubts }
import ./src/key { comparison_key, holds_numbers, numbers_in_key_order }
import ./src/layout { Layout, Piece, pieces_on, words_in }
import ./src/places
import ./src/reading { Reading, read_address }
import ./src/spaced { joining_keeps_words, spaced_words, spaced_words_in }
import ./src/spacing { mended_segments }
import ./src/tokens { typed_content }
import ./src/vocabulary { Vocabulary }
import ./src/word { shown_words }
import ./src/word_table

pub type Tables = vocabulary.Tables
pub type TypePosition = vocabulary.TypePosition
pub type Place = places.Place
pub type PlaceName = places.PlaceName
pub type Part = layout.Part
pub type Word = word.Word
pub type Label = word.Label
pub type Doubt = doubts.Doubt
pub type TableError = word_table.TableError
pub type LayoutError = layout.LayoutError

// One country's way of writing addresses. Make it once, and use it for any number of them.
pub type Country { vocabulary: Vocabulary, layout: Layout, key_ignores_addressee: Bool }

// `line_order` lists the parts on each mailing line, from the top. It needs a house number, a
// street and a city.
pub fn Country.new(tables: Tables, line_order: [List<Part>]) -> Country
    fails TableError | LayoutError {
  Country {
    vocabulary: Vocabulary(tables),
    layout: Layout(line_order),
    key_ignores_addressee: tables.key_ignores_addressee,
  }
}

pub data Address {
  // The mailing lines, with a newline between each and the next.
  text: Text,
  // Equal for two ways of typing one address. Only compare keys from the same Country.
  key: Text,
  // Each word with its label, in the order that they were typed. A place may add a city and a
  // region.
  words: List<Word>,
  // What a person may want to check.
  doubts: List<Doubt>,
}

pub fn Address.lines(self) -> List<Str> { @text.lines() }

// Rewrites an address, which may be typed on one line or on several. Tidying the result's text
// again gives the same text and the same key.
pub fn Country.tidy(self, typed: Str) -> Address {
  spec pieces = @read(typed).pieces

  // The words have all that was typed, in order, and a street's type never leaves it without a
  // name.
  claim identical(result.words, words_in(pieces))
  claim content_of_tokens(word.typed_tokens(result.words)) == typed_content(typed)
  claim word.typed_tokens(result.words) == flattened(mended_segments(typed, @vocabulary))
  claim word.has_name_for_type(result.words)

  // A city is only renamed or added if just one place was found to fit.
  claim word.renames_city_only_to(@read(typed).fit.places(), result.words)

  // The text has just those words, in the mailing order.
  claim @has_words_of(result.text, pieces)
    or (result.text == typed and result.doubts.has(:left_as_typed))

  // The key has just the numbers that are read in the mailed text.
  claim @has_numbers_of(result.key, @read(result.text).pieces)

  // If the addressee counts, those are also the numbers of `result.words`, which were read in the
  // typed text. The claim above doesn't cover this, since the two readings may have other labels.
  claim if not @key_ignores_addressee { @has_numbers_of(result.key, pieces) }

  // Otherwise the key is that of the mailed text without its addressee.
  claim if @key_ignores_addressee {
    result.key == @key_without_addressee(@read(result.text).pieces)
  }

  // It's left as typed only if its own lines would be read differently, and then it says so.
  claim if @rewrite(@read(typed)) returns first and @rewrite(@read(first.text)) returns second {
    if second.text == first.text and second.key == first.key {
      result.text == first.text and not result.doubts.has(:left_as_typed)
    } else {
      result.text == typed and result.doubts.has(:left_as_typed)
    }
  }

  claim terminates

  reading = @read(typed)
  var address = @rewrite(reading)

  // Moving a word can change what it seems to be. If the new lines would be read as some other
  // address, it's safer to mail what was typed.
  rereading = @read(address.text)
  again = @rewrite(rereading)
  is_stable = again.text == address.text and again.key == address.key
  if not is_stable {
    address.text = typed
    address.doubts.push(:left_as_typed)
  }

  // This comes last so that it can't change the lines. The addressee is the one that's read in
  // them, or else tidying them again could change the key.
  if @key_ignores_addressee {
    address.key = @key_without_addressee(if is_stable { rereading.pieces } else { reading.pieces })
  }

  address
}

pub proof fn tidying_again_changes_nothing(country: Country, typed: Str) {
  claim if country.tidy(typed) returns once and country.tidy(once.text) returns twice {
    twice.text == once.text and twice.key == once.key
  }
}

pub proof fn ignoring_addressee_changes_only_key(country: Country, typed: Str) {
  spec ignoring = Country { ..country, key_ignores_addressee: true }
  spec counting = Country { ..country, key_ignores_addressee: false }

  claim if ignoring.tidy(typed) returns address and counting.tidy(typed) returns counted {
    identical(address, Address { ..counted, key: address.key })
  }
}

pub proof fn ignoring_addressee_keeps_every_number(country: Country, typed: Str) {
  spec ignoring = Country { ..country, key_ignores_addressee: true }
  spec counting = Country { ..country, key_ignores_addressee: false }

  claim if ignoring.tidy(typed) returns address and counting.tidy(typed) returns counted {
    key.have_same_numbers(address.key, counted.key)
  }
}

// The key here still has the addressee.
fn Country.rewrite(self, reading: Reading) -> Address {
  proved require every piece in reading.pieces { key.has_no_number_in_country(piece) }
  claim identical(result.words, words_in(reading.pieces))
  claim not result.doubts.has(:left_as_typed)
  claim @has_words_of(result.text, reading.pieces)
  claim @has_numbers_of(result.key, reading.pieces)

  Reading { pieces, fit } = reading
  lines = @layout.arrange(pieces)
  in_order = lines.flatten()
  text = printed(lines)

  Address {
    text,
    key: comparison_key(in_order, @vocabulary, @layout),
    words: pieces.flat_map(piece => piece.words),
    doubts: find_doubts(pieces, fit, @vocabulary, @layout),
  }
}

fn Country.key_without_addressee(self, pieces: [Piece]) -> Text {
  proved require every piece in pieces { key.has_no_number_in_country(piece) }
  claim @has_numbers_of(result, pieces)

  in_order = @layout.arrange(pieces).flatten()
  kept = without_addressee(in_order, @vocabulary)

  // Arranging them adds no piece.
  prove every piece in in_order { key.has_no_number_in_country(piece) }

  // Nor does leaving out the addressee.
  prove every piece in kept { key.has_no_number_in_country(piece) }

  // The two lists have the same numbered pieces, so they have the same numbers.
  proof key.numbers_are_in_numbered_pieces(in_order, @vocabulary, @layout)
  proof key.numbers_are_in_numbered_pieces(kept, @vocabulary, @layout)
  comparison_key(kept, @vocabulary, @layout)
}

// A text has just the words of the pieces' mailing lines, and those are in the layout's order.
spec fn Country.has_words_of(self, text: [u8], pieces: [Piece]) -> Bool {
  mailed = pieces_on(@layout.arrange(pieces))
  @layout.is_mailing_order(mailed, pieces) and shows(text, mailed)
}

// A key has just the numbers of the pieces' mailing lines.
spec fn Country.has_numbers_of(self, text: [u8], pieces: [Piece]) -> Bool {
  mailed = pieces_on(@layout.arrange(pieces))
  any terms: List<Text> {
    holds_numbers(text, terms, numbers_in_key_order(mailed, @vocabulary, @layout))
  }
}

fn Country.read(self, typed: Str) -> Reading {
  claim content_of_tokens(word.typed_tokens(words_in(result.pieces))) == typed_content(typed)
  claim word.typed_tokens(words_in(result.pieces)) == flattened(mended_segments(typed, @vocabulary))
  claim word.has_name_for_type(words_in(result.pieces))
  claim word.renames_city_only_to(result.fit.places(), words_in(result.pieces))
  claim every piece in result.pieces { layout.are_labeled_for(piece.part, piece.words) }
  claim every piece in result.pieces { key.has_no_number_in_country(piece) }

  segments = mended_segments(typed, @vocabulary)
  found = read_address(typed, segments, @vocabulary, @layout)
  proof content_of_flattened(word.typed_tokens(words_in(found.pieces)), segments)
  found
}

fn printed(lines: [List<Piece>]) -> Text {
  claim shows(result, pieces_on(lines))

  var texts = List<Text>()
  for at, line in lines {
    invariant spaced_words_in(texts) == shown_words(words_in(pieces_on(lines[..at])))

    texts.push(word.joined(line.flat_map(piece => piece.words)))
  }

  text = texts.join("\n")
  proof joining_keeps_words(text, texts, '\n')
  text
}

// Between its spaces and line ends, the text has just the words of these pieces, in order.
spec fn shows(text: [u8], pieces: [Piece]) -> Bool {
  spaced_words(text) == shown_words(words_in(pieces))
}
