// Rewrites freely typed street addresses into a standard mailing form and a matching key.

pub module

// Anyone can type an address, so no text may crash the caller.
must only panic explicitly

import ./src/content { content_of_flattened, content_of_tokens, flattened }
import ./src/doubts { find_doubts }
import ./src/key { comparison_key }
import ./src/layout { Layout }
import ./src/reading
import ./src/spacing { mended_segments }
import ./src/tokens { typed_content }
import ./src/vocabulary { Vocabulary }
import ./src/word
import ./src/word_table

pub type Tables = vocabulary.Tables
pub type TypePosition = vocabulary.TypePosition
pub type Part = layout.Part
pub type Word = word.Word
pub type Label = word.Label
pub type Doubt = doubts.Doubt
pub type TableError = word_table.TableError
pub type LayoutError = layout.LayoutError

// One country's way of writing addresses. Make it once, and use it for any number of them.
pub type Country { vocabulary: Vocabulary, layout: Layout }

// `line_order` lists the parts on each mailing line, from the top. It needs a house number, a
// street and a city.
pub fn Country.new(tables: Tables, line_order: [List<Part>]) -> Country
    fails TableError | LayoutError {
  Country { vocabulary: Vocabulary(tables), layout: Layout(line_order) }
}

pub data Address {
  // The mailing lines, with a newline between each and the next.
  text: Text,
  // Equal for two ways of typing one address. Only compare keys from the same Country.
  key: Text,
  // Each word with its label, in the order that they were typed.
  words: List<Word>,
  // What a person may want to check.
  doubts: List<Doubt>,
}

pub fn Address.lines(self) -> List<Str> { @text.lines() }

// Rewrites an address, which may be typed on one line or on several. Tidying the result's text
// again gives the same text and the same key.
pub fn Country.tidy(self, typed: Str) -> Address {
  claim content_of_tokens(word.typed_tokens(result.words)) == typed_content(typed)
  claim word.typed_tokens(result.words) == flattened(mended_segments(typed, @vocabulary))
  claim word.has_name_for_type(result.words)
  claim prints_each_word(result) or (result.text == typed and result.doubts.has(:left_as_typed))

  var address = @rewrite(typed)

  // Moving a word can change what it seems to be. If the new lines would be read as some other
  // address, it's safer to mail what was typed.
  again = @rewrite(address.text)
  if again.text != address.text or again.key != address.key {
    address.text = typed
    address.doubts.push(:left_as_typed)
  }

  address
}

pub proof fn tidying_again_changes_nothing(country: Country, typed: Str) {
  claim if country.tidy(typed) returns once and country.tidy(once.text) returns twice {
    twice.text == once.text and twice.key == once.key
  }
}

fn Country.rewrite(self, typed: Str) -> Address {
  claim content_of_tokens(word.typed_tokens(result.words)) == typed_content(typed)
  claim word.typed_tokens(result.words) == flattened(mended_segments(typed, @vocabulary))
  claim word.has_name_for_type(result.words)
  claim prints_each_word(result)

  segments = mended_segments(typed, @vocabulary)
  pieces = reading.read_pieces(segments, @vocabulary, @layout)
  words = pieces.flat_map(piece => piece.words)
  proof content_of_flattened(word.typed_tokens(words), segments)

  lines = @layout.arrange(pieces)

  Address {
    text: printed(lines),
    key: comparison_key(@layout.in_order(pieces), @vocabulary, @layout),
    words,
    doubts: find_doubts(pieces, @vocabulary, @layout),
  }
}

fn printed(lines: [List<Word>]) -> Text { lines.map(line => word.joined(line)).join("\n") }

// The text is lines that have each of the words once, and no others.
spec fn prints_each_word(address: Address) -> Bool {
  any lines: List<List<Word>> {
    is_permutation(lines.flat_map(line => line), address.words) and address.text == printed(lines)
  }
}
