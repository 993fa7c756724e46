// A labeled word. Every change to a word's spelling is made here.

import ./digits { digits, without_gaps }
import ./places { PlaceName }
import ./postal_code { PostalCodes }
import ./spaced { joining_keeps_words, spaced_words }
import ./tokens { is_number }
import ./word_table { WordTable }

pub table Label | description: Str {
  house_number  | "the house number"
  direction     | "a direction"
  name_prefix   | "a prefix of a name"
  street_name   | "part of the street's name"
  street_type   | "the street's type"
  unit_word     | "a unit word"
  unit_number   | "a unit's number"
  box_word      | "a word for a post office box"
  box_number    | "a post office box's number"
  city          | "part of the city's name"
  region        | "the region"
  postal_code   | "the postal code"
  country       | "the country"
  unrecognized  | "an unrecognized word"
}

// A phrase that a table lists, such as NEW YORK, is one Word with several items in `typed`.
pub type Word {
  pub readonly label: Label,
  // What was typed, in capitals and without stray punctuation. It's empty if a place added the
  // word.
  pub readonly typed: List<Text>,
  // What the mailing lines show for it.
  pub readonly text: Text,
}
  // Every word keeps its digits, in order.
  claim digits(@text) == digits(@typed.join(" "))
  // These keep every other character too.
  claim if is_never_respelled(@label) { @text == @typed.join(" ") }
  // A postal code keeps its letters too, and only its spaces and hyphens may change.
  claim if @label == :postal_code { without_gaps(@text) == without_gaps(@typed.join(" ")) }

pub spec fn is_never_respelled(label: Label) -> Bool {
  label is :house_number | :unit_number | :box_number | :street_name | :unrecognized
}

pub spec fn may_come_from_table(label: Label) -> Bool {
  not is_never_respelled(label) and label is not :city | :postal_code
}

internal fn Word.kept(label: Label, typed: [Text]) -> Word {
  Word { label, typed, text: typed.join(" ") }
}

// Returns a phrase in its standard form, or as it was typed if the table doesn't have it.
internal fn Word.standardized(label: Label, typed: [Text], spellings: WordTable) -> Word {
  proved require may_come_from_table(label)

  text = spellings.standard(typed) else return Word.kept(label, typed)
  Word { label, typed, text }
}

internal fn Word.postal_code(typed: [Text], codes: PostalCodes) -> Word {
  text = codes.standard(typed) else return Word.kept(:postal_code, typed)
  Word { label: :postal_code, typed, text }
}

// Returns a place's standard name, in place of one of its spellings or of nothing.
internal fn Word.city_of(place: PlaceName, typed: [Text]) -> Word {
  if is_number(typed.join(" ")) { panic("no spelling of a place has a digit") }
  Word { label: :city, typed, text: place.city }
}

internal fn Word.added_region(place: PlaceName) -> Word? {
  Word { label: :region, typed: [], text: try place.region }
}

pub fn joined(words: [Word]) -> Text {
  claim spaced_words(result) == shown_words(words)

  texts = words.map(word => word.text)
  text = texts.join(" ")
  proof joining_keeps_words(text, texts, ' ')
  proof flat_map_same(texts, each => spaced_words(each), words, word => spaced_words(word.text))
  text
}

pub spec fn shown_words(words: [Word]) -> [[u8]] { words.flat_map(word => spaced_words(word.text)) }

pub spec fn typed_tokens(words: [Word]) -> [Text] { words.flat_map(word => word.typed) }

pub spec fn has_label(words: [Word], label: Label) -> Bool {
  any word in words { word.label == label }
}

pub spec fn has_name_for_type(words: [Word]) -> Bool {
  has_label(words, :street_name) or not has_label(words, :street_type)
}

// A city's word keeps every character, unless just one place fits and it's that place's name.
pub spec fn renames_city_only_to(places: [PlaceName], words: [Word]) -> Bool {
  every word in words {
    word.label != :city
      or word.text == word.typed.join(" ")
      or (places is [place] and word.text == place.city)
  }
}

pub spec fn keeps_city_as_typed(words: [Word]) -> Bool {
  every word in words { word.label != :city or word.text == word.typed.join(" ") }
}
