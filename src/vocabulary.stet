// The word tables that the user supplies for a country.

import ./digits { digits }
import ./endings { Endings }
import ./places { Place, Places }
import ./postal_code { PostalCodes }
import ./synonyms { Synonyms }
import ./tokens
import ./word_table { TableError, WordTable, merged_rows }

// Each row is a standard form and then its other spellings, as in ["AVE", "Avenue", "Av"].
// Case, periods, accents, apostrophes and hyphens don't matter. A spelling may be several words.
pub data Tables {
  street_types: List<List<Text>> = [],
  // Street types that may end a word, such as Straße. The key reads Hauptstraße as Haupt Straße.
  joined_street_types: List<Text> = [],
  directions: List<List<Text>> = [],
  // "#" is a unit word too, whether or not it's listed.
  unit_words: List<List<Text>> = [],
  // Unit words that people mix up, such as Apt and Unit. The key treats them all as "#".
  alike_unit_words: List<Text> = [],
  // Unit words that need no number, such as Rear. So "Rear #4" is two units, unlike "Trailer #4".
  numberless_unit_words: List<Text> = [],
  // Words such as PO Box, whose number takes the place of a street address.
  box_words: List<List<Text>> = [],
  regions: List<List<Text>> = [],
  // The names of this one country, with the standard one first. They're left out of the key.
  country_names: List<Text> = [],
  // Words that come before a name, such as Saint, Mount and Fort.
  name_prefixes: List<List<Text>> = [["Saint", "St"]],
  // Patterns such as "99999-9999" or "A9A 9A9", where 9 is a digit and A is a letter.
  postal_codes: List<Text> = ["9999", "99999", "999999", "99999-9999"],
  type_position: TypePosition = :after_name,
  // If any are listed, all must be, since an address that fits none is reported.
  places: List<Place> = [],
  // Leaves out of the key any name or company that's typed above the address.
  key_ignores_addressee: Bool = false,
}

// Where a street's type usually stands, as in Main Street or in Rue Cler.
pub type TypePosition = after_name | before_name

// The tables, checked and indexed.
pub type Vocabulary {
  pub readonly street_types: WordTable,
  pub readonly directions: WordTable,
  pub readonly unit_words: WordTable,
  pub readonly alike_unit_words: List<Text>,
  pub readonly numberless_unit_words: List<Text>,
  pub readonly box_words: WordTable,
  pub readonly regions: WordTable,
  pub readonly country_names: WordTable,
  pub readonly name_prefixes: WordTable,
  pub readonly synonyms: Synonyms,
  pub readonly postal_codes: PostalCodes,
  pub readonly type_position: TypePosition,
  pub readonly places: Places,
}
  claim every word in @alike_unit_words { digits(word).size == 0 }

pub fn Vocabulary.new(tables: Tables) -> Vocabulary fails TableError {
  unit_words = unit_table(tables.unit_words)
  alike_unit_words = standard_unit_words(tables.alike_unit_words, unit_words)

  directions = WordTable(tables.directions)
  country_names = WordTable([tables.country_names].filter(row => not row.is_empty()))

  var vocabulary = Vocabulary {
    street_types: WordTable(tables.street_types),
    directions,
    unit_words,
    alike_unit_words,
    numberless_unit_words: standard_unit_words(tables.numberless_unit_words, unit_words),
    box_words: WordTable(with_number_signs(tables.box_words)).with_initials(directions),
    regions: WordTable(tables.regions).with_initials(directions),
    country_names: country_names.with_initials(directions),
    name_prefixes: WordTable(tables.name_prefixes),
    synonyms: Synonyms(
      merged_rows(tables.street_types)
        + merged_rows(tables.directions)
        + merged_rows(tables.name_prefixes)
        + merged_rows(tables.unit_words),
      Endings(tables.joined_street_types, tables.street_types),
    ),
    postal_codes: PostalCodes(tables.postal_codes),
    type_position: tables.type_position,
    places: Places.empty(),
  }

  // The places are read with the help of the other tables.
  vocabulary.places =
    Places(tables.places, vocabulary.regions, vocabulary.synonyms, vocabulary.postal_codes)
  vocabulary
}

pub fn Vocabulary.can_end_street(self, phrase: [Text]) -> Bool {
  @street_types.has(phrase) or @directions.has(phrase)
}

pub fn Vocabulary.is_alike_unit_word(self, phrase: [Text]) -> Bool {
  @unit_words.standard(phrase) is some(standard) and @alike_unit_words.has(standard)
}

pub fn Vocabulary.needs_no_number(self, phrase: [Text]) -> Bool {
  @unit_words.standard(phrase) is some(standard) and @numberless_unit_words.has(standard)
}

pub fn Vocabulary.ends_with_numbered_word(self, run: [Text]) -> Bool {
  @unit_words.ends(run) or @box_words.ends(run)
}

fn standard_unit_words(spellings: [Text], unit_words: WordTable) -> List<Text> fails TableError {
  spellings.map(spelling => {
    standard = unit_words.standard(tokens.tokenize(spelling))
    standard else fail TableError.not_a_unit_word(spelling)
  })
}

fn unit_table(rows: [List<Text>]) -> WordTable fails TableError {
  var all_rows = with_number_signs(rows)
  if not WordTable(rows).has(["#"]) { all_rows.push(["#"]) }
  WordTable(all_rows)
}

// Makes "Apt #" and "Apt No." two more ways to spell "Apt".
fn with_number_signs(rows: [List<Text>]) -> List<List<Text>> {
  rows.map(row => row + row.flat_map(spelling => ["{spelling} #", "{spelling} No"]))
}
