// The word tables that the user supplies for a country.

import ./postal_code { PostalCodes }
import ./word_table { TableError, WordTable }

// Each row is a standard form and then its other spellings, as in ["AVE", "Avenue", "Av"].
// Case and periods don't matter, and a spelling may be several words.
pub data Tables {
  street_types: List<List<Text>> = [],
  directions: List<List<Text>> = [],
  // Words that come before a name, such as Saint, Mount and Fort.
  name_prefixes: List<List<Text>> = [["Saint", "St"]],
  // Patterns such as "99999-9999" or "A9A 9A9", where 9 is a digit and A is a letter.
  postal_codes: List<Text> = ["9999", "99999", "999999", "99999-9999"],
  type_position: TypePosition = :after_name,
}

// Where a street's type usually stands, as in Main Street or in Rue Cler.
pub type TypePosition = after_name | before_name

// The tables, checked and indexed.
pub data Vocabulary {
  street_types: WordTable,
  directions: WordTable,
  name_prefixes: WordTable,
  postal_codes: PostalCodes,
  type_position: TypePosition,
}

pub fn Vocabulary.new(tables: Tables) -> Vocabulary fails TableError {
  Vocabulary {
    street_types: WordTable(tables.street_types),
    directions: WordTable(tables.directions),
    name_prefixes: WordTable(tables.name_prefixes),
    postal_codes: PostalCodes(tables.postal_codes),
    type_position: tables.type_position,
  }
}
