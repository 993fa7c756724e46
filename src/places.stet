// The user's table of places, indexed by spelling and by postal code.

import ./digits { digits }
import ./postal_code { PostalCodes }
import ./synonyms { Synonyms }
import ./tokens
import ./word_table { TableError, WordTable, phrase_of }

// A row of the table. Rows with the same city and region are one place.
pub data Place {
  // The city's standard name.
  city: Text,
  other_spellings: List<Text> = [],
  // Any spelling from the table of regions. A place with no region agrees with any.
  region: Text? = none,
  // Each is a valid code, or the part of one before its hyphen or space, such as OX1.
  postal_codes: List<Text> = [],
}

// A place's city and region, as the mailing lines show them.
pub type PlaceName { pub readonly city: Text, pub readonly region: Text? }
  // So a place can't add a number to an address.
  claim digits(@city).size == 0
  claim if @region is some(region) { digits(region).size == 0 }

pub PlaceName is Shown {
  fn text(self) -> Text {
    if @region is some(region) { "{@city} {region}" } else { @city }
  }
}

// The sets hold positions in `names`, which is in the table's order. Spellings are folded as they
// are in the key, and codes have no gaps.
pub type Places {
  names: List<PlaceName>,
  by_spelling: Map<List<Text>, Set<Size>>,
  by_code: Map<Text, Set<Size>>,
}

pub fn Places.empty() -> Places { Places { names: [], by_spelling: Map(), by_code: Map() } }

pub fn Places.new(
  rows: [Place],
  regions: WordTable,
  synonyms: Synonyms,
  codes: PostalCodes,
) -> Places fails TableError {
  var positions = Map<PlaceName, Size>()
  var by_spelling = Map<List<Text>, Set<Size>>(), by_code = Map<Text, Set<Size>>()
  for row in rows {
    position = positions.get_or_insert(name_of(row, regions), positions.size)
    for spelling in [row.city] + row.other_spellings {
      terms = synonyms.folded(phrase_of(spelling))
      if terms.is_empty() { fail :blank_spelling }
      by_spelling.get_or_insert(terms, Set()).add(position)
    }

    for code in row.postal_codes {
      by_code.get_or_insert(codes.listed(code), Set()).add(position)
    }
  }

  Places { names: positions.keys(), by_spelling, by_code }
}

fn name_of(row: Place, regions: WordTable) -> PlaceName fails TableError {
  city = phrase_of(row.city).join(" ")
  spelling = row.region else return PlaceName { city, region: none }
  region = regions.standard(tokens.segments(spelling).flatten()) else fail :not_a_region(spelling)
  PlaceName { city, region }
}
