// The user's table of places, indexed by spelling and by postal code.

import ./digits { digits }
import ./postal_code { PostalCodes, covering }
import ./synonyms { Synonyms }
import ./tokens
import ./word_table { TableError, WordTable, phrase_of }

// A row of the table. Rows with the same city and region are one place.
pub data Place {
  // The city's standard name.
  city: Text,
  other_spellings: List<Text> = [],
  // Any spelling from the table of regions. A place with no region agrees with any.
  region: Text? = none,
  // Each is a valid code, or the part of one before its hyphen or space, such as OX1.
  postal_codes: List<Text> = [],
}

// A place's city and region, as the mailing lines show them.
pub type PlaceName { pub readonly city: Text, pub readonly region: Text? }
  // So a place can't add a number to an address.
  claim digits(@city).size == 0
  claim if @region is some(region) { digits(region).size == 0 }

pub PlaceName is Shown {
  fn text(self) -> Text {
    if @region is some(region) { "{@city} {region}" } else { @city }
  }
}

// What parts the words of a listed spelling. Both are true of "Frankfurt (Oder)", and neither is of
// "Biel / Bienne".
pub data Separators { are_parentheses: Bool = true, close_last_word: Bool = true }

// The sets hold positions in `names`, which is in the table's order. Spellings are folded as they
// are in the key, and codes have no gaps.
pub type Places {
  names: List<PlaceName>,
  by_spelling: Map<List<Text>, Set<Size>>,
  by_code: Map<Text, Set<Size>>,
  // The segments of each spelling that has several.
  separated: Map<List<List<Text>>, Separators>,
  // No way of typing a spelling has more tokens than this.
  pub readonly most_tokens: Size,
}

pub fn Places.empty() -> Places {
  Places { names: [], by_spelling: Map(), by_code: Map(), separated: Map(), most_tokens: 0 }
}

pub fn Places.new(
  rows: [Place],
  regions: WordTable,
  synonyms: Synonyms,
  codes: PostalCodes,
) -> Places fails TableError {
  var positions = Map<PlaceName, Size>(), most_terms: Size = 0
  var by_spelling = Map<List<Text>, Set<Size>>(), by_code = Map<Text, Set<Size>>()
  var separated = Map<List<List<Text>>, Separators>()
  for row in rows {
    position = positions.get_or_insert(name_of(row, regions), positions.size)
    for spelling in [row.city] + row.other_spellings {
      terms = synonyms.folded(phrase_of(spelling))
      if terms.is_empty() { fail :blank_spelling }
      by_spelling.get_or_insert(terms, Set()).add(position)
      most_terms = max(most_terms, terms.size)
      note_separators(edit separated, spelling, synonyms)
    }

    for code in row.postal_codes {
      by_code.get_or_insert(codes.listed(code), Set()).add(position)
    }
  }

  most_tokens =
    Size.of(i128(most_terms) * synonyms.longest_phrase()) else panic("the tables fit in memory")
  Places { names: positions.keys(), by_spelling, by_code, separated, most_tokens }
}

fn note_separators(
  edit separated: Map<List<List<Text>>, Separators>,
  spelling: Str,
  synonyms: Synonyms,
) {
  // Splitting every spelling again would slow a large table down.
  if spelling.bytes.all(c => c.is_letter() or c == ' ') { return }

  segments = tokens.segments(spelling)
  if segments.size == 1 { return }

  // If two spellings have the same segments, the laxer one counts.
  edit noted = separated.get_or_insert(segments.map(words => synonyms.folded(words)), Separators {})
  if tokens.segments_across_parentheses(spelling).size > 1 { noted.are_parentheses = false }
  if not spelling.trim().ends_with(")") { noted.close_last_word = false }
}

fn name_of(row: Place, regions: WordTable) -> PlaceName fails TableError {
  city = phrase_of(row.city).join(" ")
  spelling = row.region else return PlaceName { city, region: none }
  region = regions.standard(tokens.tokenize(spelling)) else fail :not_a_region(spelling)
  PlaceName { city, region }
}

pub fn Places.is_empty(self) -> Bool { @names.is_empty() }

pub fn Places.has_spelling(self, folded: [Text]) -> Bool { @by_spelling.has(folded) }

pub fn Places.has_separators(self) -> Bool { @separated.size > 0 }

pub fn Places.separators_in(self, folded: [List<Text>]) -> Separators? { @separated.get(folded) }

// The parts of an address that a place has to agree with, if they were typed. The city is folded as
// it is in the key, and the others are in their standard forms.
pub data Locality { city: List<Text>? = none, region: Text? = none, code: Text? = none }

pub fn Locality.can_be_looked_up(self) -> Bool {
  @code is not none or (@city is not none and @region is not none)
}

// Returns the places that fit, in the table's order. It finds none without a city or a code.
pub fn Places.fitting(self, locality: Locality) -> List<PlaceName> {
  @positions(locality)
    .map(position => copy (@names.get(position) else panic("each position is that of a name")))
    .filter(
      name => name.region is none or locality.region is none or name.region == locality.region
    )
}

// Returns the positions of the places that have both the spelling and the code.
fn Places.positions(self, locality: Locality) -> List<Size> {
  codes = locality.code.map(code => covering(code)) else []

  var found = List<Size>()
  if locality.city is some(city) {
    spelled = @by_spelling.get(city) else return []
    found = spelled.keys().filter(position => {
      codes.is_empty() or codes.any(code => @by_code.get(code)?.has(position) == true)
    })
  } else {
    for code in codes { found += @by_code.get(code)?.keys() else [] }
  }

  found.sort()
  found.dedup()
  found
}
