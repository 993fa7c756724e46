// Compares one reading of an address with the table of places.

import ./draft { Draft, tokens_of }
import ./places { Locality, PlaceName }
import ./vocabulary { Vocabulary }

// A reading, and the places that fit it.
pub type Match { pub readonly draft: Draft, pub readonly places: List<PlaceName> }
  claim not @places.is_empty()

// Returns none if no place fits, or if the reading has too little to look up.
pub fn Match.of(take draft: Draft, vocabulary: Vocabulary) -> Match? {
  claim if result is some(found) { identical(found.draft, old draft) }

  locality = locality_of(draft, vocabulary)
  if not locality.can_be_looked_up() { return none }
  places = vocabulary.places.fitting(locality)
  if places.is_empty() { none } else { Match { draft, places } }
}

pub fn Match.city_length(self) -> Size { (@draft.tokens_in(:city) else []).join(" ").char_count() }

pub fn locality_of(draft: Draft, vocabulary: Vocabulary) -> Locality {
  Locality {
    city: draft.tokens_in(:city).map(city => vocabulary.synonyms.folded(city)),
    region: vocabulary.regions.standard(draft.tokens_in(:region) else []),
    code: vocabulary.postal_codes.standard(draft.tokens_in(:postal_code) else []),
  }
}

pub spec fn keeps_tokens_and_code(draft: Draft, plain: Draft) -> Bool {
  code = plain.tokens_in(:postal_code)
  tokens_of(draft.runs) == tokens_of(plain.runs)
    and (code is none or draft.tokens_in(:postal_code) == code)
}
