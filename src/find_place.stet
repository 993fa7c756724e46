// Looks an address up in the table of places.

import ./draft { Draft }
import ./places { Locality, PlaceName }
import ./vocabulary { Vocabulary }

// What the table says of an address.
pub type Fit =
  | not_looked_up
  // No place fits, but these have the postal code.
  | no_place(List<PlaceName>)
  // These places fit.
  | one_way(List<PlaceName>)

pub fn Fit.places(self) -> [PlaceName] {
  match self {
    :one_way(places) => places[..]
    :not_looked_up | :no_place(_) => []
  }
}

pub fn fit_of(draft: Draft, vocabulary: Vocabulary) -> Fit {
  if vocabulary.places.is_empty() { return :not_looked_up }

  locality = locality_of(draft, vocabulary)
  if not locality.can_be_looked_up() { return :not_looked_up }

  places = vocabulary.places.fitting(locality)
  if places.is_empty() {
    :no_place(vocabulary.places.fitting(Locality { code: locality.code }))
  } else {
    :one_way(places)
  }
}

fn locality_of(draft: Draft, vocabulary: Vocabulary) -> Locality {
  Locality {
    city: draft.tokens_in(:city).map(city => vocabulary.synonyms.folded(city)),
    region: vocabulary.regions.standard(draft.tokens_in(:region) else []),
    code: vocabulary.postal_codes.standard(draft.tokens_in(:postal_code) else []),
  }
}
