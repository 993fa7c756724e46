// Looks an address up in the table of places, which may show where its city is.

import ./city_search { CitySearch }
import ./content { flattened }
import ./draft { Draft, tokens_of }
import ./layout { Layout }
import ./place_match { Match, keeps_tokens_and_code, locality_of }
import ./places { Locality, PlaceName }
import ./vocabulary { Vocabulary }

// Each way of reading an address costs as much as the first, so a longer text isn't searched.
const most_words_to_search = 1000

// What the table says of an address.
pub type Fit =
  | not_looked_up
  // No place fits, but these have the postal code.
  | no_place(List<PlaceName>)
  // These places fit.
  | one_way(List<PlaceName>)
  // These places fit, but other words could have been the city too.
  | several_ways(List<PlaceName>)

pub fn Fit.places(self) -> [PlaceName] {
  match self {
    :one_way(places) | :several_ways(places) => places[..]
    :not_looked_up | :no_place(_) => []
  }
}

pub data Lookup { draft: Draft, fit: Fit }

// The reading only changes if a place fits, and even then it keeps its tokens and its postal code.
spec fn Lookup.is_faithful_to(self, plain: Draft) -> Bool {
  keeps_tokens_and_code(@draft, plain)
    and (not @fit.places().is_empty() or identical(@draft, plain))
}

// `segments` are those of `typed`, and `plain` is how they're read with no table.
pub fn look_up(
  take plain: Draft,
  typed: Str,
  segments: [List<Text>],
  vocabulary: Vocabulary,
  layout: Layout,
) -> Lookup {
  proved require tokens_of(plain.runs) == flattened(segments)
  claim tokens_of(result.draft.runs) == flattened(segments)
  claim result.is_faithful_to(old plain)

  if vocabulary.places.is_empty() { return Lookup { draft: plain, fit: :not_looked_up } }

  locality = locality_of(plain, vocabulary)
  found = if plain.token_parts().size > most_words_to_search {
    without_search(plain, vocabulary)
  } else {
    by_search(CitySearch(plain, typed, segments, vocabulary, layout), locality)
  }

  found else Lookup { draft: plain, fit: why_no_fit(locality, vocabulary) }
}

// The longest city wins. With none, the plain reading may still fit. `locality` is that reading's.
fn by_search(search: CitySearch, locality: Locality) -> Lookup? {
  claim if result is some(lookup) { lookup.is_faithful_to(search.plain) }

  var matches = search.matches(locality.code)
  if matches.find_max_by(each => each.city_length()) is some(longest) {
    best = matches.remove(longest)
    fit: Fit = if matches.is_empty() { :one_way(best.places) } else { :several_ways(best.places) }
    return Lookup { draft: best.draft, fit }
  }

  if not locality.can_be_looked_up() { return none }
  found = try plain_match(search.plain, search.vocabulary)
  if search.contradicts(found.draft) { return none }
  Lookup { draft: found.draft, fit: :one_way(found.places) }
}

// A city is checked, but none is added, since the street may have swallowed another.
fn without_search(plain: Draft, vocabulary: Vocabulary) -> Lookup? {
  claim if result is some(lookup) { lookup.is_faithful_to(plain) }

  found = try plain_match(plain, vocabulary)
  if found.draft.has(:city) {
    Lookup { draft: found.draft, fit: :one_way(found.places) }
  } else {
    Lookup { draft: plain, fit: :not_looked_up }
  }
}

fn why_no_fit(locality: Locality, vocabulary: Vocabulary) -> Fit {
  if not locality.can_be_looked_up() { return :not_looked_up }
  :no_place(vocabulary.places.fitting(Locality { code: locality.code }))
}

fn plain_match(plain: Draft, vocabulary: Vocabulary) -> Match? {
  claim if result is some(found) { keeps_tokens_and_code(found.draft, plain) }

  Match.of(with_region_restored(plain, vocabulary), vocabulary)
}

// A region such as Massachusetts only stands in for a missing city if some place has that name.
fn with_region_restored(take draft: Draft, vocabulary: Vocabulary) -> Draft {
  claim keeps_tokens_and_code(result, old draft)

  index = draft.find(:city) else return draft
  city = draft.runs[index].tokens
  is_region = not draft.has(:region)
    and vocabulary.regions.has(city)
    and not vocabulary.places.has_spelling(vocabulary.synonyms.folded(city))

  if is_region { draft.mark_run(index, :region) }
  draft
}
