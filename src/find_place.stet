// Looks an address up in the table of places, which may show where its city is.

import ./city_spans { city_spans }
import ./content { flattened }
import ./draft { Draft, tokens_of }
import ./find_parts { find_parts }
import ./layout { Layout, Part }
import ./places { Locality, PlaceName }
import ./span { Span, with_commas, without_separators }
import ./vocabulary { Vocabulary }

// Each way of reading an address costs as much as the first, so a longer text isn't searched.
const most_words_to_search = 1000

// What the table says of an address.
pub type Fit =
  | not_looked_up
  // No place fits, but these have the postal code.
  | no_place(List<PlaceName>)
  // These places fit.
  | one_way(List<PlaceName>)
  // These places fit, but other words could have been the city too.
  | several_ways(List<PlaceName>)

pub fn Fit.places(self) -> [PlaceName] {
  match self {
    :one_way(places) | :several_ways(places) => places[..]
    :not_looked_up | :no_place(_) => []
  }
}

pub data Lookup { draft: Draft, fit: Fit }

// One way to read an address, and the places that fit it.
type Way { draft: Draft, places: List<PlaceName> }

fn Way.new(take draft: Draft, vocabulary: Vocabulary) -> Way {
  locality = locality_of(draft, vocabulary)
  places = if locality.can_be_looked_up() { vocabulary.places.fitting(locality) } else { [] }
  Way { draft, places }
}

fn Way.fits(self) -> Bool { not @places.is_empty() }

fn Way.city_length(self) -> Size { (@draft.tokens_in(:city) else []).join(" ").char_count() }

// `segments` are those of `typed`, and `plain` is how they're read with no table.
pub fn look_up(
  take plain: Draft,
  typed: Str,
  segments: [List<Text>],
  vocabulary: Vocabulary,
  layout: Layout,
) -> Lookup {
  proved require tokens_of(plain.runs) == flattened(segments)
  claim tokens_of(result.draft.runs) == flattened(segments)
  claim keeps_tokens_and_code(result.draft, old plain)
  claim if result.fit.places().is_empty() { identical(result.draft, old plain) }

  if vocabulary.places.is_empty() { return Lookup { draft: plain, fit: :not_looked_up } }

  locality = locality_of(plain, vocabulary)
  is_long = plain.token_parts().size > most_words_to_search
  spans: List<Span> = if is_long { [] } else { city_spans(typed, segments, plain, vocabulary) }
  ways = fitting_ways(spans, segments, plain, locality.code, vocabulary, layout)
  if ways.max_by(way => way.city_length()) is some(longest) {
    fit: Fit = if ways.size == 1 { :one_way(longest.places) } else { :several_ways(longest.places) }
    return Lookup { draft: longest.draft, fit }
  }

  if not locality.can_be_looked_up() { return Lookup { draft: plain, fit: :not_looked_up } }

  way = Way(with_region_restored(plain, vocabulary), vocabulary)

  // No city is added without a search, since the street may have swallowed another.
  if is_long and way.fits() and not way.draft.has(:city) {
    return Lookup { draft: plain, fit: :not_looked_up }
  }

  agrees_with_typed_city = way.fits()
    and if way.draft.has(:city) {
      not splits_city(way.draft, spans, segments, vocabulary)
    } else {
      not hides_place(spans, segments, plain, vocabulary, layout)
    }

  if agrees_with_typed_city {
    return Lookup { draft: way.draft, fit: :one_way(way.places) }
  }

  with_code = vocabulary.places.fitting(Locality { code: locality.code })
  Lookup { draft: plain, fit: :no_place(with_code) }
}

// A region such as Massachusetts only stands in for a missing city if some place has that name.
fn with_region_restored(take draft: Draft, vocabulary: Vocabulary) -> Draft {
  claim keeps_tokens_and_code(result, old draft)

  index = draft.find(:city) else return draft
  city = draft.runs[index].tokens
  is_region = not draft.has(:region)
    and vocabulary.regions.has(city)
    and not vocabulary.places.has_spelling(vocabulary.synonyms.folded(city))

  if is_region { draft.mark_run(index, :region) }
  draft
}

// "12 Broadway Phila Pennsylvania 91103" seems to have no city, since the street has swallowed it.
// Adding the code's own would send it to a place that disagrees with what was typed.
fn hides_place(
  spans: [Span],
  segments: [List<Text>],
  plain: Draft,
  vocabulary: Vocabulary,
  layout: Layout,
) -> Bool {
  proved require tokens_of(plain.runs) == flattened(segments)
  proved require every span in spans { span.is_within(segments) }

  spans.any(span => {
    way = read_with_commas(span, segments, plain, vocabulary, layout) else return false
    named = Locality { ..locality_of(way.draft, vocabulary), code: none }

    // In "12 N Miami, FL 33480", Miami is likelier to be the street.
    named.can_be_looked_up()
      and not vocabulary.places.fitting(named).is_empty()
      and not vocabulary.directions.has(way.draft.tokens_in(:street) else [])
  })
}

// Returns each reading whose typed city fits. `code` is the plain one's postal code, if it's valid.
fn fitting_ways(
  spans: [Span],
  segments: [List<Text>],
  plain: Draft,
  code: Text?,
  vocabulary: Vocabulary,
  layout: Layout,
) -> List<Way> {
  proved require tokens_of(plain.runs) == flattened(segments)
  proved require every span in spans { span.is_within(segments) }
  claim every way in result { way.fits() and keeps_tokens_and_code(way.draft, plain) }

  var ways = List<Way>()
  for span in spans {
    if not may_fit(span, segments, code, vocabulary) { continue }
    way = fitting_way(span, segments, plain, vocabulary, layout) else continue
    if not splits_city(way.draft, spans, segments, vocabulary) { ways.push(way) }
  }

  // The region of "12 Broadway NYC New York" only stands in for the city if there's no other.
  if ways.any(way => way.draft.has(:region)) { ways.retain(way => way.draft.has(:region)) }

  ways
}

// Whether a draft's city is only some of the words that were typed as one, as Frankfurt is in
// "Frankfurt (Oder)". The others may be its region, as in "Washington, DC".
fn splits_city(
  draft: Draft,
  spans: [Span],
  segments: [List<Text>],
  vocabulary: Vocabulary,
) -> Bool {
  proved require every span in spans { span.is_within(segments) }

  spans.any(span => {
    if not span.has_separator() and not keeps_direction(span, draft, segments, vocabulary) {
      return false
    }

    parts = parts_in(span, draft, segments)
    parts.has(:city) and parts.any(part => part is not some(:city | :region))
  })
}

// The W of "Main St, W Hartford, CT" is the city's, if the draft's region has a West Hartford.
fn keeps_direction(
  span: Span,
  draft: Draft,
  segments: [List<Text>],
  vocabulary: Vocabulary,
) -> Bool {
  require span.is_within(segments)

  if span.start.offset > 0 or not vocabulary.directions.starts(segments[span.start.segment]) {
    return false
  }

  city = vocabulary.synonyms.folded(span.stretches(segments).flatten())
  region = locality_of(draft, vocabulary).region
  not vocabulary.places.fitting(Locality { city, region }).is_empty()
}

spec fn keeps_tokens_and_code(draft: Draft, plain: Draft) -> Bool {
  code = plain.tokens_in(:postal_code)
  tokens_of(draft.runs) == tokens_of(plain.runs)
    and (code is none or draft.tokens_in(:postal_code) == code)
}

// Commas never change a valid code, so this saves reading the address for a city that lacks it.
fn may_fit(span: Span, segments: [List<Text>], code: Text?, vocabulary: Vocabulary) -> Bool {
  require span.is_within(segments)

  if code is none { return true }
  city = vocabulary.synonyms.folded(span.stretches(segments).flatten())
  not vocabulary.places.fitting(Locality { city, code }).is_empty()
}

// Commas may spoil a city that fits without them, since a code that's cut off from its city may
// pass for the house number.
fn fitting_way(
  span: Span,
  segments: [List<Text>],
  plain: Draft,
  vocabulary: Vocabulary,
  layout: Layout,
) -> Way? {
  require span.is_within(segments)
  proved require tokens_of(plain.runs) == flattened(segments)
  claim if result is some(way) { way.fits() and keeps_tokens_and_code(way.draft, plain) }

  if read_with_commas(span, segments, plain, vocabulary, layout) is some(way) and way.fits() {
    return way
  }

  draft = if span.has_separator() {
    find_parts(Draft(without_separators(segments, span)), vocabulary, layout)
  } else {
    plain
  }

  if not is_city(span, draft, segments) or not loses_nothing(draft, plain) { return none }
  as_typed = Way(draft, vocabulary)
  if as_typed.fits() { as_typed } else { none }
}

// Reads the address with commas around the span, if that makes it the city and loses nothing.
fn read_with_commas(
  span: Span,
  segments: [List<Text>],
  plain: Draft,
  vocabulary: Vocabulary,
  layout: Layout,
) -> Way? {
  require span.is_within(segments)
  proved require tokens_of(plain.runs) == flattened(segments)
  claim if result is some(way) { keeps_tokens_and_code(way.draft, plain) }

  var parted = Draft(with_commas(segments, span, vocabulary))
  var draft = find_parts(parted, vocabulary, layout)
  if is_misread(span, draft, segments) {
    parted.mark_run(try parted.run_at(span.start.position(segments)), :city)
    draft = find_parts(parted, vocabulary, layout)
  }

  if is_city(span, draft, segments) and loses_nothing(draft, plain) {
    Way(draft, vocabulary)
  } else {
    none
  }
}

// Even between commas, the end of East New York may be taken for a region, Key W for a unit and
// Luxembourg for the country. A span that's all region is rightly one, since some other words are
// then the city.
fn is_misread(span: Span, draft: Draft, segments: [List<Text>]) -> Bool {
  require span.is_within(segments)

  parts = parts_in(span, draft, segments)
  parts.has(:unit) or parts.has(:country) or (parts.has(:region) and parts.has(:city))
}

fn parts_in(span: Span, draft: Draft, segments: [List<Text>]) -> List<Part?> {
  require span.is_within(segments)

  (start, end) = (span.start.position(segments), span.end.position(segments))
  var parts = List<Part?>()
  for at, part in draft.token_parts() {
    if start <= at < end { parts.push(part) }
  }

  parts
}

fn is_city(span: Span, draft: Draft, segments: [List<Text>]) -> Bool {
  require span.is_within(segments)

  parts = draft.token_parts()
  (start, end) = (span.start.position(segments), span.end.position(segments))
  every at in 0..parts.size { (parts[at] == :city) == (start <= at < end) }
}

// Whether a draft keeps the street, the postal code and a part for each word, where the plain one
// has them. Any street has a name, even if that's its only word.
fn loses_nothing(draft: Draft, plain: Draft) -> Bool {
  code = plain.tokens_in(:postal_code)
  if code is not none and draft.tokens_in(:postal_code) != code { return false }
  if plain.has(:street) and not draft.has(:street) { return false }

  parts = draft.token_parts()
  every at, part in plain.token_parts() { part is none or parts.get(at) is some(some(_)) }
}

fn locality_of(draft: Draft, vocabulary: Vocabulary) -> Locality {
  Locality {
    city: draft.tokens_in(:city).map(city => vocabulary.synonyms.folded(city)),
    region: vocabulary.regions.standard(draft.tokens_in(:region) else []),
    code: vocabulary.postal_codes.standard(draft.tokens_in(:postal_code) else []),
  }
}
