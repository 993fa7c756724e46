// Searches for an address's city, by reading it again around each span that spells a listed one.

import ./city_spans { city_spans }
import ./content { flattened }
import ./draft { Draft, tokens_of }
import ./find_parts { find_parts }
import ./layout { Layout, Part }
import ./place_match { Match, keeps_tokens_and_code, locality_of }
import ./places { Locality }
import ./span { Span, segment_starts, with_commas, without_separators }
import ./vocabulary { Vocabulary }

pub type CitySearch {
  // How the segments are read with no table.
  pub readonly plain: read Draft,
  segments: [List<Text>],
  starts: List<Size>,
  spans: List<Span>,
  pub readonly vocabulary: read Vocabulary,
  layout: read Layout,
}
  claim tokens_of(@plain.runs) == flattened(@segments)
  claim @starts.size == @segments.size
  claim every span in @spans { span.is_within(@segments) }

// `segments` are those of `typed`.
pub fn CitySearch.new(
  plain: Draft,
  typed: Str,
  segments: [List<Text>],
  vocabulary: Vocabulary,
  layout: Layout,
) -> CitySearch {
  proved require tokens_of(plain.runs) == flattened(segments)

  spans = city_spans(typed, segments, plain, vocabulary)
  CitySearch { plain, segments, starts: segment_starts(segments), spans, vocabulary, layout }
}

// Returns each reading whose typed city fits. `code` is the plain one's postal code, if it's valid.
pub fn CitySearch.matches(self, code: Text?) -> List<Match> {
  claim every found in result { keeps_tokens_and_code(found.draft, @plain) }

  var matches = List<Match>()
  for span in @spans {
    // Commas never change a valid code, so a city that lacks it isn't worth another reading.
    if code is not none and not @is_listed(Locality { city: @spelling(span), code }) { continue }

    found = @match_with_commas(span) else @match_as_typed(span) else continue
    if not @splits_city(found.draft) { matches.push(found) }
  }

  // The region of "12 Broadway NYC New York" only stands in for the city if there's no other.
  if matches.any(found => found.draft.has(:region)) {
    matches.retain(found => found.draft.has(:region))
  }

  matches
}

// Whether what was typed shows another city than a draft's own, or one where it has none.
pub fn CitySearch.contradicts(self, draft: Draft) -> Bool {
  if draft.has(:city) { @splits_city(draft) } else { @street_hides_city() }
}

fn CitySearch.match_with_commas(self, span: Span) -> Match? {
  require span.is_within(@segments)
  claim if result is some(found) { keeps_tokens_and_code(found.draft, @plain) }

  Match.of(try @read_with_commas(span), @vocabulary)
}

// Commas may spoil a city that fits without them, since a code that's cut off from its city may
// pass for the house number.
fn CitySearch.match_as_typed(self, span: Span) -> Match? {
  require span.is_within(@segments)
  claim if result is some(found) { keeps_tokens_and_code(found.draft, @plain) }

  draft = if span.has_separator() {
    find_parts(Draft(without_separators(@segments, span)), @vocabulary, @layout)
  } else {
    @plain
  }

  if @is_city(span, draft) and @loses_nothing(draft) { Match.of(draft, @vocabulary) } else { none }
}

// Reads the address with commas around the span, if that makes it the city and loses nothing.
fn CitySearch.read_with_commas(self, span: Span) -> Draft? {
  require span.is_within(@segments)
  claim if result is some(draft) { keeps_tokens_and_code(draft, @plain) }

  var parted = Draft(with_commas(@segments, span, @vocabulary))
  var draft = find_parts(parted, @vocabulary, @layout)
  if is_misread_city(@parts_in(span, draft)) {
    (start, _) = span.positions(@starts)
    parted.mark_run(try parted.run_at(start), :city)
    draft = find_parts(parted, @vocabulary, @layout)
  }

  if @is_city(span, draft) and @loses_nothing(draft) { draft } else { none }
}

// Even between commas, the end of East New York may be taken for a region, Key W for a unit and
// Luxembourg for the country. A span that's all region is rightly one, since some other words are
// then the city.
fn is_misread_city(parts: [Part?]) -> Bool {
  parts.has(:unit) or parts.has(:country) or (parts.has(:region) and parts.has(:city))
}

// Whether a draft keeps the street, the postal code and a part for each word, where the plain one
// has them. Any street has a name, even if that's its only word.
fn CitySearch.loses_nothing(self, draft: Draft) -> Bool {
  code = @plain.tokens_in(:postal_code)
  if code is not none and draft.tokens_in(:postal_code) != code { return false }
  if @plain.has(:street) and not draft.has(:street) { return false }

  parts = draft.token_parts()
  every at, part in @plain.token_parts() { part is none or parts.get(at) is some(some(_)) }
}

// Whether a draft's city is only some of the words that were typed as one, as Frankfurt is in
// "Frankfurt (Oder)". The others may be its region, as in "Washington, DC".
fn CitySearch.splits_city(self, draft: Draft) -> Bool {
  @spans.any(span => {
    if not span.has_separator() and not @keeps_direction(span, draft) { return false }

    parts = @parts_in(span, draft)
    parts.has(:city) and parts.any(part => part is not some(:city | :region))
  })
}

// The W of "Main St, W Hartford, CT" is the city's, if the draft's region has a West Hartford.
fn CitySearch.keeps_direction(self, span: Span, draft: Draft) -> Bool {
  require span.is_within(@segments)

  if span.start.offset > 0 or not @vocabulary.directions.starts(@segments[span.start.segment]) {
    return false
  }

  @is_listed(Locality { city: @spelling(span), region: locality_of(draft, @vocabulary).region })
}

// "12 Broadway Phila Pennsylvania 91103" seems to have no city, since the street has swallowed it.
// Adding the code's own would send it to a place that disagrees with what was typed.
fn CitySearch.street_hides_city(self) -> Bool {
  @spans.any(span => {
    draft = @read_with_commas(span) else return false
    named = Locality { ..locality_of(draft, @vocabulary), code: none }

    // In "12 N Miami, FL 33480", Miami is likelier to be the street.
    named.can_be_looked_up()
      and @is_listed(named)
      and not @vocabulary.directions.has(draft.tokens_in(:street) else [])
  })
}

fn CitySearch.is_listed(self, locality: Locality) -> Bool {
  not @vocabulary.places.fitting(locality).is_empty()
}

// Returns a span's words, folded as the table's spellings are.
fn CitySearch.spelling(self, span: Span) -> List<Text> {
  require span.is_within(@segments)

  @vocabulary.synonyms.folded(span.stretches(@segments).flatten())
}

fn CitySearch.parts_in(self, span: Span, draft: Draft) -> List<Part?> {
  require span.is_within(@segments)

  (start, end) = span.positions(@starts)
  var parts = List<Part?>()
  for at, part in draft.token_parts() {
    if start <= at < end { parts.push(part) }
  }

  parts
}

fn CitySearch.is_city(self, span: Span, draft: Draft) -> Bool {
  require span.is_within(@segments)

  (start, end) = span.positions(@starts)
  parts = draft.token_parts()
  every at in 0..parts.size { (parts[at] == :city) == (start <= at < end) }
}
