// Finds the city.

import ./draft { Draft, Run }
import ./layout { Layout, Part }
import ./tokens { is_identifier, is_number }
import ./vocabulary { Vocabulary }

// The table of places may have marked it already.
pub fn mark_city(edit draft: Draft, vocabulary: Vocabulary, layout: Layout) {
  if draft.has(:city) { return }
  if likeliest_city(draft, vocabulary, layout) is some(index) { draft.mark_run(index, :city) }
}

// A region in its standard form, such as VA, isn't a likely city, even if its row has no other.
pub fn has_likely_city(draft: Draft, vocabulary: Vocabulary, layout: Layout) -> Bool {
  index = likeliest_city(draft, vocabulary, layout) else return false
  city = draft.runs[index].tokens
  vocabulary.regions.standard(city) != city.join(" ")
}

fn likeliest_city(draft: Draft, vocabulary: Vocabulary, layout: Layout) -> Size? {
  anchored_city(draft, layout)
    else farthest_from_street(draft, layout)
    else region_as_city(draft, vocabulary)
}

// Returns the free run that the region or the postal code shows to be the city.
pub fn anchored_city(draft: Draft, layout: Layout) -> Size? {
  city_beside(draft, :region, layout) else city_beside(draft, :postal_code, layout)
}

// Whether an address has each of the two that its line order asks for.
pub fn has_region_and_code(draft: Draft, layout: Layout) -> Bool {
  [Part.region, Part.postal_code].all(part => draft.has(part) or not layout.has(part))
}

// Returns the free run that touches `anchor`, on the side where the layout puts the city.
fn city_beside(draft: Draft, anchor: Part, layout: Layout) -> Size? {
  at = try draft.find(anchor)
  index = if layout.is_before(:city, anchor) { at - 1 } else { at + 1 }
  if draft.runs.get(index) is some(run) and may_be_city(run) { index } else { none }
}

// Districts and buildings come between a street and its city.
fn farthest_from_street(draft: Draft, layout: Layout) -> Size? {
  street = draft.find(:street)
  if layout.is_before(:street, :city) {
    index = try draft.runs.find_last_where(run => may_be_city(run))
    if street is some(at) and index < at { none } else { index }
  } else {
    index = try draft.runs.find_where(run => may_be_city(run))
    if street is some(at) and index > at { none } else { index }
  }
}

// A line such as 4B or #4 is likelier to be a flat. A city may begin with a number, or be one
// letter.
fn may_be_city(run: Run) -> Bool {
  run.is_free()
    and not (run.tokens.any(token => is_number(token))
      and run.tokens.all(token => is_identifier(token) or token == "#"))
}

// If there's no other city, "New York" is likelier to be the city than the region.
fn region_as_city(draft: Draft, vocabulary: Vocabulary) -> Size? {
  index = try draft.find(:region)
  if vocabulary.regions.is_abbreviation(draft.runs[index].tokens) { none } else { index }
}
