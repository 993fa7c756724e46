// A box needs no street, so a number near it may be the unit's, the city's or the postal code. This
// chooses between an address's usual reading and one that's given no street.

import ./draft { Draft }
import ./find_city { has_region_and_code }
import ./layout { Layout, Part }
import ./street { has_abbreviated_type, has_street_type }
import ./tokens { is_number }
import ./vocabulary { Vocabulary }

// Where a reading supposes that the mail goes.
pub type Delivery =
  | street_or_box
  // There's no street, so no number is taken for a house's.
  | box_only

pub fn may_be_misread(usual: Draft) -> Bool {
  usual.has(:box) and usual.runs.any(run => run.part is none | some(:street))
}

// The streetless reading wins unless it has one of these faults. So "PO Box 7 #12, Salem, MA" has a
// unit and a city, and not the house # 12 on a street named Salem.
pub fn keeps_usual_reading(
  usual: Draft,
  streetless: Draft,
  vocabulary: Vocabulary,
  layout: Layout,
) -> Bool {
  strands_street_address(usual, streetless)
    or strands_city(usual, streetless)
    or makes_odd_locality(usual, streetless, vocabulary, layout)
}

// With no street, "PO Box 7, 12 Elm St, Salem" would leave 12 ELM ST unrecognized.
fn strands_street_address(usual: Draft, streetless: Draft) -> Bool {
  strands(:street, usual, streetless)
    or (strands(:house_number, usual, streetless) and not has_lone_house_number(usual))
}

// A number only becomes the postal code or part of the city if no city is lost by that. With no
// street, "Postfach 1, 3000, Markt 5, Bern" would get the city MARKT 5, and an unrecognized BERN.
fn strands_city(usual: Draft, streetless: Draft) -> Bool {
  strands(:city, usual, streetless)
    and (has_new_code(usual, streetless) or new_parts(:house_number, usual, streetless).has(:city))
}

// A street may become the city, and a number the postal code, but only if the address then looks
// ordinary. With no street, "PO Box 7, 12 Washington, 01970" would get the city 12 WASHINGTON.
fn makes_odd_locality(
  usual: Draft,
  streetless: Draft,
  vocabulary: Vocabulary,
  layout: Layout,
) -> Bool {
  is_new = has_new_code(usual, streetless) or new_parts(:street, usual, streetless).has(:city)
  is_new and not looks_ordinary(streetless, vocabulary, layout)
}

// Whether some word of a part becomes unrecognized.
fn strands(part: Part, usual: Draft, streetless: Draft) -> Bool {
  new_parts(part, usual, streetless).has(none)
}

fn has_new_code(usual: Draft, streetless: Draft) -> Bool {
  streetless.tokens_in(:postal_code) != usual.tokens_in(:postal_code)
}

fn looks_ordinary(draft: Draft, vocabulary: Vocabulary, layout: Layout) -> Bool {
  is_in_line_order(draft, layout) and has_plausible_city(draft, vocabulary, layout)
}

// If the line order has no box, one stands where the street would.
fn is_in_line_order(draft: Draft, layout: Layout) -> Bool {
  parts = draft.runs
    .filter_map(run => run.part)
    .map(part => if part == :box and not layout.has(:box) { Part.street } else { part })
    .filter(part => part is not :unit | :country and layout.has(part))

  every at in 1..parts.size { not layout.is_before(parts[at], parts[at - 1]) }
}

// A city that looks like a street is only believed in a whole address. Even there, one that runs
// into its neighbors may be a street and a city with no comma between them.
fn has_plausible_city(draft: Draft, vocabulary: Vocabulary, layout: Layout) -> Bool {
  index = draft.find(:city) else return true
  city = draft.runs[index].tokens
  is_whole = has_region_and_code(draft, layout)
  has_clear_start = draft.runs[index].starts_segment
    or draft.runs.get(index - 1)?.part is some(:region | :postal_code)
  has_clear_end = draft.runs.get(index + 1)?.starts_segment != false

  match city.find_where(token => is_number(token)) {
    none => not has_abbreviated_type(city, vocabulary) or (is_whole and has_clear_start)
    some(0) => false
    some(at) if at == city.size - 1 => is_whole
    some(_) =>
      is_whole and has_clear_start and has_clear_end and not has_street_type(city, vocabulary)
  }
}

// Returns the parts that the second reading gives to the words that had this one in the first.
fn new_parts(part: Part, first: Draft, second: Draft) -> List<Part?> {
  before = first.token_parts()

  var parts = List<Part?>()
  for at, each in second.token_parts() {
    if before.get(at) is some(earlier) and earlier == part { parts.push(each) }
  }

  parts
}

// With no unit word, the number in "PO Box 7, 4B, Salem" is rightly unrecognized.
fn has_lone_house_number(draft: Draft) -> Bool {
  house = draft.find(:house_number) else return false
  draft.runs.get(house + 1) is some(next) and next.part == :street and next.starts_segment
}
