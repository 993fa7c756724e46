// Finds an address's parts without the table of places. Each `try_` function reads the address in a
// rival way, and returns that reading only if it beats the usual one.

import ./box_address { Delivery }
import ./draft { Draft, tokens_of }
import ./find_city
import ./find_postal_code
import ./find_region
import ./find_street
import ./layout { Layout }
import ./street_end
import ./units
import ./vocabulary { Vocabulary }

pub fn find_parts(take draft: Draft, vocabulary: Vocabulary, layout: Layout) -> Draft {
  claim tokens_of(result.runs) == tokens_of(old draft.runs)

  usual = read_as(:street_or_box, draft, vocabulary, layout)
  try_box_with_no_street(draft, usual, vocabulary, layout) else usual
}

fn try_box_with_no_street(
  take draft: Draft,
  usual: Draft,
  vocabulary: Vocabulary,
  layout: Layout,
) -> Draft? {
  claim if result is some(rival) { tokens_of(rival.runs) == tokens_of(old draft.runs) }

  if not box_address.may_be_misread(usual) { return none }
  streetless = read_as(:box_only, draft, vocabulary, layout)
  if box_address.keeps_usual_reading(usual, streetless, vocabulary, layout) {
    none
  } else {
    streetless
  }
}

// The parts with the surest signs go first, and each one narrows the search for the rest.
fn read_as(delivery: Delivery, take draft: Draft, vocabulary: Vocabulary, layout: Layout) -> Draft {
  claim tokens_of(result.runs) == tokens_of(old draft.runs)

  find_region.mark_country(edit draft, vocabulary)
  guess = find_postal_code.with_mistyped_code(draft, delivery, vocabulary, layout)
  find_postal_code.mark_postal_code(edit draft, delivery, vocabulary, layout)
  find_region.mark_country_before_code(edit draft, vocabulary)

  rival = try_mistyped_code(guess, draft.tokens_in(:postal_code), delivery, vocabulary, layout)
  rival else finish_reading(draft, delivery, vocabulary, layout)
}

// `guess` has a mistyped code marked, and wins if the region is just before that. No valid code may
// have been found, unless it's the house number, as in "Apt 4, 12345 Broadway, Salem MA 1970".
fn try_mistyped_code(
  take guess: Draft?,
  valid_code: [Text]?,
  delivery: Delivery,
  vocabulary: Vocabulary,
  layout: Layout,
) -> Draft? {
  claim if result is some(rival) {
    old guess is some(marked) and tokens_of(rival.runs) == tokens_of(marked.runs)
  }

  rival = finish_reading(try guess, delivery, vocabulary, layout)
  region = try rival.find(:region)
  is_confirmed = rival.find(:postal_code) == region + 1
    and (valid_code is none or valid_code == rival.tokens_in(:house_number))

  if is_confirmed { rival } else { none }
}

// Marks the rest of the parts, once the country's name and the postal code are settled.
fn finish_reading(
  take draft: Draft,
  delivery: Delivery,
  vocabulary: Vocabulary,
  layout: Layout,
) -> Draft {
  claim tokens_of(result.runs) == tokens_of(old draft.runs)

  units.mark_boxes(edit draft, vocabulary)
  units.mark_units(edit draft, vocabulary, layout)
  match delivery {
    :street_or_box => find_street.mark_numbered_street(edit draft, vocabulary, layout)
    :box_only => units.mark_signed_units(edit draft, vocabulary)
  }

  find_region.mark_region(edit draft, vocabulary, layout)
  find_street.mark_unnumbered_street(edit draft, vocabulary, layout)
  street_end.split_off_city(edit draft, vocabulary, layout)
  find_city.mark_city(edit draft, vocabulary, layout)
  draft
}
