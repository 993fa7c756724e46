// Checks on drawn addresses that no street is made out of a city or a postal code.

import postal { Address, Country, Label, Part }
import random

import ./forms { Form }
import ./full_tables { full_tables }
import ./whole_addresses { one_of }

// Most of these have a street type, and some have a direction or a region's name.
const cities = """
  SALEM; FALL RIVER; LAKE FOREST; SALT LAKE CITY; PORT SAINT LUCIE|Port St Lucie; W PALM BCH;
  NEW YORK; PORT WASHINGTON
  """

const regions = "MA|Massachusetts; CT|Connecticut; NE; RI|Rhode Island"

fn street_and_locality(address: Address) -> List<(Label, Text)> {
  address.words
    .filter(word => word.label is not :unit_word | :unit_number | :unrecognized)
    .map(word => (word.label, copy word.text))
}

test "a unit's number before the city changes no other part" (seed: u64) {
  var rng = random.new(seed)
  localities: List<List<Part>> = [[:city, :region, :postal_code], [:city, :postal_code]]
  for parts in localities {
    country = Country(full_tables(), [[:house_number, :street, :unit], [:box], parts])
    form = Form { lines: [[cities, if parts.has(:region) { regions } else { "" }, "01970"]] }
    for _ in 0..15 {
      start = one_of(
        ["12 Broadway", "12, Broadway", "12 Elm St", "PO Box 7", "Ann, PO Box 7, Bldg B"],
        edit rng,
      )
      end = form.draw(edit rng).typed([" ", ", "], [""], edit rng)
      typed = "{start}, {one_of(["4", "4B", "4 B", "#4", "#4B", "4 1/2"], edit rng)}, {end}"
      (address, without) = (country.tidy(typed), country.tidy("{start}, {end}"))
      expect (typed, street_and_locality(address)) == (typed, street_and_locality(without))

      // Ann is the city, with or without the number, if New York is read as the region.
      if not street_and_locality(without).has((:city, "ANN")) {
        expect (typed, address.doubts.has(:left_as_typed)) == (typed, false)
      }
    }
  }
}
