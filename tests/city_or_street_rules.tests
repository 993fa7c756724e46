// Checks on drawn addresses that no street is made out of a city or a postal code.

import postal { Address, Country, Label, Part }
import random

import ./helpers/choices { one_of }
import ./helpers/forms { Form }
import ./helpers/real_size_tables { real_size_tables }

// Most of these have a street type, and some have a direction or a region's name.
const cities = """
  SALEM; FALL RIVER; LAKE FOREST; SALT LAKE CITY; PORT SAINT LUCIE|Port St Lucie; W PALM BCH;
  NEW YORK; PORT WASHINGTON
  """

const regions = "MA|Massachusetts; CT|Connecticut; NE; RI|Rhode Island"

fn street_and_locality(address: Address) -> List<(Label, Text)> {
  address.words
    .filter(word => word.label is not :unit_word | :unit_number | :unrecognized)
    .map(word => (word.label, copy word.text))
}

test "a unit's number before the city changes no other part" (seed: u64) {
  var rng = random.new(seed)
  localities: List<List<Part>> = [[:city, :region, :postal_code], [:city, :postal_code]]
  for parts in localities {
    country = Country(real_size_tables(), [[:house_number, :street, :unit], [:box], parts])
    form = Form { lines: [[cities, if parts.has(:region) { regions } else { "" }, "01970"]] }
    for _ in 0..15 {
      start = one_of(
        ["12 Broadway", "12, Broadway", "12 Elm St", "PO Box 7", "Ann, PO Box 7, Bldg B"],
        edit rng,
      )
      end = form.draw(edit rng).typed([" ", ", "], [""], edit rng)
      typed = "{start}, {one_of(["4", "4B", "4 B", "#4", "#4B", "4 1/2"], edit rng)}, {end}"
      (address, without) = (country.tidy(typed), country.tidy("{start}, {end}"))
      expect (typed, street_and_locality(address)) == (typed, street_and_locality(without))

      // Ann is the city, with or without the number, if New York is read as the region.
      if not street_and_locality(without).has((:city, "ANN")) {
        expect (typed, address.doubts.has(:left_as_typed)) == (typed, false)
      }
    }
  }
}

// The parts come in any order, but the box stays by the street, and the city by its region.
fn drawn_line_order(edit rng: random.Rng) -> List<List<Part>> {
  var street: List<Part> = [:house_number, :street]
  var city: List<Part> = if rng.below(2) == 0 { [:city] } else { [:city, :region] }
  rng.shuffle(edit street)
  rng.shuffle(edit city)

  var delivery: List<List<Part>> = [street, [:box]]
  rng.shuffle(edit delivery)

  var blocks: List<List<List<Part>>> = match rng.below(3) {
    0 => [delivery, [city + [Part.postal_code]]]
    1 => [delivery, [[Part.postal_code] + city]]
    else => [delivery, [city], [[:postal_code]]]
  }

  rng.shuffle(edit blocks)
  blocks.flatten()
}

fn choices_with_box(part: Part) -> Text {
  match part {
    :box => "PO BOX 7|Post Office Box 7; PO BOX 12345; PO BOX B"
    :city => "{cities}; BERN 8; FALL RIVER 2; PARIS CEDEX 07; PARIS 07 SP; LYON 3E; DUBLIN 6 W"
    :region => regions
    :postal_code => "01970; 01970-1234"
    :house_number | :street | :unit | :country => ""
  }
}

test "a whole box address is never given a street, in any line order" (seed: u64) {
  var rng = random.new(seed)
  for _ in 0..3 {
    line_order = drawn_line_order(edit rng)
    lists_box = rng.below(4) > 0
    country = Country(real_size_tables(), line_order.filter(line => lists_box or line != [:box]))
    form = Form { lines: line_order.map(line => line.map(part => choices_with_box(part))) }
    for _ in 0..15 {
      typed = form.draw(edit rng).typed([", "], [", "], edit rng)
      words = country.tidy(typed).words
      if words.any(word => word.label is :house_number | :street_name) {
        panic("{typed} has a street in the line order {line_order}")
      }
    }
  }
}
