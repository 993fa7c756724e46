// Checks the rules on US addresses, with tables of a real size.

import postal { Address }
import random
import unicode

import ./helpers/choices { one_of }
import ./helpers/countries { real_size_usa }
import ./helpers/forms { Form, expect_neighbors_differ, expect_same_key, expect_standard_lines }
import ./helpers/us_forms {
  real_size_form, us_bare_units, us_cities, us_codes, us_houses, us_numbered_units, us_open_streets,
  us_streets,
}

test "an address with its lines marked gets its standard lines and one key" (seed: u64) {
  var rng = random.new(seed)
  country = real_size_usa()
  for units in [us_numbered_units, us_bare_units] {
    for _ in 0..20 {
      expect_standard_lines(country, real_size_form(us_streets, units), edit rng)
    }
  }
}

test "a street with no type gets its standard lines too" (seed: u64) {
  var rng = random.new(seed)
  country = real_size_usa()
  for _ in 0..20 {
    expect_standard_lines(country, real_size_form(us_open_streets, us_numbered_units), edit rng)
  }
}

test "a region that ends in a type isn't the end of a street" {
  address = real_size_usa().tidy("12 Broadway Providence Rhode Island 02903")

  // Nothing shows where the street ends, so the region stands in for the city.
  expect address.text == "12 BROADWAY PROVIDENCE\nRHODE ISLAND 02903"
  expect address.doubts.has(:missing(:region))
  expect address.key == real_size_usa().tidy("12 Broadway, Providence, RI 02903").key
}

test "an address with no commas keeps its key" (seed: u64) {
  var rng = random.new(seed)
  country = real_size_usa()
  for choices in [us_streets, us_open_streets] {
    for _ in 0..20 {
      expect_same_key(country, real_size_form(choices, us_numbered_units), edit rng)
    }
  }
}

test "changing any one part of an address changes its key" (seed: u64) {
  var rng = random.new(seed)
  every_street = "{us_streets}; {us_open_streets}"
  expect_neighbors_differ(
    real_size_usa(),
    real_size_form(every_street, "{us_numbered_units}; {us_bare_units}"),
    edit rng,
  )
}

test "an address that lacks its region or its postal code is still rewritten" (seed: u64) {
  var rng = random.new(seed)
  country = real_size_usa()
  partial = Form {
    lines: [
      [us_houses, us_streets, "{us_numbered_units}; {us_bare_units}"],
      [us_cities, "; IL|Illinois; FL", "; 60606"],
    ],
  }

  for _ in 0..40 {
    drawn = partial.draw(edit rng)
    address = country.tidy(drawn.typed([" ", ", "], [", "], edit rng))

    // With no region, the standard line "CEDAR KEY 60606" has the same shape as "ACME STE 10001".
    looks_like_unit = ["KEY 60606", "PIER 60606"].any(end => drawn.standard().ends_with(end))
    expect looks_like_unit or not address.doubts.has(:left_as_typed)
  }
}

test "St isn't Saint before a number" {
  expect real_size_usa().tidy("12 Court St 4, Salem MA 01970").text
    == "12 COURT ST 4\nSALEM MA 01970"
  expect real_size_usa().tidy("12 North St B, Salem MA 01970").lines()[0].ends_with(" ST B")
}

fn locality_of(address: Address) -> List<Text> {
  words = address.words.filter(word => word.label is :city | :region | :postal_code)
  words.map(word => "{word.text}:{word.label.name}")
}

test "a line that isn't recognized leaves the city, region and code alone" (seed: u64) {
  var rng = random.new(seed)
  country = real_size_usa()
  for _ in 0..20 {
    street = Form { lines: [[us_houses, us_streets]] }.draw(edit rng).standard()
    whole = Form { lines: [[us_cities, "IL; FL; CT; NE; NY", us_codes]] }.draw(edit rng).standard()
    flat = one_of(["4", "4B", "4 B", "2º B"], edit rng)
    note = one_of(["Florida", "Puerto Rico", "OK", "ask for Virginia", "thanks"], edit rng)

    for locality in [whole, "NEW YORK 10001", "WASHINGTON 20001"] {
      address = country.tidy("{street}, {flat}, {locality}")
      expect locality_of(address) == locality_of(country.tidy("{street}, {locality}"))
      expect address.doubts.has(:unrecognized(unicode.upper(flat)))
    }

    address = country.tidy("{street}, {whole}, {note}")
    expect locality_of(address) == locality_of(country.tidy("{street}, {whole}"))
    expect address.doubts.has(:unrecognized(note.upper_ascii()))
  }
}
