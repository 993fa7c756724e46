// The countries that tests share. For a US address, choose by what the test needs:
//
// - usa() is the default. Its tables are short, and St, Ste, CT, FL and NE each have two meanings.
// - real_size_usa() has over 150 street types and every state, so it suits drawn addresses.
// - unambiguous_usa() keeps double meanings out of a test that's about something else.
// - ambiguous_cities_usa() makes Lake Forest look like a street, and Front Royal like a unit.
// - box_and_flat_usa() has just enough words to mix up a box, a unit, a street and a city.
// - usa_with(places), in places.tests, has a table of places.

import postal { Address, Country, Place, Tables }

import ./builders { in_german_order, in_us_order }
import ./real_size_tables { real_size_tables }

fn english() -> Tables {
  Tables {
    street_types: [
      ["ST", "Street", "Str"],
      ["AVE", "Avenue", "Av"],
      ["RD", "Road"],
      ["DR", "Drive"],
      ["CT", "Court"],
      ["HWY", "Highway"],
      ["PL", "Place"],
      ["PARK"],
    ],
    directions: [
      ["N", "North"],
      ["S", "South"],
      ["E", "East"],
      ["W", "West"],
      ["NE", "Northeast", "North East"],
      ["NW", "Northwest", "North West"],
    ],
    unit_words: [
      ["APT", "Apartment"],
      ["STE", "Suite"],
      ["FL", "Floor"],
      ["RM", "Room"],
      ["UPPR", "Upper"],
    ],
    alike_unit_words: ["Apartment", "Suite"],
    box_words: [["PO BOX", "Box", "Post Office Box"]],
    name_prefixes: [["Saint", "St"], ["Sainte", "Ste"], ["Mount", "Mt"]],
  }
}

pub fn usa() -> Country {
  tables = Tables {
    ..english(),
    regions: [
      ["CT", "Connecticut"],
      ["DC", "District of Columbia"],
      ["FL", "Florida"],
      ["IL", "Illinois", "Ill"],
      ["NE", "Nebraska"],
      ["NY", "New York"],
      ["VA", "Virginia"],
      ["WA", "Washington"],
      ["WV", "West Virginia"],
    ],
    country_names: ["USA", "United States"],
    postal_codes: ["99999", "99999-9999"],
  }

  Country(tables, [
    [:house_number, :street, :unit],
    [:box],
    [:city, :region, :postal_code],
    [:country],
  ])
}

// As in the postal service's own tables, many words of cities' names are types or unit words too.
pub fn ambiguous_cities_tables() -> Tables {
  Tables {
    street_types: [
      ["ST", "Street"],
      ["RD", "Road"],
      ["CT", "Court"],
      ["PKWY", "Parkway"],
      ["LK", "Lake"],
      ["FRST", "Forest"],
      ["GRV", "Grove"],
      ["MTN", "Mountain"],
      ["VW", "View"],
    ],
    directions: english().directions,
    unit_words: [["APT", "Apartment"], ["FL", "Floor"], ["FRNT", "Front"], ["REAR"]],
    regions: [["CA"], ["CT"], ["FL"], ["IL"], ["MA", "Massachusetts"], ["MT"], ["NV"], ["VA"]],
    country_names: ["USA"],
    postal_codes: ["99999", "99999-9999"],
  }
}

pub fn ambiguous_cities_usa() -> Country { in_us_order(ambiguous_cities_tables()) }

// No word here has two meanings, except for FL.
pub fn unambiguous_tables() -> Tables {
  Tables {
    street_types: [["ST", "Street"], ["HWY", "Highway"]],
    unit_words: [
      ["APT", "Apartment"],
      ["STE", "Suite"],
      ["FL", "Floor"],
      ["TRLR", "Trailer"],
      ["BSMT", "Basement"],
      ["REAR"],
    ],
    numberless_unit_words: ["Basement", "Rear"],
    regions: [["FL", "Florida"], ["MA"], ["NY", "New York"], ["WA", "Washington"]],
    postal_codes: ["99999"],
  }
}

pub fn unambiguous_usa() -> Country { in_us_order(unambiguous_tables()) }

pub fn in_salem(start: Str) -> Address { unambiguous_usa().tidy("{start}, Salem MA 01970") }

// Box differs from PO Box, and Flat from Apt. River is a type, so Fall River looks like a street.
pub fn box_and_flat_tables() -> Tables {
  Tables {
    street_types: [["ST", "Street"], ["RIV", "River"]],
    directions: [["W", "West"], ["NW", "Northwest"]],
    unit_words: [["FLAT"], ["APT"]],
    alike_unit_words: ["APT"],
    box_words: [["PO BOX"], ["BOX"]],
    regions: [
      ["MA", "Massachusetts"],
      ["CT", "Connecticut"],
      ["DC", "District of Columbia"],
      ["NY", "New York"],
      ["WA", "Washington"],
    ],
    postal_codes: ["99999"],
  }
}

pub fn box_and_flat_usa() -> Country { in_us_order(box_and_flat_tables()) }

pub fn real_size_usa() -> Country { in_us_order(real_size_tables()) }

pub fn britain() -> Country {
  postal_codes: List<Text> = ["A9 9AA", "A99 9AA", "A9A 9AA", "AA9 9AA", "AA99 9AA", "AA9A 9AA"]
  tables = Tables { ..english(), postal_codes }
  Country(tables, [[:unit], [:house_number, :street], [:city], [:postal_code]])
}

pub fn france() -> Country {
  tables = Tables {
    street_types: [["RUE", "R"], ["AV", "Avenue"], ["BD", "Boulevard"]],
    country_names: ["France"],
    type_position: :before_name,
  }

  Country(tables, [[:house_number, :street], [:postal_code, :city]])
}

pub fn spain() -> Country {
  tables = Tables {
    street_types: [["CALLE", "C/", "Cl"], ["AVDA", "Avenida"], ["VIA", "Vía"]],
    type_position: :before_name,
  }

  Country(tables, [[:street, :house_number], [:postal_code, :city]])
}

pub fn hungary() -> Country {
  tables = Tables { street_types: [["UTCA", "u"], ["KÖRÚT", "krt"]] }
  Country(tables, [[:city], [:street, :house_number], [:postal_code]])
}

pub fn swiss_tables() -> Tables {
  Tables { box_words: [["POSTFACH"]], postal_codes: ["9999", "99999"] }
}

pub fn switzerland(places: [Place] = []) -> Country {
  in_german_order(Tables { ..swiss_tables(), places })
}
