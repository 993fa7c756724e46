// Small countries for the tests, with different tables and line orders.

import postal { Country, Place, Tables }

fn english() -> Tables {
  Tables {
    street_types: [
      ["ST", "Street", "Str"],
      ["AVE", "Avenue", "Av"],
      ["RD", "Road"],
      ["DR", "Drive"],
      ["CT", "Court"],
      ["HWY", "Highway"],
      ["PL", "Place"],
      ["PARK"],
    ],
    directions: [
      ["N", "North"],
      ["S", "South"],
      ["E", "East"],
      ["W", "West"],
      ["NE", "Northeast", "North East"],
      ["NW", "Northwest", "North West"],
    ],
    unit_words: [
      ["APT", "Apartment"],
      ["STE", "Suite"],
      ["FL", "Floor"],
      ["RM", "Room"],
      ["UPPR", "Upper"],
    ],
    alike_unit_words: ["Apartment", "Suite"],
    box_words: [["PO BOX", "Box", "Post Office Box"]],
    name_prefixes: [["Saint", "St"], ["Sainte", "Ste"], ["Mount", "Mt"]],
  }
}

pub fn usa() -> Country {
  tables = Tables {
    ..english(),
    regions: [
      ["CT", "Connecticut"],
      ["DC", "District of Columbia"],
      ["FL", "Florida"],
      ["IL", "Illinois", "Ill"],
      ["NE", "Nebraska"],
      ["NY", "New York"],
      ["VA", "Virginia"],
      ["WA", "Washington"],
      ["WV", "West Virginia"],
    ],
    country_names: ["USA", "United States"],
    postal_codes: ["99999", "99999-9999"],
  }

  Country(tables, [
    [:house_number, :street, :unit],
    [:box],
    [:city, :region, :postal_code],
    [:country],
  ])
}

// As in the postal service's own tables, many words of cities' names are types or unit words too.
pub fn realistic_tables() -> Tables {
  Tables {
    street_types: [
      ["ST", "Street"],
      ["RD", "Road"],
      ["CT", "Court"],
      ["PKWY", "Parkway"],
      ["LK", "Lake"],
      ["FRST", "Forest"],
      ["GRV", "Grove"],
      ["MTN", "Mountain"],
      ["VW", "View"],
    ],
    directions: english().directions,
    unit_words: [["APT", "Apartment"], ["FL", "Floor"], ["FRNT", "Front"], ["REAR"]],
    regions: [["CA"], ["CT"], ["FL"], ["IL"], ["MA", "Massachusetts"], ["MT"], ["NV"], ["VA"]],
    country_names: ["USA"],
    postal_codes: ["99999", "99999-9999"],
  }
}

pub fn in_us_order(tables: Tables) -> Country {
  Country(tables, [[:house_number, :street, :unit], [:city, :region, :postal_code]])
}

pub fn realistic_usa() -> Country { in_us_order(realistic_tables()) }

// No word here has two meanings, except for FL.
pub fn plain_tables() -> Tables {
  Tables {
    street_types: [["ST", "Street"], ["HWY", "Highway"]],
    unit_words: [
      ["APT", "Apartment"],
      ["STE", "Suite"],
      ["FL", "Floor"],
      ["TRLR", "Trailer"],
      ["BSMT", "Basement"],
      ["REAR"],
    ],
    numberless_unit_words: ["Basement", "Rear"],
    regions: [["FL", "Florida"], ["MA"], ["NY", "New York"], ["WA", "Washington"]],
    postal_codes: ["99999"],
  }
}

pub fn plain_usa() -> Country { in_us_order(plain_tables()) }

pub fn in_salem(start: Str) -> postal.Address { plain_usa().tidy("{start}, Salem MA 01970") }

// River is a type, so Fall River has the shape of a street.
pub fn short_tables() -> Tables {
  Tables {
    street_types: [["ST", "Street"], ["RIV", "River"]],
    directions: [["W", "West"], ["NW", "Northwest"]],
    unit_words: [["FLAT"], ["APT"]],
    alike_unit_words: ["APT"],
    box_words: [["PO BOX"], ["BOX"]],
    regions: [
      ["MA", "Massachusetts"],
      ["CT", "Connecticut"],
      ["DC", "District of Columbia"],
      ["NY", "New York"],
      ["WA", "Washington"],
    ],
    postal_codes: ["99999"],
  }
}

pub fn britain() -> Country {
  postal_codes: List<Text> = ["A9 9AA", "A99 9AA", "A9A 9AA", "AA9 9AA", "AA99 9AA", "AA9A 9AA"]
  tables = Tables { ..english(), postal_codes }
  Country(tables, [[:unit], [:house_number, :street], [:city], [:postal_code]])
}

pub fn france() -> Country {
  tables = Tables {
    street_types: [["RUE", "R"], ["AV", "Avenue"], ["BD", "Boulevard"]],
    country_names: ["France"],
    type_position: :before_name,
  }

  Country(tables, [[:house_number, :street], [:postal_code, :city]])
}

pub fn spain() -> Country {
  tables = Tables {
    street_types: [["CALLE", "C/", "Cl"], ["AVDA", "Avenida"], ["VIA", "Vía"]],
    type_position: :before_name,
  }

  Country(tables, [[:street, :house_number], [:postal_code, :city]])
}

pub fn hungary() -> Country {
  tables = Tables { street_types: [["UTCA", "u"], ["KÖRÚT", "krt"]] }
  Country(tables, [[:city], [:street, :house_number], [:postal_code]])
}

pub fn swiss_tables() -> Tables {
  Tables { box_words: [["POSTFACH"]], postal_codes: ["9999", "99999"] }
}

pub fn switzerland(places: [Place] = []) -> Country {
  tables = Tables { ..swiss_tables(), places }
  Country(tables, [[:street, :house_number], [:box], [:postal_code, :city]])
}
