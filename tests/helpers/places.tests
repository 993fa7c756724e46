// Countries that have a table of places.

import postal { Country, Place, Tables }

import ./builders { in_german_order, in_us_order, place, rows }

pub fn us_places() -> List<Place> {
  [
    place("Salem", "MA", "01970, 01971"),
    place("Salem", "Oregon", "97301"),
    place("New York, NYC, New York City", "NY", "10001"),
    place("East New York", "NY", "11207"),
    place("Philadelphia, Phila", "PA", "19103, 19123"),
    place("Pasadena", "CA", "91103"),
    place("Salt Lake City", "UT", "84101"),
    place("Green Bay", "WI", "54301"),
    place("Omaha", "NE", "68102"),
    place("Palm Beach", "FL", "33480"),
    place("West Palm Beach", "FL", "33401"),
    place("Miami", "FL", "33101, 33161"),
    place("North Miami", "FL", "33161"),
  ]
}

const states = """
  CA, California; FL, Florida; MA, Massachusetts; NE, Nebraska; NY, New York; OR, Oregon;
  PA, Pennsylvania; UT, Utah; WI, Wisconsin
  """

// These have the regions of us_places(), and the types and directions in its names.
pub fn us_tables_with_places(places: [Place]) -> Tables {
  Tables {
    street_types: rows("ST, Street; DR, Drive; BCH, Beach; GDN, Garden; GRN, Green; LK, Lake"),
    directions: rows("N, North; W, West; NE, Northeast"),
    unit_words: rows("APT, Apartment; REAR"),
    box_words: rows("PO BOX"),
    regions: rows(states),
    postal_codes: ["99999", "99999-9999"],
    places,
  }
}

pub fn usa_with(places: [Place]) -> Country { in_us_order(us_tables_with_places(places)) }

pub fn britain_with(places: [Place]) -> Country {
  tables = Tables {
    street_types: [["ST", "Street"]],
    postal_codes: ["AA9 9AA", "AA99 9AA"],
    places,
  }

  Country(tables, [[:house_number, :street], [:city], [:postal_code]])
}

pub fn oxfordshire() -> Country {
  britain_with([place("Oxford", none, "OX1"), place("Abingdon", none, "OX14")])
}

pub fn germany_with(places: [Place]) -> Country { in_german_order(Tables { places }) }

pub fn germany() -> Country {
  germany_with([
    place("München, Muenchen, Munich", none, "80331"),
    place("Frankfurt am Main, Frankfurt", none, "60311"),
    place("Frankfurt an der Oder, Frankfurt", none, "15230"),
  ])
}
