import postal { Country, Tables }

import ./countries { mailed }

fn german_tables() -> Tables {
  Tables { street_types: [["STR", "Straße", "Strasse"], ["WEG"]], postal_codes: ["99999"] }
}

fn in_german_order(tables: Tables) -> Country {
  Country(tables, [[:street, :house_number], [:postal_code, :city]])
}

fn key_of(country: Country, street: Str) -> Text { country.tidy("{street} 5, 10115 Berlin").key }

test "a type that ends a word matches its other spellings, and is printed as typed" {
  country = in_german_order(german_tables())
  key = key_of(country, "Hauptstr.")
  expect key_of(country, each("Hauptstraße", "Hauptstrasse", "Haupt-Str.", "Haupt Straße")) == key
  expect key_of(country, "Hauptweg") != key
  expect mailed(country, "Hauptstr. 5, 10115 Berlin") == "HAUPTSTR 5 / 10115 BERLIN"
  expect mailed(country, "Hauptstraße 5, 10115 Berlin") == "HAUPTSTRASSE 5 / 10115 BERLIN"
}
