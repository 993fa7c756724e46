import postal { Country, Tables }
import random

import ./helpers/answers { mailed }
import ./helpers/builders { in_german_order, in_us_order, items, rows }
import ./helpers/choices { some_of }

fn german_tables() -> Tables {
  Tables {
    street_types: [["STR", "Straße", "Strasse"], ["WEG"]],
    joined_street_types: ["Straße", "Weg"],
    postal_codes: ["99999"],
  }
}

fn key_of(country: Country, street: Str) -> Text { country.tidy("{street} 5, 10115 Berlin").key }

test "a type that ends a word matches its other spellings, and is printed as typed" {
  country = in_german_order(german_tables())
  key = key_of(country, "Hauptstr.")
  expect key_of(country, each("Hauptstraße", "Hauptstrasse", "Haupt-Str.", "Haupt Straße")) == key
  expect key_of(country, "Hauptweg") != key
  expect mailed(country, "Hauptstr. 5, 10115 Berlin") == "HAUPTSTR 5 / 10115 BERLIN"
  expect mailed(country, "Hauptstraße 5, 10115 Berlin") == "HAUPTSTRASSE 5 / 10115 BERLIN"
}

// Some of these spellings end others, in the same row, in another row or in another table.
fn overlapping_tables() -> Tables {
  Tables {
    street_types: rows("STR, Straße, St; WEG, Wg; ALLEE, Lee; SWG, Steinweg; LS, Landstraße; PL"),
    joined_street_types: ["str.", "Wg", "Allee", "Steinweg"],
    directions: rows("N, Nord; O, Ost; NO, Nord Ost"),
    postal_codes: ["99999"],
  }
}

test "two streets share a key just when they have one name and one type, joined or not" {
  country = in_german_order(overlapping_tables())
  var keys = Set<Text>()
  for name in "Haupt;Mühlen;Karl-Marx;Alte Post;Nord;N;Ost;Land;Feldweg;X".split(';') {
    for spellings in rows("straße, STRAẞE, strasse, str., st; weg, wg; allée, lee; steinweg, swg") {
      key = key_of(country, "{name} {spellings[0]}")
      expect not keys.has(key)
      keys.add(key)

      for spelling in spellings {
        for joint in ["", "-", " "] { expect key_of(country, name + joint + spelling) == key }
      }
    }
  }
}

test "a joined type matches wherever its word is taken to stand" {
  country = in_us_order(overlapping_tables())
  template =
    each("5 _, Berlin", "5 Elm Pl, _", "5 Elm, Am _", "_, 5 Elm Pl, Berlin", "5 Nordweg, _")
  key = country.tidy("{template.replace("_", "Bergstraße")} 10115").key
  for comma in [",", ""] {
    expect country.tidy("{template.replace("_", "Bergstr.").replace(",", comma)} 10115").key == key
  }
}

test "with no list, a type that ends a word isn't found" {
  country = in_german_order(Tables { ..german_tables(), joined_street_types: [] })
  expect key_of(country, "Hauptstr.") != key_of(country, "Hauptstraße")
}

test "a joined type has to be a street type" {
  tables = Tables { ..german_tables(), joined_street_types: ["Gasse"] }
  expect in_german_order(tables) fails :not_a_street_type("Gasse")
}

fn street_key(street: Str) -> Text {
  key_of(in_german_order(overlapping_tables()), street).trim_suffix(" 5 10115 BERLIN")
}

test street_key {
  "Hauptsteinweg" => "HAUPT SWG"
  "Am Steinweg"   => "AM SWG"
  "Hauptpl"       => "HAUPTPL"
  "Wegner"        => "WEGNER"
  "B1weg"         => "B1WEG"
  "Elm &weg"      => "ELM &WEG"
}

test "the list changes no line, label or doubt" (seed: u64) {
  var rng = random.new(seed)
  listed = in_german_order(overlapping_tables())
  unlisted = in_german_order(Tables { ..overlapping_tables(), joined_street_types: [] })
  words = items("Hauptstr. Nordweg Ost-Allee Landstraße Weg Ost Am Berlin 5 10115 , ,", ' ')
  for _ in 0..20 {
    typed = some_of(words, 7, edit rng).join(" ")
    (address, plain) = (listed.tidy(typed), unlisted.tidy(typed))
    expect (address.text, address.words, address.doubts) == (plain.text, plain.words, plain.doubts)
  }
}
