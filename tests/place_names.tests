// Addresses that a place renames or completes.

import postal { Country }

import ./helpers/answers { outcome, outcome_with_places }
import ./helpers/builders { place }
import ./helpers/places {
  germany, germany_with, oxfordshire, us_places, us_tables_with_places, usa_with,
}

fn key(typed: Str) -> Text { usa_with(us_places()).tidy(typed).key }

const salem_added = "the city SALEM was added from the postal code"

test outcome_with_places {
  "12 Broadway, NYC, NY 10001"            => "12 BROADWAY / NEW YORK NY 10001"
  "12 Broadway, NYC 10001"                => "12 BROADWAY / NEW YORK NY 10001"
  "12 Main St, W Palm Bch, FL 33401-1234" => "12 MAIN ST / WEST PALM BEACH FL 33401-1234"
  "12 Main St, 01970"                     => "12 MAIN ST / SALEM MA 01970; {salem_added}"
  "12 Main St MA 01970"                   => "12 MAIN ST / SALEM MA 01970; {salem_added}"
  "PO Box 7, 97301"                       => "PO BOX 7 / SALEM OR 97301; {salem_added}"
  "12 Salem, MA 01970"                    => "12 SALEM / SALEM MA 01970; {salem_added}"
  "12 Main St, FL 33161"                  => "12 MAIN ST / FL 33161; no city was found"
  "12 Main St, Salem, Oregon"             => "12 MAIN ST / SALEM OR; no postal code was found"
}

test "the key has the standard name and what was added, and the code as it was typed" {
  expect key("12 Broadway, NYC{each(", NY", "")} 10001") == key("12 Broadway, New York, NY 10001")
  expect key("12 Main St{each(",", " MA")} 01970") == key("12 Main St, Salem, MA 01970")
  expect key("12 Main St, W Palm Bch, FL 33401-1234") != key("12 Main St, W Palm Bch, FL 33401")
}

fn locality_words(typed: Str) -> Text {
  words = usa_with(us_places()).tidy("12 Elm, {typed}").words[2..]
  words.map(word => "{word.label.name} {word.text} ({word.typed.join(" ")})").join(", ")
}

test locality_words {
  "01970"     => "city SALEM (), region MA (), postal_code 01970 (01970)"
  "nyc 10001" => "city NEW YORK (NYC), region NY (), postal_code 10001 (10001)"
}

test "a city is renamed where there are no regions" {
  (typed, line) = each(
    ("80331 Munchen", "80331 MÜNCHEN"),
    ("80331 Muenchen", "80331 MÜNCHEN"),
    ("80331 Munich", "80331 MÜNCHEN"),
    ("60311 Frankfurt", "60311 FRANKFURT AM MAIN"),
    ("15230 Frankfurt", "15230 FRANKFURT AN DER ODER"),
  )

  expect outcome(germany(), "Hauptstr. 5, {typed}") == "HAUPTSTR 5 / {line}"
  expect germany().tidy("Hauptstr. 5, {typed}").key == germany().tidy("Hauptstr. 5, {line}").key
}

test "an added city gets its own line" {
  expect outcome(oxfordshire(), "12 High St, ox14ab")
    == "12 HIGH ST / OXFORD / OX1 4AB; the city OXFORD was added from the postal code"
}

test "no region is added if the line order has none" {
  country =
    Country(us_tables_with_places(us_places()), [[:house_number, :street], [:city, :postal_code]])
  expect outcome(country, "12 Broadway, NYC 10001") == "12 BROADWAY / NEW YORK 10001"
}

test "a place with no region leaves it missing" {
  expect outcome(usa_with([place("New York, NYC", none, "10001")]), "12 Broadway, NYC, 10001")
    == "12 BROADWAY / NEW YORK 10001; no region was found"
}

test "rows with the same name and region are one place" {
  country =
    usa_with([place("New York, NYC", "NY", "10001"), place("new york", "N.Y.", "10001, 10002")])
  code = each("10001", "10002")
  expect outcome(country, "12 Broadway, NYC {code}") == "12 BROADWAY / NEW YORK NY {code}"
}

test "names that differ in an accent are different places" {
  country = germany_with([place("Münster", none, "48143"), place("Munster", none, "29633")])
  expect outcome(country, "Markt 5, 48143 Munster") == "MARKT 5 / 48143 MÜNSTER"
  expect outcome(country, "Markt 5, 29633 Munster") == "MARKT 5 / 29633 MUNSTER"
}

test "if several places fit, nothing is renamed or added" {
  country = usa_with([place("Miami, Mia", "FL", "33161"), place("North Miami, Mia", "FL", "33161")])
  expect outcome(country, "12 Main St, Mia 33161") == "12 MAIN ST / MIA 33161; no region was found"
}

test "a standard name is printed as the table gives it" {
  country = usa_with([place("St. Louis", "NE", "63101")])
  expect outcome(country, "12 Elm, {each("St", "Saint")} Louis 63101")
    == "12 ELM / ST LOUIS NE 63101"
}

test "a standard name that another place shares isn't changed when it's read back" {
  country =
    usa_with([place("St Louis, STL", "NE", "63105"), place("Clayton, St Louis", "NE", "63105")])
  expect outcome(country, "12 Elm, {each("STL", "St Louis")}, NE 63105")
    == "12 ELM / ST LOUIS NE 63105"
}
