import postal { Tables }
import random

import ./helpers/answers { doubted }
import ./helpers/builders { in_us_order }
import ./helpers/choices { one_of }
import ./helpers/countries { ambiguous_cities_usa, britain, unambiguous_tables, usa }

fn doubts_of(typed: Str) -> Text { doubted(usa(), typed) }

fn doubts_of_street(street: Str) -> Text { doubts_of("{street}, Troy NY 12180") }

test "a plain address has no doubts" {
  expect doubts_of_street(each("12 N St Paul St Apt 4", "12 Avenue B", "PO Box 7")) == ""
  expect doubts_of("12 Elm St Hartford CT 06101") == ""
  expect doubts_of("12 St James Street Hartford CT 06101") == ""
  expect britain().tidy("1 High St, Oxford OX1 4AB").doubts == []
}

test doubts_of_street {
  "1 North St"     => "NORTH was read as part of the street's name, but could be a direction"
  "1 Avenue"       => "AVENUE was read as part of the street's name, but could be the street's type"
  "1 Old St Jo Rd" => "ST was read as part of the street's name, but could be a prefix of a name"
  "1 Elm St 4"     => "4 was read as part of the street's name, but could be a unit's number"
  "1 B Elm St"     => "B was read as part of the street's name, but could be the house number"
  "1 Broadway 12"  => "12 was read as part of the street's name, but could be the house number"
  "1 Court Yard"   => "COURT was read as the street's type, but could be part of the street's name"
  "Ann, 1 Elm St"  => "ANN wasn't recognized"
  "Elm St"         => "no house number was found"
}

test "a street's end is unclear if another word could have been it" {
  typed = each("Elm St North Bend", "Elm St N Bend", "Oak Park St Paul", "Elm Street Park City")
  expect usa().tidy("1 {typed} WA 98045").doubts == [:unclear_street_end]
}

test "a word that may or may not be the region is reported" {
  expect doubts_of("1 Elm St, Port Washington 11050")
    == "WASHINGTON was read as the region, but could be part of the city's name"
  expect doubts_of("1 Elm St, Washington 20001")
    == "WASHINGTON was read as part of the city's name, but could be the region; no region was found"
  expect doubts_of("1 Broadway Hartford CT 06101")
    .starts_with("CT was read as the street's type, but could be the region; no city was found")
}

test "a region with one spelling isn't reported if it's two letters between a city and a code" {
  country = in_us_order(Tables { ..unambiguous_tables(), regions: [["MA"], ["Ohio"]] })
  expect country.tidy("1 Elm St, Salem MA 01970").doubts == []
  expect country.tidy("1 Elm St, Salem {each("MA", "Ohio 01970")}").doubts
    is [:ambiguous(_, :city), ..]
}

test "a street that two types could end is reported" {
  expect usa().tidy("7 North Avenue St. Louis FL 00501").doubts == [:unclear_street_end]
}

fn doubts_of_unit(unit: Str) -> Text {
  doubted(ambiguous_cities_usa(), "12 Main St {unit} Salem MA 01970")
}

test doubts_of_unit {
  "Rear"         => "REAR was read as part of the city's name, but could be a unit word"
  "Apt PH"       => "APT was read as part of the city's name, but could be a unit word"
  "Second Floor" => "FLOOR was read as part of the city's name, but could be a unit word"
  "Apt 4 B"      => "B was read as part of the city's name, but could be a unit's number"
  "Apt 4"        => ""
  "Rear,"        => ""
}

test "a city that follows a comma isn't taken for a unit" {
  expect ambiguous_cities_usa()
      .tidy("12 Main St, {each("Front Royal", "N Las Vegas")}, VA 22630").doubts
    == []
}

test "leaving out the comma after any unit changes nothing, or else brings a doubt" (seed: u64) {
  var rng = random.new(seed)
  country = ambiguous_cities_usa()
  for _ in 0..20 {
    street = one_of(["Main St", "Maple Grove Road", "Maple Rd N", "Broadway"], edit rng)
    word = one_of(["Apt", "Apartment", "Floor", "Front", "Rear", "#"], edit rng)
    unit = one_of(["_", "_ 4", "_ B", "_ PH", "_ 4 B", "Second _", "2nd _", "Apt 4 _"], edit rng)
    city = one_of(["Salem", "Lake Forest", "St Louis", "Front Royal"], edit rng)

    // As with "N Main Salt Lake City", a street with no type ends at the city's, with no doubt.
    if street == "Broadway" and city == "St Louis" { continue }

    start = "12 {street} {unit.replace("_", word)}"
    with_comma = country.tidy("{start}, {city} MA 01970")
    without = country.tidy("{start} {city} MA 01970")
    is_unchanged = without.text == with_comma.text and without.key == with_comma.key
    expect is_unchanged or not without.doubts.is_empty()
  }
}

test "a letter between a box and its city is reported" {
  expect doubts_of("PO Box 7 B Troy NY 12180")
    == "B was read as part of the city's name, but could be a post office box's number"
}

test "a second number before a street's name is reported" {
  expect doubts_of_street(each("12- 14 Elm St", "12 -14 Elm St"))
    .ends_with("14 was read as part of the street's name, but could be the house number")
}

test "a stray number or letter beside a number is never taken for a name with no doubt" {
  stray = each("B", "14", "14B", "#4", "-14")
  typed = each("12 _ Elm St, Troy", "12 Elm St Apt 4 _ Troy", "PO Box 7 _ Troy", "12 Elm St _ Troy")
  address = usa().tidy("{typed.replace("_", stray)} NY 12180")

  is_in_name = address.words.any(word => {
    word.label is :street_name | :city and word.text is not "ELM" | "TROY"
  })

  expect not is_in_name or not address.doubts.is_empty()
}
