// Addresses that no place fits.

import ./helpers/answers { outcome }
import ./helpers/builders { place }
import ./helpers/places { oxfordshire, us_places, usa_with }

// Expects the table to change nothing but one doubt, and returns the places which that names.
fn places_named(locality: Str) -> Text {
  var address = usa_with(us_places()).tidy("12 Main St, {locality}")
  some(:no_place_fits(places)) = address.doubts.pop() else return "no such doubt"

  expect address == usa_with([]).tidy("12 Main St, {locality}")
  places.map(each => "{each.city} {each.region else ""}").join(", ")
}

test places_named {
  "Phila, PA 91103"      => "PASADENA CA"
  "Salem, OR 01970"      => "SALEM MA"
  "Salme, MA 01970"      => "SALEM MA"
  "Salme, MA 01970-1234" => "SALEM MA"
  "New Salem, MA 01970"  => "SALEM MA"
  "Omaha, NE 33161"      => "MIAMI FL, NORTH MIAMI FL"
  "Salem, MA 01999"      => ""
  "Omaha, MA"            => ""
  "Omaha, MA 1970"       => ""
  "OR 01970"             => "SALEM MA"
  "01999"                => ""
  "Salem, MA 01971"      => "no such doubt"
  "Salem, MA 1970"       => "no such doubt"
}

test "an address needs a valid code, or a city and a region, to be looked up" {
  expect outcome(usa_with(us_places()), "12 Main St, Phila")
    == "12 MAIN ST / PHILA; no region was found; no postal code was found"

  typed = "12 Main St, {each("Phila", "Boston", "MA", "MA 1970")}"
  expect usa_with(us_places()).tidy(typed) == usa_with([]).tidy(typed)
}

test "a listed code covers only the codes that have it before a gap" {
  expect oxfordshire().tidy("12 High St, Oxford, OX1 4AB").doubts == []
  expect outcome(oxfordshire(), "12 High St, Oxford, OX14 5AB")
    .ends_with("OX14 5AB; no listed place fits, and the postal code is that of ABINGDON")

  country = usa_with([place("Salem", "MA", "01970-1234")])
  expect country.tidy("12 Main St, Salem, MA 019701234").doubts == []
  expect country.tidy("12 Main St, Salem, MA 01970").doubts == [:no_place_fits([])]
}

test "a doubt names each place once, in the table's order" {
  country = usa_with([
    place("Salem", "MA", "01971"),
    place("Beverly", "MA", "01970-1234"),
    place("Peabody", none, "01970"),
    place("SALEM", "Massachusetts", "01970, 01970-1234"),
  ])

  expect outcome(country, "12 Main St, Lynn, MA 01970-1234")
    .ends_with("is that of SALEM MA or BEVERLY MA or PEABODY")
}

test "a place with no region agrees with any" {
  expect usa_with([place("Salem", none, "01970")]).tidy("12 Main St, Salem, UT 01970").doubts == []
}

test "with no places, nothing is checked or renamed" {
  expect outcome(usa_with([]), "12 Broadway, NYC, NY 10001") == "12 BROADWAY / NYC NY 10001"
  expect outcome(usa_with([]), "12 Main St, Phila, PA 91103") == "12 MAIN ST / PHILA PA 91103"
}

test "no city is added if the street has swallowed another place's city and region" {
  locality =
    each("Phila Pennsylvania 91103", "Omaha NE 01970", "Miami FL 33480", "Miami, Florida 33480")

  typed = "12 Broadway {locality}"
  expect outcome(usa_with(us_places()), typed)
    .starts_with("{outcome(usa_with([]), typed)}; no listed place fits")
}

test "a street that's named after another place still gets its city" {
  typed = "12 {each("Miami, FL", "N Miami, FL", "Old Miami", "Old Salem, FL")} 33480"
  expect usa_with(us_places()).tidy(typed).doubts == [:added_city("PALM BEACH")]
}
