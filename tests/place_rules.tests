// Checks the rules for places on drawn addresses, and against a slow model of the search.

import postal { Address, Country, Label, Place, Tables }
import random
import unicode

import ./helpers/answers { outcome, printed_as }
import ./helpers/builders { in_us_order, place }
import ./helpers/choices { one_of, with_some_commas }
import ./helpers/countries { real_size_usa }
import ./helpers/places { germany_with, us_places, us_tables_with_places, usa_with }
import ./helpers/real_size_tables { real_size_tables }

// These names hold types, directions, prefixes, unit words and regions. Each has its own code.
fn hard_places() -> List<Place> {
  [
    place("Lake Forest, Lk Frst", "IL", "60045"),
    place("Forest", "IL", "60046"),
    place("St. Louis, Saint Louis, STL", "MO", "63101"),
    place("Cedar Key", "FL", "32625"),
    place("Key West, Key W", "FL", "33040"),
    place("Front Royal, Frnt Royal", "VA", "22630"),
    place("Upper Darby", "PA", "19082"),
    place("Darby", "PA", "19023"),
    place("North Las Vegas, N Las Vegas", "NV", "89030"),
    place("North East, Northeast", "MD", "21901"),
    place("Washington, Wash", "DC", "20001"),
    place("Port Washington, Prt Washington", "NY", "11050"),
    place("New York, NYC, NY", "NY", "10001"),
    place("Grand Island", "NE", "68801"),
    place("Hartford", "CT", "06101"),
    place("Winston-Salem, Winston Salem", "NC", "27101"),
    place("Cañon City, Canon City", "CO", "81212"),
    place("Coeur d'Alene, Coeur dAlene", "ID", "83814"),
  ]
}

const deliveries: List<Text> = [
  "12 Main St",
  "12345 Spring Garden Street",
  "12 North Lake Shore Drive",
  "12 Broadway",
  "12 Park Avenue South",
  "12 Avenue of the Americas",
  "12 County Road 66",
  "12 K St, N.W.",
  "12 Washington",
  "12 N Hartford",
  "12 Lake Forest Ct",
  "12 Main St Apt 4",
  "12 Main St Apt 4 B",
  "12 Main St Apt PH",
  "12 Main St, Rear",
  "Apt 4, 12 Broadway",
  "PO Box 7",
]

test "every spelling gives the same lines and key, with or without its commas" (seed: u64) {
  var rng = random.new(seed)
  tables = Tables { ..real_size_tables(), places: hard_places() }
  (country, plain) = (in_us_order(tables), real_size_usa())
  for row in tables.places {
    regions = tables.regions.first_where(each => each[0] == row.region) else panic("it's listed")
    (delivery, code) = (one_of(deliveries, edit rng), row.postal_codes[0])
    first_line = plain.tidy("{delivery}, Troy, NY 12180").lines()[0]
    standard = "{first_line}\n{unicode.upper(row.city.replace(".", ""))} {regions[0]} {code}"
    key = plain.tidy("{delivery}, {row.city}, {regions[0]} {code}").key

    for city in [row.city] + row.other_spellings {
      (before, after) = (one_of(["", ","], edit rng), one_of(["", ","], edit rng))
      typed = "{delivery}{before} {city}{after} {one_of(regions, edit rng)} {code}"
      address = country.tidy(typed)
      expect (typed, address.text, address.key) == (typed, standard, key)
    }
  }
}

test "a city after a separator is checked alike, however its direction is spelled" (seed: u64) {
  var rng = random.new(seed)
  directions = real_size_tables().directions
  spellings = directions[rng.below(directions.size)]
  name = one_of(["Hartford", "Palm Beach", "St Paul", "New York"], edit rng)
  places = [place(name, "CT", "06101"), place("{spellings[1]} {name}", "CT", "06107")]
  country = in_us_order(Tables { ..real_size_tables(), places })

  (delivery, separator) = (one_of(deliveries, edit rng), one_of([", ", "\n", " | "], edit rng))
  right = country.tidy("{delivery}, {places[1].city}, CT 06107")
  for direction in spellings {
    start = "{delivery}{separator}{direction} {name}{one_of([" CT", ", Connecticut"], edit rng)}"
    expect (start, country.tidy("{start} 06107").text) == (start, right.text)

    wrong = country.tidy("{start} 06101")
    expect (start, wrong.lines()[0]) == (start, right.lines()[0])
    expect (start, wrong.doubts.any(doubt => doubt is :no_place_fits([_]))) == (start, true)
  }
}

// Each has a place for the name so far, and then one for its next word.
const joints: List<Text> = [
  "_ *", "_-*", "_ (*)", "_(*)", "(_) *", "_ / *", "_ - *", "_, *", "_. *",
]

fn punctuated_name(edit rng: random.Rng) -> Text {
  var name = one_of(["Halle", "St Veit", "Lake Forest"], edit rng)
  for word in ["Saale", "an der Glan", "West"].first_items(rng.below(4)) {
    name = one_of(joints, edit rng).replace("_", name).replace("*", word)
  }

  name
}

test "a spelling is found when it's typed as listed, whatever its punctuation" (seed: u64) {
  var rng = random.new(seed)
  name = punctuated_name(edit rng)
  tables = us_tables_with_places([
    Place { city: "Elmton", other_spellings: [name], postal_codes: ["15230"] },
  ])
  (usa, germany) = (in_us_order(tables), germany_with(tables.places))
  for comma in [",", ""] {
    expect (name, outcome(usa, "12 Broadway{comma} {name}{comma} MA 15230"))
      == (name, "12 BROADWAY / ELMTON MA 15230")
    expect (name, outcome(germany, "Markt 5{comma} 15230 {name}"))
      == (name, "MARKT 5 / 15230 ELMTON")
  }
}

const jumbled: List<List<Text>> = [
  ["", "", "", "Ann,", "Apt 4"],
  ["12", "12", "12", "", "01970"],
  ["Main St", "Broadway", "North", "Spring Garden St", "Elm St W", "Salem", "PO Box 7", ""],
  ["", "", "", "Apt 4", "Apt 4 B", "Rear", "N"],
  [
    "Salem", "Phila", "West Palm Beach", "Palm Bch", "North Miami", "Miami", "Omaha", "Troy", "",
    "W Palm Bch", "N Miami",
  ],
  ["MA", "PA", "FL", "FL", "NE", "Florida", ""],
  ["01970", "19103-1234", "33480", "33401", "33161", "68102", "1970", "", ""],
]

// Returns an address that may have parts missing, wrong or out of order.
fn jumble(edit rng: random.Rng) -> Text {
  var parts = jumbled.map(choices => one_of(choices, edit rng))
  if rng.below(4) == 0 { parts.swap(rng.below(parts.size), rng.below(parts.size)) }
  with_some_commas(parts, edit rng, one_in: 3)
}

fn typed_as(address: Address, label: Label) -> Text {
  address.words.filter(word => word.label == label).flat_map(word => word.typed).join(" ")
}

// Searches the rows for those that agree with what was typed. `plain` has no places.
fn fitting(address: Address, plain: Country) -> List<Place> {
  (city, region) = (typed_as(address, :city), typed_as(address, :region))
  is_invalid = address.doubts.any(doubt => doubt is :invalid_postal_code(_))
  code = if is_invalid { "" } else { printed_as(address, :postal_code) }
  if code == "" and (city == "" or region == "") { return [] }

  us_places().filter(row => {
    spellings = [row.city] + row.other_spellings
    (code == "" or row.postal_codes.has(code[..5]))
      and (region == "" or have_one_key("Troy, {region}", "Troy, {row.region else ""}", plain))
      and (city == "" or spellings.any(name => have_one_key("{name}, UT", "{city}, UT", plain)))
  })
}

fn have_one_key(a: Str, b: Str, plain: Country) -> Bool {
  plain.tidy("1 Elm, {a}").key == plain.tidy("1 Elm, {b}").key
}

// An address that no place fits is as it is with no table. But if the table would change those
// lines, it's left as typed, since tidying a tidied address mustn't change it.
fn unfitted(typed: Str, country: Country, plain: Country) -> Address {
  address = plain.tidy(typed)
  again = country.tidy(address.text)
  if address.doubts.has(:left_as_typed) or fitting(again, plain).is_empty() { return address }

  is_stable =
    (again.text, again.key) == (address.text, address.key) and not again.doubts.has(:left_as_typed)

  if is_stable { return address }
  Address { ..address, text: typed, doubts: address.doubts + [:left_as_typed] }
}

test "an address that no place fits is left as typed if one would fit its lines" {
  (country, typed) = (usa_with(us_places()), "12 Main St MA Salem")
  without = usa_with([]).tidy(typed)
  expect without.text == "12 MAIN ST\nMA SALEM"
  expect country.tidy(without.text).text == "12 MAIN ST\nSALEM MA"
  expect country.tidy(typed)
    == Address { ..without, text: typed, doubts: without.doubts + [:left_as_typed] }
}

test "the table keeps the code, and changes nothing unless a place fits" (seed: u64) {
  var rng = random.new(seed)
  (country, plain) = (usa_with(us_places()), usa_with([]))
  for _ in 0..20 {
    typed = jumble(edit rng)
    (address, without) = (country.tidy(typed), plain.tidy(typed))
    code = printed_as(without, :postal_code)
    if code != "" {
      expect (typed, printed_as(address, :postal_code)) == (typed, code)
    }

    match fitting(address, plain) {
      [] => {
        doubts = address.doubts.filter(doubt => doubt is not :no_place_fits(_))
        expect (typed, Address { ..address, doubts }) == (typed, unfitted(typed, country, plain))
      }
      [row] => if not address.doubts.any(doubt => doubt is :no_place_fits(_)) {
        expect (typed, printed_as(address, :city)) == (typed, row.city.upper_ascii())
      }
      else => expect (typed, printed_as(address, :city)) == (typed, typed_as(address, :city))
    }
  }
}

// Types commas around every stretch of words, and returns each city that then fits.
fn cities_by_commas(typed: Str, plain: Country) -> List<Text> {
  without = plain.tidy(typed)
  words = typed.upper_ascii().replace(",", " , ").words().map(word => copy word)

  var cities = List<Text>()
  for start in 0..words.size {
    for end in start + 1..=min(start + 3, words.size) {
      city = words[start..end].join(" ")
      address = plain.tidy("{words[..start].join(" ")}, {city}, {words[end..].join(" ")}")
      before = address.words[..address.words.find_where(word => word.label == :city) else continue]
      is_city = typed_as(address, :city) == city
        and before.sum(word => word.typed.size) == words[..start].count(word => word != ",")

      if cuts_off_direction(words[..start], city, printed_as(address, :region), plain) { continue }
      if is_city and loses_nothing(address, without) and not fitting(address, plain).is_empty() {
        cities.push(city)
      }
    }
  }

  cities
}

// Whether a separator and a direction come before a city, and that direction begins a listed one.
fn cuts_off_direction(before: [Text], city: Str, region: Str, plain: Country) -> Bool {
  [.., ",", direction] = before else return false
  ["N", "NORTH", "W", "WEST", "NE"].any(each => each == direction) and us_places().any(row => {
    (region == "" or row.region == region)
      and have_one_key("{row.city}, UT", "{direction} {city}, UT", plain)
  })
}

fn loses_nothing(address: Address, without: Address) -> Bool {
  (now, before) = (are_unrecognized(address), are_unrecognized(without))
  code = printed_as(without, :postal_code)
  (printed_as(without, :street_name) == "" or printed_as(address, :street_name) != "")
    and (code == "" or code == printed_as(address, :postal_code))
    and every at in 0..now.size { before[at] or not now[at] }
}

fn are_unrecognized(address: Address) -> List<Bool> {
  address.words.flat_map(word => word.typed.map(_ => word.label == :unrecognized))
}

test "the city is the longest that typed commas would make fit" (seed: u64) {
  var rng = random.new(seed)
  (country, plain) = (usa_with(us_places()), usa_with([]))
  for _ in 0..10 {
    typed = jumble(edit rng)
    cities = cities_by_commas(typed, plain)
    address = country.tidy(typed)
    if cities.max_by(city => city.size) is some(longest) {
      expect (typed, typed_as(address, :city)) == (typed, longest)
      expect (typed, address.doubts.has(:unclear_street_end)) == (typed, cities.size > 1)
    } else if typed_as(address, :city) != "" {
      expect (typed, typed_as(address, :city)) == (typed, typed_as(plain.tidy(typed), :city))
    }
  }
}
