// Checks the setting that has the key ignore the addressee.

import postal { Address, Country, Part, Tables }

import ./helpers/answers { outcome }
import ./helpers/builders { in_us_order, place, rows }
import ./helpers/countries { box_and_flat_tables }

fn ignoring_tables() -> Tables {
  Tables {
    street_types: rows("ST, Street; LN, Lane"),
    unit_words: rows("APT, Apartment; STE, Suite"),
    box_words: rows("PO BOX"),
    regions: rows("MA, Massachusetts"),
    postal_codes: ["99999"],
    key_ignores_addressee: true,
  }
}

fn ignoring_usa() -> Country { in_us_order(ignoring_tables()) }

fn key_of(typed: Str) -> Text { ignoring_usa().tidy(typed).key }

const street_first: List<List<Part>> = [[:street, :house_number], [:postal_code, :city]]
const city_first: List<List<Part>> = [[:city], [:street, :house_number], [:postal_code]]

fn with_no_words(line_order: [List<Part>], key_ignores_addressee: Bool = true) -> Country {
  Country(Tables { key_ignores_addressee }, line_order)
}

test "the addressee is printed and reported, but isn't in the key" {
  expect outcome(ignoring_usa(), "Ann Lee, 12 Main St, Salem, MA 01970")
    == "ANN LEE / 12 MAIN ST / SALEM MA 01970; ANN LEE wasn't recognized"

  typed = each(
    "Ann Lee, 12 Main St, Salem, MA 01970",
    "12 Main St, Salem, MA 01970",
    "Bob Lee 12 Main Street Salem MA 01970",
    "Lois Lane, 12 Main St, Salem, MA 01970",
  )

  expect key_of(typed) == "12 MAIN ST SALEM MA 01970"
}

test "the addressee may fill several lines, or come before a unit" {
  address = ignoring_usa().tidy("Acme Corp\nAttn: Ann Lee\n12 Main St Suite 200\nSalem, MA 01970")
  expect address.lines() == ["ACME CORP", "ATTN ANN LEE", "12 MAIN ST STE 200", "SALEM MA 01970"]
  expect address.key == "12 MAIN ST SALEM MA 01970 STE 200"
  expect key_of("Ann Lee, Ste 200, 12 Main St, Salem, MA 01970") == address.key
}

test "the addressee may come before a box" {
  address = ignoring_usa().tidy("c/o Ann Lee, PO Box 7, Salem, MA 01970")
  expect address.lines() == ["C/O ANN LEE", "PO BOX 7", "SALEM MA 01970"]
  expect address.key == key_of("PO Box 7, Salem, MA 01970")
}

test "a name with a digit stays whole in the key, but initials don't" {
  (name, kept) = each(
    ("3M Company", "3M COMPANY "),
    ("Studio 54", "STUDIO 54 "),
    ("7-Eleven", "7ELEVEN "),
    ("J. R.", ""),
  )

  expect key_of("{name}, 12 Main St, Salem, MA 01970") == "{kept}12 MAIN ST SALEM MA 01970"
}

test "a bare number above the street still tells one door from the next" {
  numbers: List<Text> = ["4", "04", "5", "4B", "4 C", "4 1/2", "12bis", "12ter", "B", "C"]
  form = each("_, 14 Main St", "_ - 14 Main St", "Ann Lee, _, 14 Main St", "_, Ann Lee, 14 Main St")
  for number in numbers {
    expect key_of("{form.replace("_", number)}, Salem, MA 01970")
      == "{number.upper_ascii()} 14 MAIN ST SALEM MA 01970"
  }
}

fn usa_with_flats(key_ignores_addressee: Bool = true) -> Country {
  in_us_order(Tables { ..box_and_flat_tables(), key_ignores_addressee })
}

fn key_in_salem(start: Str, key_ignores_addressee: Bool = true) -> Text {
  usa_with_flats(key_ignores_addressee).tidy("{start}, Salem, MA 01970").key
}

test "words that may tell one door from another stay in the key" {
  start = each(
    "RR 2 Box 7",
    "No. 12, Main St",
    "1500 Broadway (between 43rd and 44th St)",
    "Ann Lee 4B, 12 Main St",
    "Ground Floor Flat, 5 High St",
    "Rose Cottage, Main St",
    "Ann Lee, One Broadway",
  )

  expect key_in_salem(start) == key_in_salem(start, false)
}

test "the addressee's other lines are still left out" {
  expect key_in_salem(each("RR 2 Box 7", "Ann Lee, RR 2 Box 7")) == "RR 2 SALEM MA 01970 BOX 7"
  expect key_in_salem("Ann Lee, 3 Rose House, c/o Bob Ray, 12 Main St")
    == "3 ROSE HOUSE 12 MAIN ST SALEM MA 01970"
  expect key_in_salem("Ann Lee, 12 Main St") == "12 MAIN ST SALEM MA 01970"
}

test "a house's name or a city that's typed first is taken for the addressee" {
  expect key_in_salem("{each("Rose", "Ivy")} Cottage, 12 Main St") == "12 MAIN ST SALEM MA 01970"
  expect usa_with_flats().tidy("Salem, 12 Main St").key == "12 MAIN ST"
}

test "a name above a box is the city if there's no other, and so stays in the key" {
  address = usa_with_flats().tidy("Ann Lee, PO Box 7")
  expect address.lines() == ["PO BOX 7", "ANN LEE"] and address.key == "ANN LEE PO BOX 7"
}

test "the addressee only ends at its first number if the house number is an ordinal" {
  expect key_in_salem("Ann Lee, 1500 Broadway (between 43rd and 44th St)")
    == "1500 BROADWAY BETWEEN 43RD AND 44TH ST SALEM MA 01970"
  expect key_in_salem("Ann Lee, 1500 Broadway (near 5 Elm St)")
    == "1500 BROADWAY 5 ELM ST SALEM MA 01970"
}

test "a text with no recognized part keeps its key" {
  typed = each("", "12", "4B, 7", "7-Eleven")
  expect key_of(typed) == in_us_order(Tables {}).tidy(typed).key
}

test "unrecognized words that are typed later still count" {
  expect key_of("Ann Lee, 12 Main St, Leave at door, Salem, MA 01970")
    == "12 MAIN ST LEAVE AT DOOR SALEM MA 01970"
  expect key_of("12 Main St, Salem, MA 01970, Ann Lee") == "12 MAIN ST SALEM MA 01970 ANN LEE"
  expect key_of("Ste 200, Ann Lee, 12 Main St, Salem, MA 01970")
    == "12 MAIN ST ANN LEE SALEM MA 01970 STE 200"
}

test "the key ignores the addressee of an address that a place completes" {
  country = in_us_order(Tables { ..ignoring_tables(), places: [place("Salem", "MA", "01970")] })
  address = country.tidy("Ann Lee, 12 Main St, 01970")
  expect address.lines() == ["ANN LEE", "12 MAIN ST", "SALEM MA 01970"]
  expect address.key == "12 MAIN ST SALEM MA 01970"
  expect address.doubts == [:unrecognized("ANN LEE"), :added_city("SALEM")]
}

test "the key ignores the addressee where the street comes first" {
  country = with_no_words(street_first)
  address = country.tidy("Anna Müller, Hauptstr. 5, 10115 Berlin")
  expect address.lines() == ["ANNA MÜLLER", "HAUPTSTR 5", "10115 BERLIN"]
  expect address.key == country.tidy("Hauptstr. 5, 10115 Berlin").key
}

test "the addressee counts unless the setting is turned on" {
  not_given = Tables {
    street_types: ignoring_tables().street_types,
    regions: ignoring_tables().regions,
  }

  country =
    in_us_order(each(not_given, Tables { ..ignoring_tables(), key_ignores_addressee: false }))
  expect country.tidy("Ann Lee, 12 Main St, Salem, MA 01970").key
    == "ANN LEE 12 MAIN ST SALEM MA 01970"
}

test "an address that's left as typed stays so, and its key ignores the addressee" {
  typed = "Ann Lee, Hauptstr. 5, 0042 Berlin 01238"
  address = with_no_words(street_first).tidy(typed)
  counted = with_no_words(street_first, false).tidy(typed)
  expect counted.doubts.has(:left_as_typed)
  expect address == Address { ..counted, key: counted.key.trim_prefix("ANN LEE ") }
}

test "the key keeps an addressee that the mailing lines would make the city" {
  (country, typed) = (with_no_words(city_first), "Anna Kiss, Fő utca 5, Budapest 1011")
  address = country.tidy(typed)
  expect address == with_no_words(city_first, false).tidy(typed)
  expect address.lines() == ["ANNA KISS", "BUDAPEST", "FŐ UTCA 5", "1011"]
  expect address.doubts == [:unrecognized("ANNA KISS")]
  expect country.tidy(address.text).key == address.key
}
