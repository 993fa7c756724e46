// Addresses whose city or postal code could pass for a street address.

import postal { Country, Tables }

import ./helpers/answers { mailed, outcome }
import ./helpers/builders { in_us_order, place }
import ./helpers/countries { box_and_flat_tables, box_and_flat_usa, swiss_tables, switzerland }

test "a box's unit leaves the city alone" {
  places = [place("Salem", "MA", "01970")].first_items(each(0, 1))
  country = in_us_order(Tables { ..box_and_flat_tables(), places })
  typed = each("PO Box 7 #12, Salem, MA 01970", "PO Box 7 #12 Salem MA 01970")
  expect outcome(country, typed) == "# 12 / PO BOX 7 / SALEM MA 01970"
  expect country.tidy(typed).key == country.tidy("PO Box 7 Apt 12, Salem, MA 01970").key
}

test "a number with no unit word is unrecognized just before the city" {
  expect outcome(box_and_flat_usa(), "12 Broadway, 4B, Fall River, MA 02720")
    == "12 BROADWAY / 4B / FALL RIVER MA 02720; 4B wasn't recognized"
}

fn mailed_with_number_sign(typed: Str) -> Text { mailed(box_and_flat_usa(), typed) }

test mailed_with_number_sign {
  "One Main St, #12, Salem, MA 01970"     => "ONE MAIN ST / # 12 / SALEM MA 01970"
  "One Broadway, #12, Salem, MA 01970"    => "ONE BROADWAY / # 12 / SALEM MA 01970"
  "PO Box 7 #12, Fall River"              => "# 12 / PO BOX 7 / FALL RIVER"
  "PO Box 7 #12, Salem, MA 1970"          => "# 12 / PO BOX 7 / SALEM MA 1970"
  "PO Box 7 #12, Salem, MA 01970, thanks" => "# 12 / PO BOX 7 / SALEM MA 01970 / THANKS"
  "PO Box 7 #4, New York 10001"           => "# 4 / PO BOX 7 / NEW YORK 10001"
  "RR #2 Box 7, Salem, MA 01970"          => "RR # 2 / BOX 7 / SALEM MA 01970"
}

test "a box's unit leaves alone a city that's read as the region" {
  address = box_and_flat_usa().tidy("Ann, PO Box 7, 4B, New York 10001")
  expect not address.words.any(word => word.label is :house_number | :street_name)
}

test "a comma may still part a house number from its street" {
  (typed, line) = each(
    ("#12, Main St, Salem, MA 01970", "# 12 MAIN ST"),
    ("12, Broadway, Salem, MA 01970", "12 BROADWAY"),
    ("12, Broadway, MA 01970", "12 BROADWAY"),
    ("Ann Lee, 12, Broadway, 01970", "12 BROADWAY"),
    ("Ann River, 12, Main St Salem MA 01970", "12 MAIN ST"),
    ("3 Rose House, 12, Main St, 01970", "12 MAIN ST"),
    ("3 Rose House, 12, Main Street, New York, NY 10001", "12 MAIN ST"),
    ("PO Box 7, 12, Broadway, Salem, MA 01970", "12 BROADWAY"),
    ("PO Box 7, #12 Main St Salem MA 01970", "# 12 MAIN ST"),
    ("PO Box 7, 12 Washington, 01970", "12 WASHINGTON"),
    ("#12, Broadway, PO Box 7", "# 12 BROADWAY"),
  )

  expect box_and_flat_usa().tidy(typed).lines().has(line)
}

test "a city that follows a number may be taken for the street, and is then reported as missing" {
  (typed, lines) = each(
    ("Rose Cottage, 4B, Salem, MA", "ROSE COTTAGE / 4B SALEM / MA"),
    ("PO Box 7, 29 Palms, MA 01970", "29 PALMS / PO BOX 7 / MA 01970"),
  )

  country = box_and_flat_usa()
  expect mailed(country, typed) == lines and country.tidy(typed).doubts.has(:missing(:city))
}

test "a box's city may swallow a street that has no type, with no doubt" {
  expect outcome(box_and_flat_usa(), "PO Box 7, #12, Broadway Salem, MA 01970")
    == "# 12 / PO BOX 7 / BROADWAY SALEM MA 01970"
}

fn brazil() -> Country {
  tables = Tables {
    street_types: [["R", "Rua"]],
    box_words: [["CAIXA POSTAL"]],
    regions: [["SP", "São Paulo"]],
    postal_codes: ["99999-999"],
    type_position: :before_name,
  }

  Country(tables, [[:street, :house_number], [:box], [:city, :region], [:postal_code]])
}

test "a box's postal code isn't a house number" {
  typed = each(
    "Caixa Postal 12, Campinas, SP, 13012-970",
    "Caixa Postal 12, Campinas, São Paulo, 13012-970",
    "Caixa Postal 12 Campinas SP 13012-970",
  )

  expect outcome(brazil(), typed) == "CAIXA POSTAL 12 / CAMPINAS SP / 13012-970"

  hungary = Country(Tables { box_words: [["PF"]] }, [
    [:city],
    [:street, :house_number],
    [:box],
    [:postal_code],
  ])
  expect outcome(hungary, "Budapest, Pf. 12, 1011") == "BUDAPEST / PF 12 / 1011"
}

test "nor is the postal code of a street with no number" {
  expect outcome(brazil(), "Rua Augusta, Campinas, {each("SP", "São Paulo")}, 13012-970")
    == "R AUGUSTA / CAMPINAS SP / 13012-970; no house number was found"
}

fn in_switzerland(typed: Str) -> Text { outcome(switzerland(), typed) }

test in_switzerland {
  "Postfach 123, 3000 Bern 8"     => "POSTFACH 123 / 3000 BERN 8"
  "3000 Bern 8, Postfach 123"     => "POSTFACH 123 / 3000 BERN 8"
  "3000 Bern 8, Bahnhofstrasse 5" => "BAHNHOFSTRASSE 5 / 3000 BERN 8"
}

test "a box may still have a street" {
  expect in_switzerland("Postfach 1, Markt 5, 3000 Bern 8") == "MARKT 5 / POSTFACH 1 / 3000 BERN 8"
  expect in_switzerland("Postfach 1, Markt 1234{each("", ", Bern")}").starts_with("MARKT 1234 /")

  end = each(" Campinas SP 13012-970", " Campinas, SP, 13012-970", ", São Paulo", ", 13012-970")
  expect mailed(brazil(), "Caixa Postal 12, Rua Augusta 5{end}").starts_with("R AUGUSTA 5 /")
}

test "a numbered city that could be the street address is reported" {
  doubt = "5 was read as part of the city's name, but could be the house number"
  expect outcome(brazil(), "Caixa Postal 12, Rua Augusta 5, SP, 13012-970").ends_with(doubt)

  code_last = Country(swiss_tables(), [[:street, :house_number], [:city, :postal_code]])
  expect outcome(code_last, "Bern 8 3000, Bahnhofstrasse 5").ends_with(doubt)
}

test "a box's city that may have swallowed a street is reported" {
  doubt = "but could be the house number"
  country = box_and_flat_usa()
  expect outcome(country, "PO Box 7, #12, Main Street Salem, MA 01970").ends_with(doubt)
  expect country.tidy("PO Box 7 #12, Fall River, MA 02720").doubts == []

  city_first = Country(swiss_tables(), [[:postal_code, :city], [:street, :house_number], [:box]])
  expect outcome(city_first, "3000 Bern Markt 5, Postfach 7").ends_with(doubt)
  expect city_first.tidy("3000 Bern 8, Postfach 7").doubts == []
}
