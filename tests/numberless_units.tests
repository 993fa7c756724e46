import postal { Tables }

import ./helpers/answers { labeled, mailed }
import ./helpers/builders { in_us_order }
import ./helpers/countries { in_salem, real_size_usa, unambiguous_tables }

test "Rear doesn't take the next unit's number" {
  (typed, line, reversed) = each(
    (" Rear #4", "REAR # 4", " #4 Rear"),
    (", Rear, #4", "REAR # 4", " #4 Rear"),
    (", Rear, 2nd Floor", "REAR 2ND FL", ", 2nd Floor, Rear"),
    (" Rear 2nd Floor", "REAR 2ND FL", ", 2nd Floor, Rear"),
  )

  address = in_salem("12 Main St{typed}")
  expect address.text == "12 MAIN ST {line}\nSALEM MA 01970" and address.doubts == []
  expect address.key == in_salem("12 Main St{reversed}").key
}

fn mailed_unit(unit: Str) -> Text {
  in_salem("12 Main St {unit}").lines()[0].trim_prefix("12 MAIN ST ")
}

test mailed_unit {
  "Trailer #4" => "TRLR 4"
  "Basement B" => "BSMT B"
  "Rear 4"     => "REAR 4"
  "Rear No. 4" => "REAR 4"
}

test "a word that needs no number is a whole unit before the next, wherever they stand" {
  country = real_size_usa()
  (word, standard) = each(("Rear", "REAR"), ("Basement", "BSMT"), ("Uppr.", "UPPR"), ("PH", "PH"))
  template = each(
    "12 Main St _, Salem MA 01970",
    "12 Main St _ Salem MA 01970",
    "12 Main St, _, Salem MA 01970",
    "12 Main St Bldg 3 B _, Salem MA 01970",
    "12 Broadway _, Salem MA 01970",
    "12 Broadway, _, Salem MA 01970",
    "12 East 5th _, Salem MA 01970",
    "_, 12 Main St, Salem MA 01970",
    "_ 12 Main St Salem MA 01970",
    "12 Main St Salem MA, _",
  )

  for next in ["#4", "# 04B", "#B", "2nd Floor", "10th Fl"] {
    address = country.tidy(template.replace("_", "{word} {next}"))
    expect address == country.tidy(template.replace("_", "{word}, {next}"))
    expect address.words.any(each => each.label == :unit_word and each.text == standard)

    // All the rest is read as it would be without that word.
    without = country.tidy(template.replace("_", next))
    expect address.words.filter(each => each.text != standard) == without.words
    expect address.text.replace("{standard} ", "") == without.text
    expect address.doubts == without.doubts
  }
}

test "a word that needs no number has to be a unit word" {
  expect in_us_order(Tables {
    ..unambiguous_tables(),
    numberless_unit_words: ["Attic"],
  }) fails :not_a_unit_word("Attic")
}

test "with no list, any unit word takes the number after a #" {
  country = in_us_order(Tables { ..unambiguous_tables(), numberless_unit_words: [] })
  expect mailed(country, "12 Main St Rear #4") == "12 MAIN ST REAR 4"
}

test "Rear keeps an ordinal if the next unit has a number of its own" {
  expect in_salem("12 Main St Rear 2nd Apt 4").key == "12 MAIN ST SALEM MA 01970 REAR 2ND APT 4"
}

test "a word that needs no number isn't a unit if the street needs it for a name" {
  (next, standard) = each(("#4", "# 4"), ("2nd Floor", "2ND FL"))
  expect mailed(real_size_usa(), "12 {each("N", "North")} Front{each(" ", ", ")}{next}, Troy NY")
    == "12 N FRONT {standard} / TROY NY"
}

test "the only number is the house's if Rear comes first, and a unit's if Rear follows the street" {
  comma = each(" ", ", ")
  expect in_salem("Rear{comma}#12 Main St").text == "# 12 MAIN ST REAR\nSALEM MA 01970"
  expect in_salem("Main St, Rear{comma}#4").text == "MAIN ST REAR # 4\nSALEM MA 01970"
}

test "a box may have such units too" {
  expect labeled(real_size_usa(), "PO Box 7 Rear #4, Salem MA 01970", :unit_number) == "4"
}

test "a unit with no number may follow a direction or a road's number" {
  street = each("Lake Shore Dr W", "County Rd 66", "Hwy 66 W")
  address = real_size_usa().tidy("12 {street}{each(", Bsmt", " Basement")}, Chicago IL 60606")

  expect address.text == "12 {street.upper_ascii()} BSMT\nCHICAGO IL 60606"
  expect address.doubts == real_size_usa().tidy("12 {street}, Chicago IL 60606").doubts
}

test "a unit with no number may follow a street that a comma parts from its number" {
  expect real_size_usa().tidy("12B, Main Street Basement, Chicago, IL 60606").text
    == "12B MAIN ST BSMT\nCHICAGO IL 60606"
}

test "a unit with no number may follow another unit" {
  expect real_size_usa().tidy("12 Main St, Apt 4{each(" ", ", ")}Rear, Chicago IL 60606").text
    == "12 MAIN ST APT 4 REAR\nCHICAGO IL 60606"
}

test "a unit with no number may come before another unit, or after a numbered street" {
  expect real_size_usa().tidy("12 Lake Rd, Rear, Apt 4, Chicago IL 60606").text
    == "12 LAKE RD REAR APT 4\nCHICAGO IL 60606"
  expect real_size_usa().tidy("12 E 5th, Upper, Chicago IL 60606").text
    == "12 E 5TH UPPR\nCHICAGO IL 60606"
}
