import ./countries { in_salem }
import ./full_tables { full_usa }

test "Rear doesn't take the next unit's number" {
  (typed, line, reversed) = each(
    (" Rear #4", "REAR # 4", " #4 Rear"),
    (", Rear, #4", "REAR # 4", " #4 Rear"),
    (", Rear, 2nd Floor", "REAR 2ND FL", ", 2nd Floor, Rear"),
    (" Rear 2nd Floor", "REAR 2ND FL", ", 2nd Floor, Rear"),
  )

  address = in_salem("12 Main St{typed}")
  expect address.text == "12 MAIN ST {line}\nSALEM MA 01970" and address.doubts == []
  expect address.key == in_salem("12 Main St{reversed}").key
}

fn mailed_unit(unit: Str) -> Text {
  in_salem("12 Main St {unit}").lines()[0].trim_prefix("12 MAIN ST ")
}

test mailed_unit {
  "Trailer #4" => "TRLR 4"
  "Basement B" => "BSMT B"
  "Rear 4"     => "REAR 4"
  "Rear No. 4" => "REAR 4"
}

test "a word that needs no number is a whole unit before the next, wherever they stand" {
  country = full_usa()
  (word, standard) = each(("Rear", "REAR"), ("Basement", "BSMT"), ("Uppr.", "UPPR"), ("PH", "PH"))
  place = each(
    "12 Main St _, Salem MA 01970",
    "12 Main St _ Salem MA 01970",
    "12 Main St, _, Salem MA 01970",
    "12 Main St Bldg 3 B _, Salem MA 01970",
    "12 Broadway _, Salem MA 01970",
    "12 Broadway, _, Salem MA 01970",
    "12 East 5th _, Salem MA 01970",
    "_, 12 Main St, Salem MA 01970",
    "_ 12 Main St Salem MA 01970",
    "12 Main St Salem MA, _",
  )

  for next in ["#4", "# 04B", "#B", "2nd Floor", "10th Fl"] {
    address = country.tidy(place.replace("_", "{word} {next}"))
    expect address == country.tidy(place.replace("_", "{word}, {next}"))
    expect address.words.any(each => each.label == :unit_word and each.text == standard)

    // All the rest is read as it would be without that word.
    without = country.tidy(place.replace("_", next))
    expect address.words.filter(each => each.text != standard) == without.words
    expect address.text.replace("{standard} ", "") == without.text
    expect address.doubts == without.doubts
  }
}
