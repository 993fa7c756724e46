import ./countries { in_salem }

test "Rear doesn't take the next unit's number" {
  (typed, line, reversed) = each(
    (" Rear #4", "REAR # 4", " #4 Rear"),
    (", Rear, #4", "REAR # 4", " #4 Rear"),
    (", Rear, 2nd Floor", "REAR 2ND FL", ", 2nd Floor, Rear"),
    (" Rear 2nd Floor", "REAR 2ND FL", ", 2nd Floor, Rear"),
  )

  address = in_salem("12 Main St{typed}")
  expect address.text == "12 MAIN ST {line}\nSALEM MA 01970" and address.doubts == []
  expect address.key == in_salem("12 Main St{reversed}").key
}

fn mailed_unit(unit: Str) -> Text {
  in_salem("12 Main St {unit}").lines()[0].trim_prefix("12 MAIN ST ")
}

test mailed_unit {
  "Trailer #4" => "TRLR 4"
  "Basement B" => "BSMT B"
  "Rear 4"     => "REAR 4"
  "Rear No. 4" => "REAR 4"
}
