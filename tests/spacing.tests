import ./helpers/answers { mailed }
import ./helpers/countries { box_and_flat_usa, britain, in_salem, real_size_usa, usa }

test "a unit word is split from its number" {
  expect mailed(usa(), "1 Elm St {each("Apt04b", "Apartment-04B", "Apt No. 04B")}")
    == "1 ELM ST APT 04B"
  expect mailed(usa(), "Box007") == "PO BOX 007"
}

test "a number that starts like a unit word is left whole" {
  expect mailed(usa(), "1 Elm St Suite RM2") == "1 ELM ST STE RM2"
  expect mailed(britain(), "1 High St Romford RM1 2AB") == "1 HIGH ST / ROMFORD / RM1 2AB"
}

test "a comma doesn't part a street from its direction" {
  expect mailed(usa(), "1 Elm St., N.W., Washington, DC") == "1 ELM ST NW / WASHINGTON DC"
  expect mailed(usa(), "1 Elm St, Oak Park, NE") == "1 ELM ST / OAK PARK NE"
}

test "a spelled-out direction between commas is unrecognized, but has its standard key" {
  address = box_and_flat_usa().tidy("12 Elm St, Northwest, Washington, DC 20001")
  expect address.lines() == ["12 ELM ST", "NORTHWEST", "WASHINGTON DC 20001"]
  expect address.doubts == [:unrecognized("NORTHWEST")]
  expect address.key == "12 ELM ST NW WASHINGTON DC 20001"
}

test "initials may have spaces between them" {
  expect mailed(usa(), "P. O. Box 7, Washington, D. C. 20001") == "PO BOX 7 / WASHINGTON DC 20001"
}

test "a hyphen may join a unit word to its letter, and a box's number may touch its word" {
  expect mailed(real_size_usa(), "1 Elm St Apt-B, Lee") == "1 ELM ST APT B / LEE"
  expect mailed(real_size_usa(), "PO Box7, Lee") == "PO BOX 7 / LEE"
}

test "however its initials and its number are spaced, an address reads the same" {
  country = real_size_usa()
  gap = each("", ".", ". ", " ")
  (word, number) = each(
    ("P{gap}O Box", "7"),
    ("Post Office Box", "7B"),
    ("1 Elm St Apt", "4"),
    ("1 Elm St Suite", "B"),
  )

  // With no hyphen, a letter would be part of the word.
  joint = each(" ", "-", " #", if number == "B" { "#" } else { "" })
  for region in ["D{gap}C", "N{gap}Y", "W{gap}V"] {
    address = country.tidy("{word}{joint}{number}, Washington, {region} 20001, U{gap}S{gap}A")
    start = if word.ends_with("Box") { "PO Box" } else { word }
    plain = country.tidy("{start} {number}, Washington {region.replace(" ", "")} 20001, USA")
    expect address.text == plain.text and address.key == plain.key and address.doubts == []
  }
}

test "N E isn't taken for Nebraska" {
  expect real_size_usa().tidy("1 Elm St N E 68102").doubts.has(:missing(:region))
}

test "a hyphen may join a street's type to the road's number" {
  address = in_salem("12 {each("Hwy", "Highway")}-66")
  expect address.text == "12 HWY 66\nSALEM MA 01970" and address.doubts == []
  expect address.key == in_salem("12 Highway 66").key
}

test "any numbered road reads the same with a hyphen as with a space" {
  country = real_size_usa()
  road = each("Hwy", "Rte.", "N Route", "County Road", "Old State Rd", "US-Hwy", "Scott Key Hwy")
  template = each(
    "12 _, Troy NY 12180",
    "12 _ W Apt 4 Troy NY",
    "12 _ Lake Forest IL",
    "12, _, Troy",
    "12, _ Lake Forest IL",
    "_",
  )
  for number in ["66", "066", "9A", "A1A", "12-14", "12345"] {
    typed = template.replace("_", "{road}-{number}")
    var spaced = country.tidy(template.replace("_", "{road} {number}"))
    if spaced.doubts.has(:left_as_typed) { spaced.text = typed }
    expect country.tidy(typed) == spaced
  }
}

test "a number that only starts like a road keeps its hyphen" {
  (typed, number) = each(
    ("1 Elm St Suite PL-2, Troy", "PL-2"),
    ("1 Elm St #RD-4, Troy", "RD-4"),
    ("1 Elm St Trailer -1, Troy", "-1"),
    ("PO Box ST-7, Troy", "ST-7"),
    ("PL-4 Elm St, Troy", "PL-4"),
    ("1 Elm St, Hartford CT-06101", "CT-06101"),
    ("1 US-66, Troy", "US-66"),
  )

  expect real_size_usa().tidy(typed).words.any(word => word.text == number)
}

test "a numbered road may be named by a unit word" {
  expect mailed(real_size_usa(), "12 N Side Road-10, Troy") == "12 N SIDE RD 10 / TROY"
}
