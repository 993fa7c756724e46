import postal { Country, Tables }

import ./helpers/answers { labeled, mailed }
import ./helpers/builders { in_german_order }
import ./helpers/countries { britain, real_size_usa, spain, usa }

test "a unit goes where the layout puts it, wherever it was typed" {
  typed = each("12 Elm St Apartment 004", "apt. #004, 12 Elm St", "Apt 004 12 Elm St")
  expect mailed(usa(), typed) == "12 ELM ST APT 004"
  expect mailed(britain(), typed) == "APT 004 / 12 ELM ST"
}

fn unit_of(typed: Str) -> Text {
  "{labeled(usa(), typed, :unit_word)}|{labeled(usa(), typed, :unit_number)}"
}

test unit_of {
  "12 Elm St #4"                  => "#|4"
  "12 Elm St #B"                  => "#|B"
  "12 Elm St Suite N"             => "STE|N"
  "12 Elm St Apt 4 b, Lee"        => "APT|4 B"
  "12 Elm St Apt PH, Lee"         => "APT|PH"
  "12 Elm St Floor 2 Suite 10001" => "FL STE|2 10001"
  "2nd Floor 12 Elm St"           => "FL|2ND"
  "12 W 2nd Apt 4"                => "APT|4"
  "12 Elm St Upper, Lee"          => "UPPR|"
  "12 Upper N St"                 => "|"
  "12 Elm St, Ste Marie"          => "|"
}

test "several units keep the order that they were typed in" {
  typed = each(
    "12 Elm St Floor 3 Apt 4, Lee",
    "Floor 3, 12 Elm St, Apt 4, Lee",
    "Fl 3, Apt 4, 12 Elm St, Lee",
  )
  expect mailed(usa(), typed) == "12 ELM ST FL 3 APT 4 / LEE"
  expect usa().tidy(typed).key == "12 ELM ST LEE FL 3 # 4"
}

test "a number sign on the only number marks the house" {
  expect usa().tidy("#12 Elm St").key == "12 ELM ST"
  expect spain().tidy("Calle Mayor #12").key == "CALLE MAYOR 12"
  expect mailed(spain(), "Calle Mayor, #12") == "CALLE MAYOR # 12"
  expect mailed(spain(), "# 0042") == "# 0042"
}

test "a unit's number isn't the house number or the postal code" {
  expect mailed(usa(), "Suite 10001, 12345 Broadway, Lee") == "12345 BROADWAY STE 10001 / LEE"
}

test "a box needs no street" {
  expect mailed(usa(), "p.o. box #00123, Oak Park") == "PO BOX 00123 / OAK PARK"
  expect labeled(usa(), "Box 7 Oak Park", :city) == "OAK PARK"
}

test "alike unit words share a key, and others don't" {
  key = usa().tidy("12 Elm St # 4B").key
  expect usa().tidy("12 Elm St {each("Apt 4-B", "Suite 4 b")}").key == key
  expect usa().tidy("12 Elm St {each("Floor 4B", "Apt 04B", "")}").key != key
}

test "an alike unit word has to be a unit word" {
  tables = Tables { alike_unit_words: ["Flat"] }
  expect Country(tables, [[:house_number, :street], [:city]]) fails :not_a_unit_word("Flat")
}

test "No isn't dropped unless a unit's number follows it" {
  expect mailed(usa(), "12 Elm St 2nd Floor No Andover") == "12 ELM ST 2ND FL / NO ANDOVER"
  expect mailed(usa(), "12 Elm St Apt NO, Lee") == "12 ELM ST APT NO / LEE"
}

fn germany_with_boxes() -> Country {
  in_german_order(Tables { box_words: [["Postfach"]], postal_codes: ["99999"] })
}

test "a box's number may be typed in groups" {
  expect mailed(germany_with_boxes(), "Postfach 12 34 56, 10115 Berlin")
    == "POSTFACH 12 34 56 / 10115 BERLIN"
}

test "a box or a unit keeps the whole of its number" (groups: List<u8>) {
  number = (["07"] + groups.first_items(4).map(group => "{group}")).join(" ")
  comma = each(" ", ", ")

  expect labeled(germany_with_boxes(), "Postfach {number}{comma}10115 Berlin", :box_number)
    == number
  expect labeled(usa(), "PO Box {number}, Lee{comma}NY 01238", :box_number) == number
  for suffix in ["B", "1/2", "½"] {
    expect labeled(usa(), "12 Elm St{comma}Apt 07 {suffix}, Lee", :unit_number) == "07 {suffix}"
  }
}

test "a unit word that names a street isn't a unit" {
  street = each("12 Front", "12 N Front", "12 1/2 N Front", "12 Lake Side")
  expect not real_size_usa().tidy("{street}, Troy NY").words.any(word => word.label == :unit_word)
}

test "a city that ends in a unit word keeps it, and keeps its region" {
  (city, code) = (each("Cedar Key", "Big Pine Key"), each("", " 32625"))
  address = real_size_usa().tidy("12B, Main Street Basement, {city}{each(" ", ", ")}FL{code}")
  expect address.text == "12B MAIN ST BSMT\n{city.upper_ascii()} FL{code}"
}

test "a code straight after a city's unit word is reported" {
  expect real_size_usa().tidy("12 Main St, Cedar Key, 32625").doubts.has(:left_as_typed)
  expect real_size_usa().tidy("12 Main St, Cedar Key 32625").doubts.has(:missing(:postal_code))
}

test "a unit may have the letters of a region" {
  typed = "12 Main St{each(" ", ", ")}Apt NE{each("", ", Omaha NE", ", Omaha NE 68102")}"
  expect real_size_usa().tidy(typed).lines()[0] == "12 MAIN ST APT NE"
}

test "Apt NE is a unit even if the postal code comes next" {
  expect real_size_usa().tidy("12 Main St{each(" Apt NE ", ", Apt NE, ")}68102").text
    == "12 MAIN ST APT NE\n68102"
}

test "a unit word's spellings match, even if it's read as part of a name" {
  key = real_size_usa().tidy("12 Broadway, Bsmt, Chicago IL 60606").key
  typed = each("12 Broadway Basement, Chicago IL 60606", "12 Broadway, Basement Chicago IL 60606")
  expect real_size_usa().tidy(typed).key == key
}

test "a unit of two letters that's read as part of a name is reported" {
  doubts = real_size_usa()
    .tidy(
      each("12 Main St, Apt PH Salem MA 01970", "12 Broadway Apt PH Mt Pleasant SC 29464")
    ).doubts
  expect doubts.any(doubt => doubt is :ambiguous(word, :unit_word) and word.text == "APT")
}

test "2nd Floor keeps its ordinal, whatever comes after it" {
  expect real_size_usa().tidy("12 Court St 2nd Fl N Las Vegas NV 89030").text
    == "12 COURT ST 2ND FL\nN LAS VEGAS NV 89030"
  expect real_size_usa().tidy("12 Elm St, 2nd Floor, #4, Salem MA 01970").text
    == "12 ELM ST 2ND FL # 4\nSALEM MA 01970"
}

test "a floor's number may be four characters long, even if FL is a region" {
  expect real_size_usa().tidy("12 Broadway Fl 10th Front Royal VA 22630").text
    == "12 BROADWAY FL 10TH\nFRONT ROYAL VA 22630"
}

test "a unit keeps its letters when another unit follows it" {
  unit = each("Apt 4 B", "Apt PH")
  expect real_size_usa().tidy("12 Main St, {unit}, Bldg 3, Salem MA 01970").text
    == "12 MAIN ST {unit.upper_ascii()} BLDG 3\nSALEM MA 01970"
}
