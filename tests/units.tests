import postal { Country, Tables }
import random

import ./helpers/answers { labeled, mailed }
import ./helpers/builders { in_german_order, items }
import ./helpers/choices { some_of }
import ./helpers/countries { britain, real_size_usa, spain, usa }
import ./helpers/real_size_tables { real_size_tables }

test "a unit goes where the layout puts it, wherever it was typed" {
  typed = each("12 Elm St Apartment 004", "apt. #004, 12 Elm St", "Apt 004 12 Elm St")
  expect mailed(usa(), typed) == "12 ELM ST APT 004"
  expect mailed(britain(), typed) == "APT 004 / 12 ELM ST"
}

fn unit_of(typed: Str) -> Text {
  "{labeled(usa(), typed, :unit_word)}|{labeled(usa(), typed, :unit_number)}"
}

test unit_of {
  "12 Elm St #4"                  => "#|4"
  "12 Elm St #B"                  => "#|B"
  "12 Elm St Suite N"             => "STE|N"
  "12 Elm St Apt 4 b, Lee"        => "APT|4 B"
  "12 Elm St Apt PH, Lee"         => "APT|PH"
  "12 Elm St Floor 2 Suite 10001" => "FL STE|2 10001"
  "2nd Floor 12 Elm St"           => "FL|2ND"
  "12 W 2nd Apt 4"                => "APT|4"
  "12 Elm St Upper, Lee"          => "UPPR|"
  "12 Upper N St"                 => "|"
  "12 Elm St, Ste Marie"          => "|"
}

test "several units keep the order that they were typed in" {
  typed = each(
    "12 Elm St Floor 3 Apt 4, Lee",
    "Floor 3, 12 Elm St, Apt 4, Lee",
    "Fl 3, Apt 4, 12 Elm St, Lee",
  )
  expect mailed(usa(), typed) == "12 ELM ST FL 3 APT 4 / LEE"
  expect usa().tidy(typed).key == "12 ELM ST LEE FL 3 # 4"
}

test "a number sign on the only number marks the house" {
  expect usa().tidy("#12 Elm St").key == "12 ELM ST"
  expect spain().tidy("Calle Mayor #12").key == "CALLE MAYOR 12"
  expect mailed(spain(), "Calle Mayor, #12") == "CALLE MAYOR # 12"
  expect mailed(spain(), "# 0042") == "# 0042"
}

test "a unit's number isn't the house number or the postal code" {
  expect mailed(usa(), "Suite 10001, 12345 Broadway, Lee") == "12345 BROADWAY STE 10001 / LEE"
}

test "a box needs no street" {
  expect mailed(usa(), "p.o. box #00123, Oak Park") == "PO BOX 00123 / OAK PARK"
  expect labeled(usa(), "Box 7 Oak Park", :city) == "OAK PARK"
}

test "alike unit words share a key, and others don't" {
  key = usa().tidy("12 Elm St # 4B").key
  expect usa().tidy("12 Elm St {each("Apt 4-B", "Suite 4 b")}").key == key
  expect usa().tidy("12 Elm St {each("Floor 4B", "Apt 04B", "")}").key != key
}

test "an alike unit word has to be a unit word" {
  tables = Tables { alike_unit_words: ["Flat"] }
  expect Country(tables, [[:house_number, :street], [:city]]) fails :not_a_unit_word("Flat")
}

test "No isn't dropped unless a unit's number follows it" {
  expect mailed(usa(), "12 Elm St 2nd Floor No Andover") == "12 ELM ST 2ND FL / NO ANDOVER"
  expect mailed(usa(), "12 Elm St Apt NO, Lee") == "12 ELM ST APT NO / LEE"
}

// Whether a phrase is a spelling in one of the rows that the caller supplied.
fn is_listed(rows: [List<Text>], phrase: Str) -> Bool {
  rows.any(row => row.any(spelling => spelling.upper_ascii() == phrase))
}

test "a unit or a box loses only a sign that stands before its number" (seed: u64) {
  var rng = random.new(seed)
  (country, tables) = (real_size_usa(), real_size_tables())
  words = items("Apt;Floor;Rear;PO Box;No;No.;#;4;2nd;B;PH;Salem;,", ';')
  for _ in 0..40 {
    jumble = some_of(words, 5, edit rng)
    address = country.tidy("12 Elm St {jumble.join(" ")}")
    for at, word in address.words {
      typed = word.typed.join(" ")
      has_number = address.words.get(at + 1)?.label is some(:unit_number | :box_number)
      spelling = if has_number { typed.trim_suffix(" #").trim_suffix(" NO") } else { typed }
      if word.label is :unit_word | :box_word and word.text != typed {
        expect is_listed(tables.unit_words + tables.box_words + [["#"]], spelling)
      }
    }
  }
}

fn germany_with_boxes() -> Country {
  in_german_order(Tables { box_words: [["Postfach"]], postal_codes: ["99999"] })
}

test "a box's number may be typed in groups" {
  expect mailed(germany_with_boxes(), "Postfach 12 34 56, 10115 Berlin")
    == "POSTFACH 12 34 56 / 10115 BERLIN"
}

test "a box or a unit keeps the whole of its number" (groups: List<u8>) {
  number = (["07"] + groups.first_items(4).map(group => "{group}")).join(" ")
  comma = each(" ", ", ")

  expect labeled(germany_with_boxes(), "Postfach {number}{comma}10115 Berlin", :box_number)
    == number
  expect labeled(usa(), "PO Box {number}, Lee{comma}NY 01238", :box_number) == number
  for suffix in ["B", "1/2", "½"] {
    expect labeled(usa(), "12 Elm St{comma}Apt 07 {suffix}, Lee", :unit_number) == "07 {suffix}"
  }
}
