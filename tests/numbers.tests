// Which numbers of houses and units share a key.

import postal { Country }

import ./helpers/countries {
  box_and_flat_usa, britain, france, hungary, in_salem, real_size_usa, spain, unambiguous_tables,
}

// Counts the keys that an address gets with each of the numbers in place of its _.
fn key_count(start: Str, numbers: [Text]) -> Int {
  Set.of(numbers.map(number => in_salem(start.replace("_", number)).key)).size
}

test "a number keeps its accents in the key, unless it's an ordinal" {
  expect key_count("_ Main St", ["12Å", "12Ä", "12A"]) == 3
  expect key_count("12 Main St Apt _", ["Å4", "A4"]) == 2
  expect key_count("12 _ St", ["2ème", "2eme"]) == 1
}

// The proof stops at Unicode's tables, which take the accents off.
test "an ordinal loses nothing but its accents" {
  expect in_salem("12 2ème St, 1ère Floor").key == "12 2EME ST SALEM MA 01970 1ERE FL"
}

test "digits and two letters pass for an ordinal, and lose their accents with no doubt" {
  address = box_and_flat_usa().tidy("12ÅB Main St, Salem, MA 01970")
  expect address.lines()[0] == "12ÅB MAIN ST" and address.doubts == []
  expect address.key == "12AB MAIN ST SALEM MA 01970"
}

test "a house or a unit has one key however its fraction is written" {
  halves: List<Text> = ["12 1/2", "12-1/2", "12½", "12 ½"]
  expect key_count("_ Main St", halves) == 1
  for number in halves {
    expect in_salem("{number} Main St").lines()[0] == "{number} MAIN ST"
  }

  expect key_count("_ Main St", ["12", "121/2", "12¼", "12½"]) == 4
  expect key_count("12 Main St Apt _", ["4½", "4 1/2", "4-1/2"]) == 1
  expect key_count("12 Main St Apt _", ["4½", "4", "41/2"]) == 3
}

test "a unit's letter keeps its accent even with no digit" {
  expect key_count("12 Main St Apt _", ["Å", "Ä", "A"]) == 3
}

// Each item is the ways to write one number.
fn numbers() -> List<List<Text>> {
  var all = List<List<Text>>()
  for whole in ["1", "12", "012", "121"] {
    for (sign, written) in [("¼", "1/4"), ("½", "1/2"), ("¾", "3/4")] {
      endings: List<Text> = [sign, " {sign}", "-{sign}", " {written}", "-{written}", "–{written}"]
      all.push(endings.map(ending => whole + ending))
    }
  }

  others = "1 12 012 121 12A 12Å 12Ä Å12 A12 1/2 11/2 121/2 123/4 12-1/23 12½3 12-1/3 12⅓ 1-2½"
  for number in others.words() { all.push([number]) }
  all
}

test "two numbers share a key just when they're the same number, wherever they stand" {
  street_first =
    Country(unambiguous_tables(), [[:street, :house_number, :unit], [:postal_code, :city]])
  (country, templates, end) = each(
    (
      real_size_usa(),
      "_ Main St;_, Main St;#_ Main St;_ B, Main St;Apt 4 _ Main St",
      ", Troy NY 12180",
    ),
    (
      real_size_usa(),
      "_ Upper N St;_ East 5th Rear #4;_ W 2nd Floor B;_ North St",
      " Troy NY 12180",
    ),
    (
      real_size_usa(),
      "7 Elm St Apt _;7 Elm St #_;7 Elm St Apt _ B Rear;Apt_ 7 Elm St",
      ", Troy NY",
    ),
    (britain(), "_ High St;Apt _, 7 High St;7 High St Apt _ B Upper", ", Oxford OX1 4AB"),
    (france(), "_ rue Cler;_, rue Cler;_ bis rue Cler", " 75007 Paris"),
    (spain(), "Calle Mayor _;Calle Mayor, _;Calle Mayor _ B;C/ 2 de Mayo #_", ", 28013 Madrid"),
    (hungary(), "Budapest, Váci u. _;Budapest, Váci u., _", ", 1052"),
    (street_first, "Elm St _ Basement;Elm St _ Apt 4;Elm St 7 Apt _", ", 10115 Berlin"),
  )

  for template in templates.split(';') {
    // "12 B, Main St" is left as typed, since its line would be read as the street B Main.
    is_left_as_typed = country.tidy(template.replace("_", "12") + end).doubts.has(:left_as_typed)

    var keys = Set<Text>()
    for ways in numbers() {
      key = country.tidy(template.replace("_", ways[0]) + end).key
      expect not keys.has(key)
      keys.add(key)

      for number in ways {
        address = country.tidy(template.replace("_", number) + end)
        printed = if is_left_as_typed { number } else { number.replace("–", "-") }
        expect address.key == key and address.text.contains(printed)
        expect address.doubts.has(:left_as_typed) == is_left_as_typed
      }
    }
  }
}

test "units whose letters differ have different keys" {
  letters: List<Text> = ["A", "Å", "Ä", "O", "Ö", "Ø", "И", "Й", "AB", "ÅB", "4 A", "4 Å"]
  template = each("12 Main St Apt _", "12 Main St #_", "Suite _, 12 Main St", "12 Main St Rear #_")
  expect key_count(template, letters) == letters.size
}

test "a floor's fraction doesn't make it a postal code" {
  expect key_count("12 Main St Fl _", ["12½", "12 1/2", "12-1/2"]) == 1
}

test "a comma may part a number and its fraction from a street that has a unit" {
  expect in_salem("{each("12 ½", "12 1/2", "12½")}, Main St Bsmt").doubts == []
}
