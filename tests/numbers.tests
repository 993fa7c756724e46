// Which numbers of houses and units share a key.

import ./countries { in_salem }

// Counts the keys that an address gets with each of the numbers in place of its _.
fn key_count(start: Str, numbers: [Text]) -> Int {
  Set.of(numbers.map(number => in_salem(start.replace("_", number)).key)).size
}

test "a number keeps its accents in the key, unless it's an ordinal" {
  expect key_count("_ Main St", ["12Å", "12Ä", "12A"]) == 3
  expect key_count("12 Main St Apt _", ["Å4", "A4"]) == 2
  expect key_count("12 _ St", ["2ème", "2eme"]) == 1
}

// The proof stops at Unicode's tables, which take the accents off.
test "an ordinal loses nothing but its accents" {
  expect in_salem("12 2ème St, 1ère Floor").key == "12 2EME ST SALEM MA 01970 1ERE FL"
}

test "a house or a unit has one key however its fraction is written" {
  halves: List<Text> = ["12 1/2", "12-1/2", "12½", "12 ½"]
  expect key_count("_ Main St", halves) == 1
  for number in halves {
    expect in_salem("{number} Main St").lines()[0] == "{number} MAIN ST"
  }

  expect key_count("_ Main St", ["12", "121/2", "12¼", "12½"]) == 4
  expect key_count("12 Main St Apt _", ["4½", "4 1/2", "4-1/2"]) == 1
  expect key_count("12 Main St Apt _", ["4½", "4", "41/2"]) == 3
}

test "a unit's letter keeps its accent even with no digit" {
  expect key_count("12 Main St Apt _", ["Å", "Ä", "A"]) == 3
}
