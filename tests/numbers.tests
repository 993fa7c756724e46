// Which numbers of houses and units share a key.

import ./countries { in_salem }

// Counts the keys that an address gets with each of the numbers in place of its _.
fn key_count(start: Str, numbers: [Text]) -> Int {
  Set.of(numbers.map(number => in_salem(start.replace("_", number)).key)).size
}

test "a number keeps its accents in the key, unless it's an ordinal" {
  expect key_count("_ Main St", ["12Å", "12Ä", "12A"]) == 3
  expect key_count("12 Main St Apt _", ["Å4", "A4"]) == 2
  expect key_count("12 _ St", ["2ème", "2eme"]) == 1
}

// The proof stops at Unicode's tables, which take the accents off.
test "an ordinal loses nothing but its accents" {
  expect in_salem("12 2ème St, 1ère Floor").key == "12 2EME ST SALEM MA 01970 1ERE FL"
}
