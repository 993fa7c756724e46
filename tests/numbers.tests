// Which numbers of houses and units share a key.

import ./countries { in_salem }

// Counts the keys that an address gets with each of the numbers in place of its _.
fn key_count(start: Str, numbers: [Text]) -> Int {
  Set.of(numbers.map(number => in_salem(start.replace("_", number)).key)).size
}

test "a number keeps its accents in the key, unless it's an ordinal" {
  expect key_count("_ Main St", ["12Å", "12Ä", "12A"]) == 3
  expect key_count("12 Main St Apt _", ["Å4", "A4"]) == 2
  expect key_count("12 _ St", ["2ème", "2eme"]) == 1
}
