import postal { Place }

import ./helpers/builders { place }
import ./helpers/places { britain_with, us_places, usa_with }

test "a place's region may have any spelling, but has to be listed" {
  expect usa_with(us_places()) succeeds
  expect usa_with([place("Austin", "Texas", "78701")]) fails :not_a_region("Texas")
}

test "a place's code is a valid one, or the part before its hyphen or space" {
  expect usa_with([place("Salem", "MA", "01970, 01970-1234, 019701234, 01970 1234")]) succeeds
  expect britain_with([place("Oxford", none, "OX1, ox14, OX1 4AB, ox14ab")]) succeeds
}

test "any other code is refused" {
  code = each("1970", "01970-12", "019701", "01970, 1234", "", "OX", "OX1 4", "4AB")
  places = [Place { city: "Salem", postal_codes: [code] }]
  expect usa_with(places) fails :bad_postal_code(_)
  expect britain_with(places) fails :bad_postal_code(_)
}

test "a place's spelling can't be blank" {
  spellings = each("", "Salem, ", ".", "'")
  expect usa_with([place(spellings, "MA", "01970")]) fails :blank_spelling
}

test "a place's spelling can't have a digit" {
  spellings = each("29 Palms", "Twentynine Palms, 29 Palms")
  expect usa_with([place(spellings, "CA", "92277")]) fails :has_digit("29 Palms")
}
