// Draws ordinary whole addresses for the realistic tables, and types them as people might.

import random

import ./choices { one_of }

// Each choice lists the ways to type one thing. No street here is named after a direction.
const houses: List<Text> = ["12", "012", "1600", "12345"]

const streets: List<Text> = [
  "Oak St|Oak Street",
  "Maple Grove St|Maple Grove Street",
  "Maple Grove Rd|Maple Grove Road",
  "Maple Rd N|Maple Road North",
  "Maple Rd NE|Maple Rd North East",
  "N Maple Rd|North Maple Road",
  "Lake View Pkwy|Lake View Parkway",
  "Old St Charles Rd|Old Saint Charles Road",
  "County Road 66",
  "Broadway",
  "N Main|North Main",
]

const units: List<Text> = ["", "Apt 4|Apartment #4", "Apt B", "Fl 2|Floor 2"]

const cities: List<Text> = [
  "Salem",
  "Lake Forest",
  "Mountain View|Mtn View",
  "Salt Lake City",
  "St. Louis|Saint Louis",
  "East St Louis|E. Saint Louis",
  "Las Vegas",
  "N. Las Vegas|North Las Vegas",
  "North East|Northeast|N. East",
]

const regions: List<Text> = ["IL", "CT", "FL", "MA|Massachusetts"]
const codes: List<Text> = ["01970", "01970-1234|019701234"]

// An address has one choice from each of these, in this order.
pub const parts: List<List<Text>> = [houses, streets, units, cities, regions, codes]

pub fn drawn_address(edit rng: random.Rng) -> List<Text> {
  parts.map(part => one_of(part, edit rng))
}

// Uses any of the spellings, with or without each comma, and sometimes puts the unit first.
pub fn typed_somehow(address: [Text], edit rng: random.Rng) -> Text {
  spelled = address.map(choice => one_of(choice.split('|').map(way => copy way), edit rng))
  [house, street, unit, city, region, code] = spelled else panic("an address has six parts")

  line = "{house} {street}"
  delivery = if rng.below(3) == 0 { [unit, line] } else { [line, unit] }
  (delivery[..] + [city, region]).map(text => text + one_of([" ", ", "], edit rng)).join("") + code
}
