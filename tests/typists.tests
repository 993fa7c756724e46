// Starts from an address whose standard form is known, and types it as different people might.

import random

import ./helpers/countries { usa }

// In each choice, the standard form comes first, and the other ways to type it follow.
const houses: List<Text> = ["7", "0012", "12345", "12B", "12 1/2", "104-06"]

const streets: List<Text> = [
  "ELM ST|Elm Street|Elm St.",
  "N ELM ST NE|North Elm Str N.E.",
  "NORTH AVE|North Avenue|North Av.",
  "SAINT PAUL ST|St. Paul St|St Paul Street",
  "W SAINT CLAIR AVE|West St Clair Avenue",
  "COURT ST|Court Street",
  "OAK PARK CT|Oak Park Court",
  "E 42ND ST|East 42nd Street",
  "HWY 066|Highway 066",
  "WASHINGTON RD|Washington Road",
]

const units: List<Text> = [
  "",
  "APT 04|Apartment #04|Apt.04",
  "STE 10001|Suite 10001",
  "FL 2|Floor 2",
  "# N|#N",
]

const cities: List<Text> = [
  "TROY",
  "SAINT LOUIS|St. Louis",
  "MOUNT VERNON|Mt Vernon",
  "NEW YORK",
  "WASHINGTON",
]

const regions: List<Text> = ["CT|Connecticut", "FL|Florida", "NE|Nebraska", "WV|West Virginia|W.V."]
const codes: List<Text> = ["00501", "12345", "01238-0004|012380004|01238 0004"]

type Choice { standard: Text, typed: Text }

fn choose(choices: [Text], edit rng: random.Rng) -> Choice {
  spellings = choices[rng.below(choices.size)].split('|').list()
  spelling = spellings[rng.below(spellings.size)]
  Choice {
    standard: spellings[0],
    typed: if rng.below(2) == 0 { spelling.lower_ascii() } else { spelling },
  }
}

fn separator(edit rng: random.Rng) -> Text { [" ", "  ", ", ", ",", "\r\n"][rng.below(5)] }

fn line(parts: [Choice]) -> Text {
  parts.map(part => part.standard).filter(text => text != "").join(" ")
}

test "however a whole address is typed, it gets its standard lines and one key" (seed: u64) {
  var rng = random.new(seed)
  country = usa()
  for _ in 0..30 {
    parts = [houses, streets, units, cities, regions, codes].map(part => choose(part, edit rng))
    order = if rng.below(4) == 0 { [2, 0, 1, 3, 4, 5] } else { [0, 1, 2, 3, 4, 5] }
    typed = order.map(at => parts[at].typed + separator(edit rng)).join("")

    standard = "{line(parts[..3])}\n{line(parts[3..])}"
    address = country.tidy(typed)

    // No table can tell "North Avenue St. Louis" from "North Court St. Troy".
    expect if typed.lower_ascii().replace(" ", "").contains("northavenuest.louis") {
      address.doubts.has(:unclear_street_end)
    } else {
      address.text == standard and address.key == country.tidy(standard).key
    }
  }
}

test "an address with parts missing is still rewritten" (seed: u64) {
  var rng = random.new(seed)
  country = usa()
  for _ in 0..30 {
    var typed = "{choose(houses, edit rng).typed} {choose(streets, edit rng).typed}"
    for part in [units, cities, regions, codes] {
      if rng.below(2) == 0 { typed += separator(edit rng) + choose(part, edit rng).typed }
    }

    expect not country.tidy(typed).doubts.has(:left_as_typed)
  }
}
