// Tidies texts of a megabyte in an optimized build, so that work that grows with the square of a
// text's size is noticed.

import postal { Country, Tables }

const text_size = 1_000_000

// Each takes a few seconds at most. Quadratic work would take many minutes.
const time_limit = 60s

const stretches: List<Text> = [
  "St ", "Apt 4B, ", "01238 ", "N, ", "#", "Rear ", "St W Rear, ", "é-", "7", "/ ", "7 / ", "St",
  "Elmst ", "St-7 ", "7½", "-1/2", "Rear #4 ", "Rear, 2nd Apt ",
]

fn digit_count(text: Str) -> Int { text.bytes.count(c => c.is_digit()) }

fn main() -> u8 {
  tables = Tables {
    street_types: [["ST", "Street"]],
    joined_street_types: ["Street"],
    directions: [["N", "North"], ["W", "West"]],
    unit_words: [["APT", "Apartment"], ["REAR"]],
    numberless_unit_words: ["Rear"],
    regions: [["MA", "Massachusetts"]],
  }

  country = Country(tables, [[:house_number, :street, :unit], [:city, :region, :postal_code]])
  shapes = stretches.map(stretch => ("12", stretch)) + [("12,", "Rear Apt 4 ")]
  for (house, stretch) in shapes {
    typed = "{house} {stretch.repeat(text_size / stretch.size)}"
    start = Clock.monotonic()
    address = country.tidy(typed)
    took = Clock.monotonic() - start

    Console.print("{stretch}: {took}")
    keeps_digits = [address.text, address.key].all(text => digit_count(text) == digit_count(typed))
    if took > time_limit or not keeps_digits { return 1 }
  }

  0
}
