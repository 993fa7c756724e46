// Tidies texts of a megabyte in an optimized build, so that work that grows with the square of a
// text's size is noticed.

import postal { Country, Part, Place, Tables }

const text_size = 1_000_000

// Each takes a few seconds at most. Quadratic work would take many minutes.
const time_limit = 60s

const stretches: List<Text> = [
  "St ", "Apt 4B, ", "01238 ", "N, ", "#", "Rear ", "St W Rear, ", "é-", "7", "/ ", "7 / ", "St",
  "Elmst ", "St-7 ", "7½", "-1/2", "Rear #4 ", "Rear, 2nd Apt ",
]

// Each word of these could be the city, with or without a code to narrow the search.
const city_stretches: List<Text> = ["Salem ", "Salem MA, ", "Salem MA 01970 ", "North ", "' "]

const line_order: List<List<Part>> = [
  [:house_number, :street, :unit],
  [:city, :region, :postal_code],
]

fn digit_count(text: Str) -> Int { text.bytes.count(c => c.is_digit()) }

fn main() -> u8 {
  tables = Tables {
    street_types: [["ST", "Street"]],
    joined_street_types: ["Street"],
    directions: [["N", "North"], ["W", "West"]],
    unit_words: [["APT", "Apartment"], ["REAR"]],
    numberless_unit_words: ["Rear"],
    regions: [["MA", "Massachusetts"]],
  }

  places = [
    Place { city: "Salem", region: "MA", postal_codes: ["01970"] },
    Place { city: "North Salem by the Sea", other_spellings: ["North"] },
  ]

  country = Country(tables, line_order)
  with_places = Country(Tables { ..tables, places }, line_order)
  ignoring = Country(Tables { ..tables, key_ignores_addressee: true }, line_order)
  passes = stretches.all(stretch => is_tidied_in_time(country, "12", stretch))
    and is_tidied_in_time(country, "12,", "Rear Apt 4 ")
    and city_stretches.all(stretch => is_tidied_in_time(with_places, "12", stretch))
    and ["4B, ", "Ann Lee, "].all(stretch => is_tidied_in_time(ignoring, "Ann,", stretch))
    and (stretches + city_stretches).all(
      stretch => are_places_cheap(country, with_places, "{stretch} ", text_size / 20)
    )
    and are_places_cheap(country, with_places, "#", text_size)

  if passes { 0 } else { 1 }
}

fn is_tidied_in_time(country: Country, house: Str, stretch: Str) -> Bool {
  typed = "{house} {stretch.repeat(text_size / stretch.size)}"
  start = Clock.monotonic()
  address = country.tidy(typed)
  took = Clock.monotonic() - start

  Console.print("{stretch}: {took}")
  keeps_digits = [address.text, address.key].all(text => digit_count(text) == digit_count(typed))
  took <= time_limit and keeps_digits
}

// Each Salem at the end could be the city, and trying one reads the whole text again.
fn are_places_cheap(plain: Country, with_places: Country, stretch: Str, size: Int) -> Bool {
  typed = "{stretch.repeat(size / stretch.size)}{" Salem".repeat(20)} MA 01970"

  // One good round is enough, since the machine may be busy.
  for _ in 0..3 {
    (without, took) = (time_to_tidy(plain, typed), time_to_tidy(with_places, typed))
    Console.print("{stretch}: {took} with places, and {without} with none")
    if took <= without * 3 { return true }
  }

  false
}

fn time_to_tidy(country: Country, typed: Str) -> Duration {
  start = Clock.monotonic()
  if country.tidy(typed).key.is_empty() { panic("a long text has no key") }
  Clock.monotonic() - start
}
