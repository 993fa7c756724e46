// Times a table of 30,000 places and 42,000 codes in an optimized build.

import postal { Country, Part, Place, Tables }

const place_count = 30_000
const code_count = 42_000

const line_order: List<List<Part>> = [
  [:house_number, :street, :unit],
  [:city, :region, :postal_code],
]

const regions: List<Text> = ["MA", "NY", "OR", "PA", "UT"]
const forms: List<Text> = ["_", "_ton", "North _", "_ Lake", "Lake _ City", "St _ on the Lake"]

// As in a real table, the streets' words are cities too.
const streets: List<Text> = ["Spring Garden St", "N Washington Street Apt 4", "Broadway"]
const street_words: List<Text> = ["Spring", "Garden", "Spring Garden", "Washington", "Broadway"]

// Each name is in every region.
fn nth_place(n: Int) -> Place {
  name = n / regions.size
  stem = Text.from_chars("{name}".bytes.map(digit => Char(digit - '0' + 'a')))
  Place {
    city: street_words.get(name) else forms[name % forms.size].replace("_", "Sal{stem}"),
    other_spellings: ["Old Sal{stem}"],
    region: regions[n % regions.size],
    postal_codes: [n, n + place_count]
      .filter(code => code < code_count)
      .map(code => code.zero_pad(5)),
  }
}

fn time_to_tidy(country: Country, addresses: [Text]) -> Duration {
  start = Clock.monotonic()
  for typed in addresses {
    if country.tidy(typed).key.is_empty() { panic("{typed} has no key") }
  }

  Clock.monotonic() - start
}

fn main() -> u8 {
  tables = Tables {
    street_types: [["ST", "Street"], ["LK", "Lake"], ["GDN", "Garden"], ["SPG", "Spring"]],
    directions: [["N", "North"], ["NE", "Northeast", "North East"]],
    unit_words: [["APT", "Apartment"]],
    regions: regions.map(region => [region]),
    postal_codes: ["99999", "99999-9999"],
  }

  places = List.filled_by(place_count, n => nth_place(n))
  plain = Country(tables, line_order)
  start = Clock.monotonic()
  country = Country(Tables { ..tables, places }, line_order)
  to_build = Clock.monotonic() - start

  var addresses = List<Text>()
  for n in 0..place_count by 31 {
    place = places[n]
    comma = if n % 2 == 0 { "," } else { "" }
    end = "{place.region else ""} {place.postal_codes[0]}"
    typed = "12 {streets[n % streets.size]}{comma} {place.city}{comma} {end}"
    if country.tidy(typed).lines().last() != "{place.city.upper_ascii()} {end}" {
      Console.print("{typed} was misread")
      return 1
    }

    addresses.push(typed)
  }

  // The best of several rounds counts, since the machine may be busy.
  rounds =
    List.filled_by(20, _ => (time_to_tidy(plain, addresses), time_to_tidy(country, addresses)))
  without = rounds.map(round => round.0).min() else return 1
  with_places = rounds.map(round => round.1).min() else return 1

  Console.print("The table was ready in {to_build}.")
  Console.print("{addresses.size} addresses took {with_places}, and {without} with no places.")
  if to_build <= 2s and with_places <= without * 3 { 0 } else { 1 }
}
