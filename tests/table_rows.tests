// Checks that an address's answer doesn't depend on how the word tables were written.

import postal { Tables }

import ./countries { short_tables }
import ./full_tables { rows }
import ./place_tables { outcome, with_us_lines }

test "more spellings don't spoil addresses that don't use them" {
  var tables = short_tables()
  tables.regions[3].push("New York State")
  tables.regions[4].push("Washington State")
  tables.directions += rows("NW, N.W.")

  (typed, start) = each(
    ("12 Main St, Port Washington 11050", "12 MAIN ST / PORT WA 11050; WASHINGTON was read as"),
    ("12 Main St, New York 10001", "12 MAIN ST / NEW YORK 10001"),
    ("12 Elm St NW Washington DC 20001", "12 ELM ST NW / WASHINGTON DC 20001"),
    ("12 Elm St, NW, Washington, DC 20001", "12 ELM ST NW / WASHINGTON DC 20001"),
  )

  expect with_us_lines(tables).tidy(typed) == with_us_lines(short_tables()).tidy(typed)
  expect outcome(with_us_lines(tables), typed).starts_with(start)
}
