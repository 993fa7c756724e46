// Addresses whose city or postal code could pass for a street address.

import postal { Tables }

import ./countries { mailed, short_tables }
import ./place_tables { outcome, place, with_us_lines }

test "a box's unit leaves the city alone" {
  places = [place("Salem", "MA", "01970")].first_items(each(0, 1))
  country = with_us_lines(Tables { ..short_tables(), places })
  typed = each("PO Box 7 #12, Salem, MA 01970", "PO Box 7 #12 Salem MA 01970")
  expect outcome(country, typed) == "# 12 / PO BOX 7 / SALEM MA 01970"
  expect country.tidy(typed).key == country.tidy("PO Box 7 Apt 12, Salem, MA 01970").key
}

test "a number with no unit word is unrecognized just before the city" {
  expect outcome(with_us_lines(short_tables()), "12 Broadway, 4B, Fall River, MA 02720")
    == "12 BROADWAY / 4B / FALL RIVER MA 02720; 4B wasn't recognized"
}

fn in_usa(typed: Str) -> Text { mailed(with_us_lines(short_tables()), typed) }

test in_usa {
  "One Main St, #12, Salem, MA 01970"     => "ONE MAIN ST / # 12 / SALEM MA 01970"
  "One Broadway, #12, Salem, MA 01970"    => "ONE BROADWAY / # 12 / SALEM MA 01970"
  "PO Box 7 #12, Fall River"              => "# 12 / PO BOX 7 / FALL RIVER"
  "PO Box 7 #12, Salem, MA 1970"          => "# 12 / PO BOX 7 / SALEM MA 1970"
  "PO Box 7 #12, Salem, MA 01970, thanks" => "# 12 / PO BOX 7 / SALEM MA 01970 / THANKS"
  "PO Box 7 #4, New York 10001"           => "# 4 / PO BOX 7 / NEW YORK 10001"
  "RR #2 Box 7, Salem, MA 01970"          => "RR # 2 / BOX 7 / SALEM MA 01970"
}

test "a box's unit leaves alone a city that's read as the region" {
  address = with_us_lines(short_tables()).tidy("Ann, PO Box 7, 4B, New York 10001")
  expect not address.words.any(word => word.label is :house_number | :street_name)
}

test "a comma may still part a house number from its street" {
  (typed, line) = each(
    ("#12, Main St, Salem, MA 01970", "# 12 MAIN ST"),
    ("12, Broadway, Salem, MA 01970", "12 BROADWAY"),
    ("12, Broadway, MA 01970", "12 BROADWAY"),
    ("Ann Lee, 12, Broadway, 01970", "12 BROADWAY"),
    ("Ann River, 12, Main St Salem MA 01970", "12 MAIN ST"),
    ("3 Rose House, 12, Main St, 01970", "12 MAIN ST"),
    ("3 Rose House, 12, Main Street, New York, NY 10001", "12 MAIN ST"),
    ("PO Box 7, 12, Broadway, Salem, MA 01970", "12 BROADWAY"),
    ("PO Box 7, #12 Main St Salem MA 01970", "# 12 MAIN ST"),
    ("PO Box 7, 12 Washington, 01970", "12 WASHINGTON"),
    ("#12, Broadway, PO Box 7", "# 12 BROADWAY"),
  )

  expect with_us_lines(short_tables()).tidy(typed).lines().has(line)
}
