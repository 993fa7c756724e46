import random

import ./helpers/answers { mailed, mailed_in_usa }
import ./helpers/choices { one_of }
import ./helpers/countries { ambiguous_cities_usa, spain, usa }

test mailed_in_usa {
  "12 Elm Street Salem"          => "12 ELM ST / SALEM"
  "12 St Paul St St Louis"       => "12 SAINT PAUL ST / SAINT LOUIS"
  "12 N St Paul Street Salem"    => "12 N SAINT PAUL ST / SALEM"
  "12 North St St Louis"         => "12 NORTH ST / SAINT LOUIS"
  "12 Oak Avenue St Louis"       => "12 OAK AVE / SAINT LOUIS"
  "12 North Street St Louis"     => "12 NORTH ST / SAINT LOUIS"
  "12 Oak Park Court St Louis"   => "12 OAK PARK CT / SAINT LOUIS"
  "12 N Court St Salem"          => "12 N COURT ST / SALEM"
  "12 Oak Park Drive Salem"      => "12 OAK PARK DR / SALEM"
  "12 Elm St Park City"          => "12 ELM ST / PARK CITY"
  "12 Elm Street Oak Park 60301" => "12 ELM ST / OAK PARK 60301"
  "12 Elm St NW Salem"           => "12 ELM ST NW / SALEM"
  "12 Elm St North Bend"         => "12 ELM ST / NORTH BEND"
  "12 Highway 66 W Tulsa"        => "12 HWY 66 W / TULSA"
  "12 Avenue B New York"         => "12 AVE B / NEW YORK"
  "12 Old Park Row Apt 4 Salem"  => "12 OLD PARK ROW APT 4 / SALEM"
  "12 Old Park Pond Road"        => "12 OLD PARK POND RD"
}

test "a house number after the street ends it" {
  expect mailed(spain(), "Calle Mayor 12 Madrid") == "CALLE MAYOR 12 / MADRID"
}

test "a street with no type is left whole, and its key still matches" {
  expect mailed_in_usa("12 Broadway Salem") == "12 BROADWAY SALEM"
  expect usa().tidy("12 Broadway Salem").key == usa().tidy("12 Broadway, Salem").key
}

test "a street doesn't swallow a city whose words are all types" {
  (typed, text) = each(
    ("12 Oak Street Lake Forest IL 60045", "12 OAK ST\nLAKE FOREST IL 60045"),
    (
      "1600 Amphitheatre Parkway Mountain View CA 94043",
      "1600 AMPHITHEATRE PKWY\nMOUNTAIN VIEW CA 94043",
    ),
  )

  address = ambiguous_cities_usa().tidy(typed)
  expect address.text == text
  expect address.doubts.has(:unclear_street_end) and not address.doubts.has(:missing(:city))
}

test "an abbreviated type or a comma ends a street that has no city" {
  address = ambiguous_cities_usa().tidy("12 Maple Grove {each("Rd", "Road,")} MA 01970")
  expect address.text == "12 MAPLE GROVE RD\nMA 01970"
  expect address.doubts == [:missing(:city)]
}

test "a street with one type is split from any city, whatever types are in its name" (seed: u64) {
  var rng = random.new(seed)
  country = ambiguous_cities_usa()
  for _ in 0..20 {
    name = one_of(["OAK", "N OAK", "N LAKE", "SAINT PAUL", "OLD MILL", "5TH"], edit rng)
    (typed, standard) = [("Street", "ST"), ("St", "ST"), ("Parkway", "PKWY")][rng.below(3)]
    city =
      List.filled_by(1 + rng.below(3), _ => one_of(["LAKE", "FOREST", "VIEW", "ELK"], edit rng))
    region = one_of(["IL", "IL 60045", "FL 33101"], edit rng)

    address = country.tidy("12 {name} {typed} {city.join(" ")} {region}")
    expect not address.doubts.has(:missing(:city))
    expect address.doubts.has(:unclear_street_end) or city.all(word => word == "ELK")

    // No table can tell "Oak Street Lake Elk" from "Maple Grove Road Elk".
    ends_late = typed != "St" and city[0] != "ELK" and city.has("ELK")

    // Nor "N Lake Street Forest" from "N Street Lake Forest".
    ends_early = name == "N LAKE" and typed != "St" and city.size == 1 and city[0] != "ELK"
    expect ends_late
      or ends_early
      or address.text == "12 {name} {standard}\n{city.join(" ")} {region}"
  }
}

fn mailed_with_ambiguous_cities(typed: Str) -> Text { mailed(ambiguous_cities_usa(), typed) }

test mailed_with_ambiguous_cities {
  "12 Maple Grove Road MA"              => "12 MAPLE GRV / ROAD MA"
  "12 Maple Grove Road Lake View MA"    => "12 MAPLE GRV / ROAD LAKE VIEW MA"
  "12 Oak Road Lake View Massachusetts" => "12 OAK RD / LAKE VIEW MA"
  "Oak Road Lake View MA"               => "OAK RD / LAKE VIEW MA"
  "12 North Street Lake Forest IL"      => "12 NORTH ST / LAKE FOREST IL"
  "12 N St Lake Forest IL"              => "12 N ST / LAKE FOREST IL"
  "12 E North Road Lake View MA"        => "12 E NORTH RD / LAKE VIEW MA"
  "12 North Lake Road Lake View MA"     => "12 N LAKE RD / LAKE VIEW MA"
  "12 Lake Road MA"                     => "12 LAKE RD / MA"
  "12 North Lake Road MA"               => "12 N LAKE RD / MA"
  "12 Maple Grove Road North MA"        => "12 MAPLE GROVE RD N / MA"
  "12 Maple Grove Road Apt 4 MA"        => "12 MAPLE GROVE RD APT 4 / MA"
  "12 Maple Grove Road 01970"           => "12 MAPLE GROVE RD / 01970"
}

test "a street keeps its last type if something else can be the city" {
  expect mailed_in_usa("12 Oak Park Avenue New York 10001") == "12 OAK PARK AVE / NEW YORK 10001"
  expect mailed_in_usa("12 Oak Park Avenue NY 12180, Troy") == "12 OAK PARK AVE / TROY NY 12180"
}
