// Addresses whose city the table finds.

import postal { Country, Tables }

import ./helpers/answers { outcome, outcome_with_places }
import ./helpers/builders { in_us_order, place }
import ./helpers/countries { box_and_flat_tables, switzerland }
import ./helpers/places { germany, germany_with, oxfordshire, us_places, usa_with }
import ./helpers/real_size_tables { real_size_tables }

test "a city that fits is read alike with and without its commas, and brings no doubt" {
  (typed, lines) = each(
    ("12 Spring Garden St, Philadelphia, PA 19123", "12 SPRING GARDEN ST / PHILADELPHIA PA 19123"),
    ("100 N Main, Salt Lake City, Utah 84101", "100 N MAIN / SALT LAKE CITY UT 84101"),
    ("12 Oak Drive, Green Bay, WI 54301", "12 OAK DR / GREEN BAY WI 54301"),
    ("12 Elm, Omaha, NE 68102", "12 ELM / OMAHA NE 68102"),
    ("12 Main St Apt 4 B, Salem, MA 01970", "12 MAIN ST APT 4 B / SALEM MA 01970"),
    ("12 Main St Rear, Salem, Massachusetts 01970", "12 MAIN ST REAR / SALEM MA 01970"),
    ("12 Main St, East New York, NY 11207", "12 MAIN ST / EAST NEW YORK NY 11207"),
    ("12 Main St, West Palm Beach, FL 33401", "12 MAIN ST / WEST PALM BEACH FL 33401"),
    ("12 Main St West, Palm Beach, FL 33480", "12 MAIN ST W / PALM BEACH FL 33480"),
    ("12 Broadway, New York City, NY 10001", "12 BROADWAY / NEW YORK NY 10001"),
    ("12 Broadway, New York, 10001", "12 BROADWAY / NEW YORK NY 10001"),
  )

  country = usa_with(us_places())
  for text in [typed[..], typed.replace(",", "")] {
    expect outcome(country, text) == lines
    expect country.tidy(text).key == usa_with([]).tidy(lines.replace("/", ",")).key
  }
}

const unclear = "it isn't clear where the street ends"

test "the longest of several cities wins, and that's reported" {
  expect outcome_with_places("12 Main St West Palm Beach FL")
    == "12 MAIN ST / WEST PALM BEACH FL; {unclear}; no postal code was found"
  expect outcome_with_places("12 Main St North Miami FL 33161")
    == "12 MAIN ST / NORTH MIAMI FL 33161; {unclear}"
}

test "no word may become unrecognized, but one may stay so" {
  expect outcome_with_places("12 Main St, North Miami FL 33161")
    == "12 MAIN ST / NORTH MIAMI FL 33161"
  expect outcome_with_places("Ann, 12 Elm Omaha NE 68102")
    == "ANN / 12 ELM / OMAHA NE 68102; ANN wasn't recognized"
}

test "a mistyped code is ignored, and reported" {
  expect outcome_with_places("12 Spring Garden St Phila PA 1912")
    == "12 SPRING GARDEN ST / PHILADELPHIA PA 1912; 1912 fits none of the postal code patterns"
}

test "a city that fits as typed is kept, even if commas would lose its code" {
  expect germany().tidy("80331 Munich, Hauptstr. 5").text == "HAUPTSTR 5\n80331 MÜNCHEN"
  expect germany().tidy("Hauptstr., 80331 Munich").text == "HAUPTSTR\n80331 MÜNCHEN"
}

fn with_real_size_tables(typed: Str) -> Text {
  places = us_places() + [place("Washington", "DC", "20500"), place("Cedar Key", "FL", "32625")]
  outcome(in_us_order(Tables { ..real_size_tables(), places }), typed)
}

test with_real_size_tables {
  "16 Elm Ave., NW Washington, DC 20500" => "16 ELM AVE NW / WASHINGTON DC 20500"
  "12 Main St, Cedar Key 32625"          => "12 MAIN ST / CEDAR KEY FL 32625"
  "12 Broadway Salem Apt 4 MA 01970"     => "12 BROADWAY APT 4 / SALEM MA 01970"
  "12 Salem Salem 01970 USA"             => "12 SALEM / SALEM MA 01970 / USA"
}

test "the city is found however many other words spell one" {
  names = "SALEM ".repeat(40)
  expect outcome_with_places("12 {names}Salem Oregon 97301") == "12 {names}/ SALEM OR 97301"
  expect outcome_with_places("12 Elm St Rear Salem OR 97301, {names}")
    .starts_with("12 ELM ST REAR / SALEM OR")
}

test "a text of over 1,000 words isn't searched, though a city that's set off is checked" {
  expect outcome_with_places("12 {"Elm ".repeat(996)}Phila PA 19103")
    .ends_with("ELM / PHILADELPHIA PA 19103")

  street = "12 {"Elm ".repeat(997)}"
  expect outcome_with_places("{street}Phila PA 19103")
    .ends_with("ELM PHILA / PA 19103; no city was found")
  expect outcome_with_places("{street}, Phila PA 19103").ends_with("ELM / PHILADELPHIA PA 19103")
  expect outcome_with_places("{street}, Phila PA 91103").ends_with("is that of PASADENA CA")
}

test "a city may end in a region's name, with no region after it" {
  expect outcome_with_places("12 Main St{each("", ",")} East New York{each("", ",")} 11207")
    == "12 MAIN ST / EAST NEW YORK NY 11207"
}

test "a region is only the city if no other words are" {
  expect outcome_with_places("12 Broadway {each("NYC", "New York")}{each("", ",")} New York 10001")
    == "12 BROADWAY / NEW YORK NY 10001"
}

test "a spelled-out region with no city gets one, unless it's a listed city's name" {
  expect outcome_with_places("12 Main St, Massachusetts 01970")
    == outcome_with_places("12 Main St, MA 01970")
  expect outcome_with_places("12 Main St, Florida 33161")
    == outcome_with_places("12 Main St, FL 33161")

  typed = "12 Main St, {each("New York 11207", "Oregon 01970")}"
  expect outcome_with_places(typed)
    .starts_with("{outcome(usa_with([]), typed)}; no listed place fits")
}

test "a spelling may look like a unit" {
  country = in_us_order(Tables { ..real_size_tables(), places: [place("Key West", "FL", "33040")] })
  street = each("Main St", "Oak Hill Farm Rd", "Oak Hill Farm Way")
  expect outcome(country, "12 {street}, Key W, {each("FL", "Florida")} 33040")
    == "12 {street.upper_ascii()} / KEY WEST FL 33040"
}

test "a spelling may look like the street's direction" {
  country =
    in_us_order(Tables { ..real_size_tables(), places: [place("North East", "MD", "21901")] })
  expect outcome(country, "12 Main St, Northeast, MD 21901") == "12 MAIN ST / NORTH EAST MD 21901"
}

test "a city is found before its street, if the line order has it there" {
  tables = Tables { places: [place("Budapest, Bp", none, "1051")] }
  country = Country(tables, [[:city], [:street, :house_number], [:postal_code]])
  expect outcome(country, "Bp. Sas utca 5 1051") == "BUDAPEST / SAS UTCA 5 / 1051"
}

test "the table can't tell a street's last word from a city that's left out or misspelled" {
  expect outcome_with_places("12 Old Salem, MA 01970") == "12 OLD / SALEM MA 01970"
  expect outcome_with_places("12 Broadway Salme MA 01970")
    == "12 BROADWAY SALME / SALEM MA 01970; the city SALEM was added from the postal code"
}

test "a direction before the city may be the street's name, or join the street" {
  expect outcome_with_places("12 North Miami FL 33101")
    .starts_with("12 NORTH / MIAMI FL 33101; NORTH was read")
  expect outcome_with_places("12 Main St W Palm Beach FL 33480")
    == "12 MAIN ST W / PALM BEACH FL 33480"
}

const code_is_of = "no listed place fits, and the postal code is that of"

test "a direction after a separator stays with the listed city that it begins" {
  expect outcome_with_places("12 Main St, W Palm Beach FL 33480")
    == "12 MAIN ST / W PALM BEACH FL 33480; {code_is_of} PALM BEACH FL"
  expect outcome_with_places("12 Main St, N Miami FL 33161") == "12 MAIN ST / NORTH MIAMI FL 33161"
}

fn near_hartford(typed: Str) -> Text {
  places = [
    place("Hartford", "CT", "06101"),
    place("West Hartford", "CT", "06107"),
    place("Hartford", "NY", "12838"),
    place("Washington", "DC", "20001"),
  ]

  outcome(in_us_order(Tables { ..box_and_flat_tables(), places }), typed)
}

test near_hartford {
  "12 Main St, W Hartford, CT 06101"   => "12 MAIN ST / W HARTFORD CT 06101; {code_is_of} HARTFORD CT"
  "12 Main St, W Hartford 06101"       => "12 MAIN ST / W HARTFORD 06101; no region was found; {code_is_of} HARTFORD CT"
  "12 Main St, W Hartford, CT 06107"   => "12 MAIN ST / WEST HARTFORD CT 06107"
  "12 Main St W, Hartford, CT 06101"   => "12 MAIN ST W / HARTFORD CT 06101"
  "12 Main St, W Hartford, NY 12838"   => "12 MAIN ST W / HARTFORD NY 12838"
  "12 Elm St, NW Washington, DC 20001" => "12 ELM ST NW / WASHINGTON DC 20001"
}

test "a city may have its country's name" {
  places = [place("Luxembourg, Lux", none, "1234")]
  tables = Tables { country_names: ["Luxembourg"], places }
  country = Country(tables, [[:house_number, :street], [:postal_code, :city]])
  typed = "3 rue Neuve 1234 {each("Lux", "Luxembourg")}"

  expect outcome(country, typed) == "3 RUE NEUVE / 1234 LUXEMBOURG"
  expect outcome(country, "{typed} Luxembourg") == "3 RUE NEUVE / 1234 LUXEMBOURG / LUXEMBOURG"
}

test "a city's commas don't matter in other line orders" {
  (before, after) = (each("", ","), each("", ","))
  expect outcome(germany(), "Hauptstr. 5 60311{before} Frankfurt{each("", " am Main")}{after}")
    == "HAUPTSTR 5 / 60311 FRANKFURT AM MAIN"
  expect outcome(oxfordshire(), "12 Abingdon Road{before} Oxford{after} OX1 4AB")
    == "12 ABINGDON ROAD / OXFORD / OX1 4AB"
}

fn with_frankfurts() -> Country {
  germany_with([
    place("Frankfurt (Oder), Frankfurt", none, "15230"),
    place("Frankfurt am Main, Frankfurt", none, "60311"),
  ])
}

test "parentheses inside a listed spelling don't split the city" {
  country = with_frankfurts()
  typed = each(
    "Hauptstr. 5, 15230 Frankfurt (Oder)",
    "Hauptstr. 5 15230 Frankfurt(Oder)",
    "15230 Frankfurt (Oder), Hauptstr. 5",
  )
  expect outcome(country, typed) == "HAUPTSTR 5 / 15230 FRANKFURT ODER"
  expect country.tidy(typed).key == country.tidy("Hauptstr. 5, 15230 Frankfurt").key
}

test "other parentheses still separate parts, and so does a comma in place of the listed ones" {
  (typed, note) = each(
    ("Hauptstr. 5 (Hof), 15230 Frankfurt (Oder)", "HOF"),
    ("Hauptstr. 5, 15230 Frankfurt (Oder Süd)", "ODER SÜD"),
    ("Hauptstr. 5, 15230 Frankfurt, Oder", "ODER"),
    ("Hauptstr. 5, 60311 Frankfurt (am Main)", "AM MAIN"),
  )

  expect with_frankfurts().tidy(typed).doubts == [:unrecognized(note)]
}

test "no place fits a city with parentheses that has another's code" {
  typed = "Hauptstr. 5, 10115 Frankfurt (Oder)"
  expect outcome(with_frankfurts(), typed)
    == "{outcome(germany_with([]), typed)}; no listed place fits"

  doubts = with_frankfurts().tidy("Hauptstr. 5, 60311 Frankfurt (Oder)").doubts
  expect doubts.any(doubt => doubt is :no_place_fits([other]) and other.city == "FRANKFURT AM MAIN")
}

fn with_separated_names(typed: Str) -> Text {
  places = [
    place("Frankfurt (Oder), Frankfurt", none, "15230"),
    place("Biel / Bienne", none, "2502"),
  ]
  outcome(switzerland(places), typed)
}

test "any separator will do for a listed one that isn't parentheses" {
  expect with_separated_names("Markt 5, 2502 Biel{each(", Bienne", " (Bienne)")}")
    == "MARKT 5 / 2502 BIEL BIENNE"
}

test "parentheses that hold more than the listed words are a note" {
  expect with_separated_names("Hauptstr. 5, 15230 Frankfurt (oder im Hof)")
    == "HAUPTSTR 5 / 15230 FRANKFURT ODER / ODER IM HOF; ODER IM HOF wasn't recognized"
}
