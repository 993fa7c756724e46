// Checks the rules on US addresses, with tables of a real size.

import postal { Address }
import random
import unicode

import ./helpers/choices { one_of }
import ./helpers/countries { real_size_usa }
import ./helpers/forms { Form, expect_neighbors_differ, expect_same_key, expect_standard_lines }

const houses = "12; 012; 120; 12345; 12B; 12 1/2"

const streets = """
  MAIN ST|Main Street; LAKE SHORE DR W|Lake Shore Drive West; PARK AVE S|Park Avenue South;
  N LAKE SHORE DR|North Lake Shore Drive; WALL ST|Wall Street; UNION SQ|Union Square;
  SPRING GARDEN ST|Spring Garden Street; PINE RIDGE RD NE|Pine Ridge Road North East;
  MILL CREEK CT|Mill Creek Court; MOUNT VERNON AVE|Mt Vernon Avenue; W 42ND ST|West 42nd Street;
  SAINT CHARLES AVE|St. Charles Avenue; S FRONT ST|South Front Street; OCEAN FRONT WALK;
  LOWER RIVER RD|Lower River Road; OLD OFFICE PARK RD|Old Office Park Road; AVE B|Avenue B;
  COUNTY RD 66|County Road 66; HWY 66 W|Highway 66 West; K ST NW|K Street N.W.;
  PENNSYLVANIA AVE NW|Pennsylvania Avenue Northwest; CENTRAL PARK W|Central Park West;
  FRANCIS SCOTT KEY HWY|Francis Scott Key Highway
  """

// These have no type at the end to show where they stop.
const open_streets = """
  BROADWAY; N BROADWAY|North Broadway; BROADWAY E|Broadway East; EL CAMINO REAL;
  AVE OF THE AMERICAS|Avenue of the Americas
  """

const numbered_units = """
  ; APT 04|Apartment #04; APT 40; BLDG 3 APT 4|Building 3, Apt 4; BLDG 4 APT 3; STE 200|Suite 200;
  FL 2|Floor 2; 2ND FL|2nd Floor; UNIT B; APT E; # 7; TRLR 5|Trailer 5
  """

const bare_units = """
  BSMT|Basement; REAR; FRNT|Front; PH|Penthouse; UPPR|Upper; APT 4 REAR|Apt 4, Rear;
  2ND FL FRNT|2nd Floor Front|2nd Floor, Front
  """

const cities = """
  CHICAGO; LAKE FOREST; SALT LAKE CITY; FORT WORTH|Ft. Worth; MOUNT PLEASANT|Mt Pleasant; KEY WEST;
  SAINT LOUIS|St. Louis; GRAND RAPIDS; COLORADO SPRINGS; NEW YORK; WASHINGTON; KANSAS CITY; UNION;
  WEST PALM BEACH; PORT SAINT LUCIE|Port St Lucie; FRONT ROYAL; UPPER DARBY; FALLS CHURCH;
  BOWLING GREEN; NORTH LAS VEGAS; WINSTON-SALEM; CEDAR KEY; NARRAGANSETT PIER
  """

const states = """
  IL|Illinois; CT|Connecticut; FL|Florida; KY|Kentucky; MT|Montana; NE|Nebraska; NY|New York;
  NC|North Carolina; RI|Rhode Island; WV|West Virginia
  """

const codes = "60606; 06066; 01970-1234|019701234"

fn form(street: Str, unit: Str) -> Form {
  Form { lines: [[houses, street, unit], [cities, states, codes]] }
}

test "a unit with no number may follow a direction or a road's number" {
  street = each("Lake Shore Dr W", "County Rd 66", "Hwy 66 W")
  address = real_size_usa().tidy("12 {street}{each(", Bsmt", " Basement")}, Chicago IL 60606")

  expect address.text == "12 {street.upper_ascii()} BSMT\nCHICAGO IL 60606"
  expect address.doubts == real_size_usa().tidy("12 {street}, Chicago IL 60606").doubts
}

test "a unit with no number may follow a street that a comma parts from its number" {
  expect real_size_usa().tidy("12B, Main Street Basement, Chicago, IL 60606").text
    == "12B MAIN ST BSMT\nCHICAGO IL 60606"
}

test "a unit with no number may follow another unit" {
  expect real_size_usa().tidy("12 Main St, Apt 4{each(" ", ", ")}Rear, Chicago IL 60606").text
    == "12 MAIN ST APT 4 REAR\nCHICAGO IL 60606"
}

test "a unit with no number may come before another unit, or after a numbered street" {
  expect real_size_usa().tidy("12 Lake Rd, Rear, Apt 4, Chicago IL 60606").text
    == "12 LAKE RD REAR APT 4\nCHICAGO IL 60606"
  expect real_size_usa().tidy("12 E 5th, Upper, Chicago IL 60606").text
    == "12 E 5TH UPPR\nCHICAGO IL 60606"
}

test "a unit word that names a street isn't a unit" {
  street = each("12 Front", "12 N Front", "12 1/2 N Front", "12 Lake Side")
  expect not real_size_usa().tidy("{street}, Troy NY").words.any(word => word.label == :unit_word)
}

test "a city that ends in a unit word keeps it, and keeps its region" {
  (city, code) = (each("Cedar Key", "Big Pine Key"), each("", " 32625"))
  address = real_size_usa().tidy("12B, Main Street Basement, {city}{each(" ", ", ")}FL{code}")
  expect address.text == "12B MAIN ST BSMT\n{city.upper_ascii()} FL{code}"
}

test "a unit may have the letters of a region" {
  typed = "12 Main St{each(" ", ", ")}Apt NE{each("", ", Omaha NE", ", Omaha NE 68102")}"
  expect real_size_usa().tidy(typed).lines()[0] == "12 MAIN ST APT NE"
}

test "Apt NE is a unit even if the postal code comes next" {
  expect real_size_usa().tidy("12 Main St{each(" Apt NE ", ", Apt NE, ")}68102").text
    == "12 MAIN ST APT NE\n68102"
}

test "an address with its lines marked gets its standard lines and one key" (seed: u64) {
  var rng = random.new(seed)
  country = real_size_usa()
  for units in [numbered_units, bare_units] {
    for _ in 0..20 {
      expect_standard_lines(country, form(streets, units), edit rng)
    }
  }
}

test "a street with no type gets its standard lines too" (seed: u64) {
  var rng = random.new(seed)
  country = real_size_usa()
  for _ in 0..20 {
    expect_standard_lines(country, form(open_streets, numbered_units), edit rng)
  }
}

test "a region that ends in a type isn't the end of a street" {
  address = real_size_usa().tidy("12 Broadway Providence Rhode Island 02903")

  // Nothing shows where the street ends, so the region stands in for the city.
  expect address.text == "12 BROADWAY PROVIDENCE\nRHODE ISLAND 02903"
  expect address.doubts.has(:missing(:region))
  expect address.key == real_size_usa().tidy("12 Broadway, Providence, RI 02903").key
}

test "an address with no commas keeps its key" (seed: u64) {
  var rng = random.new(seed)
  country = real_size_usa()
  for choices in [streets, open_streets] {
    for _ in 0..20 {
      expect_same_key(country, form(choices, numbered_units), edit rng)
    }
  }
}

test "a unit word's spellings match, even if it's read as part of a name" {
  key = real_size_usa().tidy("12 Broadway, Bsmt, Chicago IL 60606").key
  typed = each("12 Broadway Basement, Chicago IL 60606", "12 Broadway, Basement Chicago IL 60606")
  expect real_size_usa().tidy(typed).key == key
}

test "a unit with no number keeps its key whatever the commas" (seed: u64) {
  var rng = random.new(seed)
  country = real_size_usa()
  for choices in [streets, open_streets] {
    for _ in 0..20 {
      drawn = form(choices, bare_units).draw(edit rng)
      key = country.tidy(drawn.typed([", "], [", "], edit rng)).key
      expect country.tidy(drawn.typed([" ", ", "], [" ", ", "], edit rng)).key == key
    }
  }
}

test "a unit of two letters that's read as part of a name is reported" {
  doubts = real_size_usa()
    .tidy(
      each("12 Main St, Apt PH Salem MA 01970", "12 Broadway Apt PH Mt Pleasant SC 29464")
    ).doubts
  expect doubts.any(doubt => doubt is :ambiguous(word, :unit_word) and word.text == "APT")
}

test "a unit of two letters keeps its key whatever the commas, or brings a doubt" (seed: u64) {
  var rng = random.new(seed)
  country = real_size_usa()
  for _ in 0..40 {
    drawn = form("{streets}; {open_streets}", "APT PH|Apartment PH; UNIT LL").draw(edit rng)
    key = country.tidy(drawn.typed([", "], [", "], edit rng)).key
    address = country.tidy(drawn.typed([" ", ", "], [" ", ", "], edit rng))
    if address.doubts.is_empty() { expect address.key == key }
  }
}

test "changing any one part of an address changes its key" (seed: u64) {
  var rng = random.new(seed)
  every_street = "{streets}; {open_streets}"
  expect_neighbors_differ(
    real_size_usa(),
    form(every_street, "{numbered_units}; {bare_units}"),
    edit rng,
  )
}

test "an address that lacks its region or its postal code is still rewritten" (seed: u64) {
  var rng = random.new(seed)
  country = real_size_usa()
  partial = Form {
    lines: [
      [houses, streets, "{numbered_units}; {bare_units}"],
      [cities, "; IL|Illinois; FL", "; 60606"],
    ],
  }

  for _ in 0..40 {
    drawn = partial.draw(edit rng)
    address = country.tidy(drawn.typed([" ", ", "], [", "], edit rng))

    // With no region, the standard line "CEDAR KEY 60606" has the same shape as "ACME STE 10001".
    looks_like_unit = ["KEY 60606", "PIER 60606"].any(end => drawn.standard().ends_with(end))
    expect looks_like_unit or not address.doubts.has(:left_as_typed)
  }
}

test "a code straight after a city's unit word is reported" {
  expect real_size_usa().tidy("12 Main St, Cedar Key, 32625").doubts.has(:left_as_typed)
  expect real_size_usa().tidy("12 Main St, Cedar Key 32625").doubts.has(:missing(:postal_code))
}

test "2nd Floor keeps its ordinal, whatever comes after it" {
  expect real_size_usa().tidy("12 Court St 2nd Fl N Las Vegas NV 89030").text
    == "12 COURT ST 2ND FL\nN LAS VEGAS NV 89030"
  expect real_size_usa().tidy("12 Elm St, 2nd Floor, #4, Salem MA 01970").text
    == "12 ELM ST 2ND FL # 4\nSALEM MA 01970"
}

test "a floor's number may be four characters long, even if FL is a region" {
  expect real_size_usa().tidy("12 Broadway Fl 10th Front Royal VA 22630").text
    == "12 BROADWAY FL 10TH\nFRONT ROYAL VA 22630"
}

test "a unit keeps its letters when another unit follows it" {
  unit = each("Apt 4 B", "Apt PH")
  expect real_size_usa().tidy("12 Main St, {unit}, Bldg 3, Salem MA 01970").text
    == "12 MAIN ST {unit.upper_ascii()} BLDG 3\nSALEM MA 01970"
}

// Each of these is plain to see, wherever it stands.
const plain_units = """
  APT 4|Apartment #4; APT B; # 7; STE 200|Suite No. 200; FL 2|Floor 2; FL 10TH|Floor 10th;
  FL 12-A|Floor 12-A; 2ND FL|2nd Floor; BLDG 3
  """

// These need a separator or another unit after them.
const lettered_units = "APT 4 B|Apartment 4 B; APT PH; BLDG AA|Building AA"

test "any units in any order get their standard lines and one key" (seed: u64) {
  var rng = random.new(seed)
  country = real_size_usa()
  units = "{plain_units}; {lettered_units}"
  for _ in 0..20 {
    expect_standard_lines(
      country,
      Form { lines: [[houses, streets, units, "; {units}", "; REAR"], [cities, states, codes]] },
      edit rng,
    )

    places = "N LAS VEGAS; FRONT ROYAL; SALEM"
    expect_same_key(
      country,
      Form { lines: [[houses, streets, "; {units}", plain_units], [places, states, codes]] },
      edit rng,
    )
  }
}

test "St isn't Saint before a number" {
  expect real_size_usa().tidy("12 Court St 4, Salem MA 01970").text
    == "12 COURT ST 4\nSALEM MA 01970"
  expect real_size_usa().tidy("12 North St B, Salem MA 01970").lines()[0].ends_with(" ST B")
}

test "a unit with no number is read wherever it stands among the units" (seed: u64) {
  var rng = random.new(seed)
  country = real_size_usa()
  bare = "REAR; UPPR|Upper; BSMT|Basement"
  next = "; APT 4; STE B|Suite B; APT PH; FRNT|Front; # 4|#4; 2ND FL|2nd Floor"
  for _ in 0..20 {
    line: List<Text> = [houses, "{streets}; LAKE RD|Lake Road", "; BLDG 3", bare, next]
    expect_standard_lines(country, Form { lines: [line, [cities, states, codes]] }, edit rng)

    untyped = Form { lines: [[houses, "E 5TH; NW 42ND", bare], [cities, states, codes]] }
    drawn = untyped.draw(edit rng)
    key = country.tidy(drawn.standard()).key
    address = country.tidy(drawn.typed([" ", ", "], [", "], edit rng))
    expect address.key == key and not address.doubts.has(:left_as_typed)
    expect address.words.first()?.label == :house_number
  }
}

fn locality_of(address: Address) -> List<Text> {
  words = address.words.filter(word => word.label is :city | :region | :postal_code)
  words.map(word => "{word.text}:{word.label.name}")
}

test "a line that isn't recognized leaves the city, region and code alone" (seed: u64) {
  var rng = random.new(seed)
  country = real_size_usa()
  for _ in 0..20 {
    street = Form { lines: [[houses, streets]] }.draw(edit rng).standard()
    whole = Form { lines: [[cities, "IL; FL; CT; NE; NY", codes]] }.draw(edit rng).standard()
    flat = one_of(["4", "4B", "4 B", "2º B"], edit rng)
    note = one_of(["Florida", "Puerto Rico", "OK", "ask for Virginia", "thanks"], edit rng)

    for place in [whole, "NEW YORK 10001", "WASHINGTON 20001"] {
      address = country.tidy("{street}, {flat}, {place}")
      expect locality_of(address) == locality_of(country.tidy("{street}, {place}"))
      expect address.doubts.has(:unrecognized(unicode.upper(flat)))
    }

    address = country.tidy("{street}, {whole}, {note}")
    expect locality_of(address) == locality_of(country.tidy("{street}, {whole}"))
    expect address.doubts.has(:unrecognized(note.upper_ascii()))
  }
}
