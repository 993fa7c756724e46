// Checks the rules on drawn whole addresses of countries other than the US.

import postal { Country, Tables }
import random
import unicode

import ./helpers/answers { mailed }
import ./helpers/builders { in_us_order, rows }
import ./helpers/countries { real_size_usa }
import ./helpers/forms {
  DrawnPart, Form, expect_neighbors_differ, expect_same_key, expect_standard_lines,
}
import ./helpers/real_size_tables { real_size_tables }

pub data Abroad { country: Country, form: Form }

const houses = "12; 012; 120; 1234; 12B"

fn canada() -> Abroad {
  tables = Tables {
    ..real_size_tables(),
    regions: rows("ON, Ontario; PE, Prince Edward Island; QC, Québec"),
    country_names: ["Canada"],
    postal_codes: ["A9A 9A9"],
  }

  streets = """
    KING ST W|King Street West; SPRING GARDEN RD|Spring Garden Road; QUEENS QUAY;
    17TH AVE SW|17th Avenue Southwest; SAINT CLAIR AVE E|St Clair Avenue East
    """

  cities = "OTTAWA; NIAGARA FALLS; NORTH BAY; SAINT JOHN'S|St. John’s; QUÉBEC; RICHMOND HILL"
  regions = "ON|Ontario; PE|Prince Edward Island; QC|Québec"
  codes = "K1A 0B1|K1A0B1|K1A-0B1; K1B 0A1; N0E 1S0"
  Abroad {
    country: in_us_order(tables),
    form: Form {
      lines: [[houses, streets, "; APT 4; STE 200|Suite 200"], [cities, regions, codes]],
    },
  }
}

fn britain() -> Abroad {
  tables = Tables {
    street_types: rows("Street, St; Road, Rd; Lane, Ln; Close, Cl; Hill; Park; Green; Wells"),
    directions: rows("North, N; South, S; East, E; West, W"),
    unit_words: rows("Flat; Unit; Floor; Room, Rm; Basement, Bsmt"),
    postal_codes: ["A9 9AA", "A99 9AA", "A9A 9AA", "AA9 9AA", "AA99 9AA", "AA9A 9AA"],
  }

  streets = """
    HIGH STREET|High St; PARK LANE|Park Ln; SAINT JOHN'S ROAD|St John's Rd; HILL CLOSE; THE GREEN;
    KINGSWAY; CHURCH ROAD SOUTH|Church Rd S
    """

  units = "; FLAT 4; FLAT B; UNIT 12; 2ND FLOOR; BASEMENT|Bsmt"
  cities = "OXFORD; SAINT ALBANS|St Albans; BURGESS HILL; TUNBRIDGE WELLS; WEST BROMWICH"
  codes = "OX1 4AB|OX14AB; OX1 4BA; N1 9GU; SW1A 1AA|SW1A1AA; RM1 2AB|RM12AB; E1 6AN"
  Abroad {
    country: Country(tables, [[:unit], [:house_number, :street], [:city], [:postal_code]]),
    form: Form { lines: [[units], [houses, streets], [cities], [codes]] },
  }
}

const french_streets = """
  RUE CLER|r. Cler; BD SAINT MICHEL|boulevard St Michel; RUE DU PORT; AV DE FRANCE;
  PL DU 8 MAI 1945|Place du 8 Mai 1945; RPT DES CHAMPS-ÉLYSÉES|rond point des Champs-Élysées
  """

fn france(house_numbers: Str, streets: Str) -> Abroad {
  tables = Tables {
    street_types: rows("RUE, R; AV, Avenue; BD, Boulevard; PL, Place; PORT; PONT; RPT, Rond Point"),
    unit_words: rows("APP, Appartement; BAT, Bâtiment; ETG, Étage"),
    country_names: ["France"],
    postal_codes: ["99999"],
    type_position: :before_name,
  }

  units = "; APP 4|Appartement 4; BAT B APP 4|Bâtiment B, Appartement 4; 2ÈME ETG|2ème étage"
  cities = "PARIS; SAINT DENIS|St Denis; PONT AUDEMER; LE PORT; PARIS CEDEX 07"
  Abroad {
    country: Country(tables, [[:unit], [:house_number, :street], [:postal_code, :city]]),
    form: Form { lines: [[units], [house_numbers, streets], ["75007; 07500", cities]] },
  }
}

fn spain() -> Abroad {
  tables = Tables {
    street_types: rows("CALLE, C/; VIA, Vía; PZA, Plaza; RDA, Ronda; PTO, Puerto"),
    unit_words: rows("PISO; PTA, Puerta; BAJO, Bj"),
    regions: rows("Madrid; Málaga, Malaga; León"),
    postal_codes: ["99999"],
    type_position: :before_name,
  }

  streets = """
    CALLE MAYOR|C/ Mayor; CALLE 2 DE MAYO; GRAN VIA|Gran Vía; PZA DEL PUERTO|Plaza del Puerto;
    CALLE LEÓN; CALLE PUERTA DEL SOL
    """

  units = "; PISO 2; PISO 2 PTA B|Piso 2, Puerta B; BAJO|Bj"
  cities = "GETAFE; MADRID; RONDA; PUERTO REAL"
  Abroad {
    country: Country(tables, [[:street, :house_number, :unit], [:postal_code, :city], [:region]]),
    form: Form {
      lines: [[streets, houses, units], ["28013; 08001", cities], ["MADRID; MÁLAGA|Malaga"]],
    },
  }
}

fn hungary() -> Abroad {
  tables = Tables {
    street_types: rows("UTCA, u; KÖRÚT, krt; TÉR"),
    unit_words: rows("EM, emelet"),
    postal_codes: ["9999"],
  }

  streets = "VÁCI UTCA|Váci u.; ERZSÉBET KÖRÚT|Erzsébet krt.; HŐSÖK TERE; MÁRCIUS 15 TÉR"
  Abroad {
    country: Country(tables, [[:city], [:street, :house_number, :unit], [:postal_code]]),
    form: Form {
      lines: [["BUDAPEST; GYŐR"], [streets, "12; 012; 12/B", "; EM 2|emelet 2"], ["1052; 9021"]],
    },
  }
}

pub fn all_abroad() -> List<Abroad> {
  [
    canada(),
    britain(),
    france("{houses}; 12 BIS", french_streets),
    france(houses, "GRANDE RUE"),
    spain(),
    hungary(),
  ]
}

test "a unit with no number may follow a house number that comes after its street" {
  expect mailed(spain().country, "Calle Mayor 12{each(" ", ", ")}Bj, 28013 Getafe")
    == "CALLE MAYOR 12 BAJO / 28013 GETAFE"
}

test "a postal code after 2ème étage isn't the floor's number" {
  expect mailed(france(houses, french_streets).country, "12 rue Cler 2ème étage 75007 Paris")
    == "2ÈME ETG / 12 RUE CLER / 75007 PARIS"
}

test "a word from a table is known without its accents" {
  key = canada().country.tidy("12 King St, Montréal, Québec H2X 1Y4").key
  expect canada().country.tidy("12 King St, Montreal, Quebec H2X 1Y4").key == key
  expect mailed(france(houses, "").country, "12 rue Cler, etage 2, 75007 Paris")
    == "ETG 2 / 12 RUE CLER / 75007 PARIS"
}

test "a street may be named by a plain number, but a comma before that brings a doubt" {
  country = canada().country
  expect mailed(country, "012 17 Avenue SW, Ottawa") == "012 17 AVE SW / OTTAWA"

  // It has the same shape as "4, 12 Main St", where 4 isn't the house number.
  expect country.tidy("012, 17 Avenue SW, Ottawa").doubts.has(:unrecognized("012"))
}

test "a comma may part a house number's suffix from a street that begins with its type" {
  country = france(houses, french_streets).country
  expect mailed(country, "12 bis, rue Cler, 75007 Paris") == "12 BIS RUE CLER / 75007 PARIS"

  // With no type next, only its length would tell bis from the La of "12 La Grande Rue".
  expect country.tidy("12 bis, Grande Rue, 75007 Paris").doubts.has(:unrecognized("GRANDE RUE"))
}

test "an address with its lines marked gets its standard lines and one key" (seed: u64) {
  var rng = random.new(seed)
  for abroad in all_abroad() {
    for _ in 0..10 { expect_standard_lines(abroad.country, abroad.form, edit rng) }
  }
}

test "a whole unit and the postal code after it need no comma between them" {
  (country, street, units, city) = each(
    (france(houses, "").country, "12 rue Cler", "App 4; Bat B; App 4 B; 1er étage", " Paris"),
    (spain().country, "Calle Mayor 12", "Piso 2; Puerta B; Piso 2 B; 2do piso", " Getafe"),
    (
      real_size_usa(),
      "12 Main St",
      "Apt 4; Apt B; Apt 4 B; Apt PH; Apt NE; Unit FL; 2nd Floor",
      "",
    ),
  )

  for unit in units.split(';') {
    address = country.tidy("{street} {unit} 75007{city}")
    with_commas = country.tidy("{street}, {unit}, 75007{city}")
    expect address.text == with_commas.text and address.key == with_commas.key
    expect address.words.any(word => word.label == :postal_code and word.text == "75007")
  }
}

test "an address with no commas keeps its key" (seed: u64) {
  var rng = random.new(seed)
  for abroad in all_abroad() {
    for _ in 0..10 { expect_same_key(abroad.country, abroad.form, edit rng) }
  }
}

test "typing the country's name doesn't change an address's key" (seed: u64) {
  var rng = random.new(seed)
  for (abroad, name) in [(france(houses, french_streets), "France"), (canada(), "Canada")] {
    for _ in 0..10 {
      var drawn = abroad.form.draw(edit rng)
      key = abroad.country.tidy(drawn.standard()).key

      // It may come last, or between a region and a final postal code.
      at = drawn.parts.size - if name == "Canada" { rng.below(2) } else { 0 }
      drawn.parts.insert(at, DrawnPart { spellings: [name], line: 9 })
      address = abroad.country.tidy(drawn.typed([" "], [" ", ", "], edit rng))
      expect address.key == key and not address.doubts.has(:left_as_typed)
    }
  }
}

test "leaving out accents, or adding them, doesn't change an address's key" (seed: u64) {
  var rng = random.new(seed)
  for abroad in all_abroad() {
    for _ in 0..10 {
      typed = abroad.form.draw(edit rng).typed([" "], [", "], edit rng)
      plain = Text.from_chars(unicode.nfd(typed).chars.filter(c => c.utf8_size() != 2))
      key = abroad.country.tidy(typed).key
      expect abroad.country.tidy(plain).key == key
      expect abroad.country.tidy(plain.replace("on", "ôn")).key == key
    }
  }
}

test "changing any one part of an address changes its key" (seed: u64) {
  var rng = random.new(seed)
  for abroad in all_abroad() {
    expect_neighbors_differ(abroad.country, abroad.form, edit rng)
  }
}
