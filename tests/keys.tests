import postal { Country, Tables }
import random
import unicode

import ./helpers/builders { items }
import ./helpers/choices { one_of, some_of }
import ./helpers/countries { ambiguous_cities_usa, france, spain, usa }
import ./helpers/us_forms { ambiguous_cities_form, typed_somehow }

fn is_same(a: Str, b: Str) -> Bool { usa().tidy(a).key == usa().tidy(b).key }

test "the key is the standard words, in the order of the mailing lines" {
  expect usa().tidy("012 North Main Street,\nSalem").key == "012 N MAIN ST SALEM"
  expect spain().tidy("Avenida de América, 12 b, León").key == "AVDA DE AMERICA 12B LEON"
  expect france().tidy("3 r. St-Denis").key == "3 RUE SAINT DENIS"
}

test "ways of typing one address match" {
  expect is_same("12 O’Hara St., Winston-Salem", "12 ohara street\nwinston salem")
  expect is_same("12-B Cañon Rd", "12b Canon Road")
  expect is_same("Rose Ct, 12 Main St", "Rose Court, 12 Main St")
  expect is_same("12 Ct St", "12 Court Street")
  expect is_same("12 Old St Charles Rd", "12 Old Saint Charles Road")
}

// The claims only count 0 to 9 as digits.
test "the key keeps the digits of other scripts in order" {
  expect usa().tidy("٠١٢ Main St Apt ०४-B, Salem").key == "٠١٢ MAIN ST SALEM # ०४B"
}

test "different addresses don't" {
  expect not is_same("012 Main St", "12 Main St")
  expect not is_same("12-14 Main St", "1214 Main St")
  expect not is_same("1 1/2 Main St", "11/2 Main St")
  expect not is_same("1 23rd St", "12 3rd St")
  expect not is_same("12E Main St", "12 E Main St")
  expect not is_same("12 Main St Floor -1", "12 Main St Floor 1")
  expect not is_same("12 N St", "12 North St")
  expect not is_same("12 N Avenue Oak Park IL", "12 North Avenue Oak Park IL")
  expect not is_same("12 Avenue N Troy", "12 Avenue North Troy")
  expect not is_same("12 N Main St", "12 Main St N")
  expect not is_same("12 Main St", "Garden Cottage, 12 Main St")
  expect not is_same("12 कुल Rd", "12 कल Rd")
}

test "a range that's typed with two hyphens is still a range" {
  expect not is_same("12--14 Main St", "1214 Main St")
  expect not is_same("12 Main St Apt 1--2", "12 Main St Apt 12")
  expect is_same("12--14 Main St", "12-14 Main St")
}

test "the key ignores a number's accents, a capital ß and any kind of apostrophe" {
  expect is_same("12 rue du 2ème RIMA", "12 rue du 2eme RIMA")
  expect is_same("12 GROẞE Rd", "12 Große Rd")
  expect is_same("12 O{each("´", "`", "ʼ", "ʻ")}Hara St", "12 O'Hara St")
}

test "the key ignores the invisible marks around pasted text" {
  expect is_same("\u{2066}12 Main St, Troy NY 12180\u{2069}", "12 Main St, Troy NY 12180")
}

test "no letter's case shows in the key" {
  set_time_limit(120s)
  country = france()
  for code in 0x80..0x11_0000 {
    c = Char.of(u32(code)) else continue
    if unicode.lower_char(c) != c {
      expect country.tidy("1 a{c}z").key == country.tidy("1 a{unicode.lower_char(c)}z").key
    }
  }
}

test "no mark that only guides a text's direction or its line breaks shows in the key" {
  directions = "\u{61c}\u{200e}\u{200f}\u{202a}\u{202b}\u{202c}\u{202d}\u{202e}"
  isolates = "\u{2066}\u{2067}\u{2068}\u{2069}"
  line_breaks = "\u{ad}\u{200b}\u{2060}\u{feff}"
  typed = "12 Main St, Troy NY 12180"
  for mark in "{directions}{isolates}{line_breaks}".chars {
    for at in 0..=typed.size { expect is_same("{typed[..at]}{mark}{typed[at..]}", typed) }
  }
}

fn digit_groups(text: Str) -> List<Text> {
  groups = text.char_list().split_where(c => not c.is_digit())
  groups.filter(group => not group.is_empty()).map(group => Text.from_chars(group)).sorted()
}

test "digits that were typed apart are never run together" {
  country = usa()
  marks = " -–—#.:/'’\"(,".char_list().map(c => "{c}")
  for gap in marks + marks.flat_map(a => marks.map(b => a + b)) + ["---", " - ", "-#-"] {
    for template in ["_ Main St", "7 Main St Apt _", "7 Hwy _", "PO Box _", "Gate _, 7 Main St"] {
      typed = "{template.replace("_", "12{gap}14")}, Troy"
      address = country.tidy(typed)
      expect digit_groups(address.text) == digit_groups(typed)
      expect digit_groups(address.key) == digit_groups(typed)
    }
  }
}

fn key_of(typed: Str) -> Text { ambiguous_cities_usa().tidy(typed).key }

test "a comma before the city doesn't change the key" {
  expect key_of("12 Oak Street Lake Forest IL 60045")
    == key_of("12 Oak Street, Lake Forest IL 60045")
  expect key_of("1600 Amphitheatre Parkway Mountain View CA 94043")
    == key_of("1600 Amphitheatre Parkway, Mountain View CA 94043")
  expect key_of("12 Maple Grove St Salem MA 01970")
    == key_of("12 Maple Grove Street, Salem, MA 01970")
  expect key_of("1600 Maple Rd North Billings MT 59101")
    == key_of("1600 Maple Rd North, Billings, MT 59101")
}

test "a direction in a city's name matches its other spellings, but is printed as typed" {
  short = ambiguous_cities_usa().tidy("100 Main St, N. Las Vegas, NV 89030")
  long = ambiguous_cities_usa().tidy("100 Main St, North Las Vegas, NV 89030")

  expect short.key == long.key
  expect short.key != key_of("100 Main St, Las Vegas, NV 89030")
  expect short.text == "100 MAIN ST\nN LAS VEGAS NV 89030"
  expect long.text == "100 MAIN ST\nNORTH LAS VEGAS NV 89030"
}

test "a unit that's typed in its standard form matches even if it's read as part of the city" {
  start = "12 {each("Main St", "Maple Grove Rd")} {each("Rear", "Apt PH", "Apt 4 Rear")}"
  end = "{each("Salem", "N Las Vegas")} NV 89030"
  expect key_of("{start} {end}") == key_of("{start}, {end}")
}

test "a street that may be named after a direction keeps its key or brings a doubt" {
  street = each("North St", "N Street", "E North Road", "North Lake Shore Road")
  city = each("Salem", "Lake Forest", "St Louis", "North Las Vegas")
  address = ambiguous_cities_usa().tidy("12 {street} {city} IL 60045")
  expect address.key == key_of("12 {street}, {city}, IL 60045") or not address.doubts.is_empty()
}

test "two whole addresses share a key just when they're the same address" (seed: u64) {
  var rng = random.new(seed)
  (country, form) = (ambiguous_cities_usa(), ambiguous_cities_form())
  for _ in 0..5 {
    address = form.draw(edit rng)
    key = country.tidy(typed_somehow(address, edit rng)).key
    for at, part in form.draw(edit rng).parts {
      var other = copy address
      other.parts[at] = part
      expect (country.tidy(typed_somehow(other, edit rng)).key == key) == (other == address)
    }
  }
}

// These have long standard forms, phrases, an accent, and spellings that two tables share.
fn tangled_tables() -> Tables {
  Tables {
    street_types: [
      ["Street", "St"],
      ["RD", "Road"],
      ["SVRD", "Service Road"],
      ["ALL", "Allée"],
      ["MTN", "Mt"],
      ["MNT", "Mount"],
    ],
    directions: [["North", "N"], ["E", "East"], ["NE", "North East"]],
    name_prefixes: [["Saint", "St"], ["Mount", "Mt"]],
    unit_words: [["APT"]],
    box_words: [["BOX"]],
  }
}

test "the key is the same wherever the street ends and the city begins" (seed: u64) {
  var rng = random.new(seed)
  words = items("Oak St Street Saint Road Service Allée Mt Mount N North East NE", ' ')
  no_box_line =
    Country(tangled_tables(), [[:house_number, :street, :unit], [:city, :region, :postal_code]])
  code_first = Country(tangled_tables(), [[:house_number, :street], [:box], [:postal_code, :city]])

  for country in [usa(), no_box_line, code_first] {
    start = one_of(["12 Elm", "Apt 4, 12 Elm", "Box 7, 12 Elm"], edit rng)
    name = some_of(words, 5, edit rng)
    key = country.tidy("{start} {name.join(" ")} 01970").key
    for at in 0..=name.size {
      expect country.tidy("{start} {name[..at].join(" ")}, {name[at..].join(" ")} 01970").key == key
    }
  }
}
