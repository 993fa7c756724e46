// Checks the rules on jumbles of the words that are hardest to read, and on arbitrary text.

import postal { Country }
import random
import unicode

import ./helpers/builders { place }
import ./helpers/choices { some_of }
import ./helpers/countries { britain, france, hungary, spain, usa }
import ./helpers/places { britain_with, usa_with }

const listed_words = """
  St St. Street Ave Court Ct Park Rue Calle u N North East NE Apt Ste Fl Floor Upper # Box
  Washington Virginia West Nebraska USA France , , , - B ½ / |
  """

const kept_words = "Elm Salem Zoë bis 007 12 4B 5th 1/2 01238 0042 OX1 4AB"

fn jumble(edit rng: random.Rng) -> Text {
  words = "{listed_words} {kept_words}".words().map(word => copy word)
  some_of(words, 11, edit rng).join(" ")
}

fn digits(text: Str) -> List<Char> { text.chars.filter(unicode.is_digit).sorted() }

table digits_of_fraction(c: Char) -> Str {
  '¼'  => "14"
  '½'  => "12"
  '¾'  => "34"
  else => ""
}

fn expect_rules_hold(country: Country, typed: Str) {
  once = country.tidy(typed)
  twice = country.tidy(once.text)
  expect twice.lines() == once.lines() and twice.key == once.key

  expect digits(once.text) == digits(typed)

  // The key writes out the fractions of houses and units, and has no other new digit.
  numbers = once.words.filter(word => word.label is :house_number | :unit_number)
  fractions = numbers.flat_map(word => word.text.chars.map(c => copy digits_of_fraction(c)))
  expect digits(once.key) == digits(typed + fractions.join(""))

  labels = once.words.map(word => word.label)
  expect labels.has(:street_name) or not labels.has(:street_type)

  for word in unicode.upper(kept_words).words() {
    times_typed = unicode.upper(typed).words().list().count(each => each == word)
    expect unicode.upper(once.text).count(word) >= times_typed

    // The counts of digits above can't tell 0042 from 4200.
    if not digits(word).is_empty() { expect once.key.count(word) >= times_typed }
  }
}

test "the rules hold for jumbled words" (seed: u64) {
  var rng = random.new(seed)
  for country in [usa(), britain(), france(), spain(), hungary()] {
    for _ in 0..10 { expect_rules_hold(country, jumble(edit rng)) }
  }
}

test "the rules hold for jumbled words when some of them spell places" (seed: u64) {
  var rng = random.new(seed)
  countries = [
    usa_with([place("Salem, Park, North East", "NE", "01238"), place("Washington", none, "")]),
    britain_with([place("Salem, West Park", none, "OX1")]),
  ]

  for country in countries {
    for _ in 0..10 { expect_rules_hold(country, jumble(edit rng)) }
  }
}

test "the rules hold for any text" (typed: Text) {
  for country in [usa(), spain()] { expect_rules_hold(country, typed) }
}

test "an address whose standard form would be misread is left as typed" {
  // The last number is taken for the postal code and moved to the front, time after time.
  address = france().tidy("3 rue Cler, 0042 Paris 01238")
  expect address.text == "3 rue Cler, 0042 Paris 01238" and address.doubts.has(:left_as_typed)
}

test "the rules hold for a very long text" {
  expect_rules_hold(usa(), "12 " + each("St ", "Apt 4B, ", "01238 ", "CT, ", "#").repeat(500))
}
