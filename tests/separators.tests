import postal { Country }
import random

import ./abroad { all_abroad }
import ./helpers/countries { ambiguous_cities_usa, spain, unambiguous_usa }
import ./helpers/us_forms { ambiguous_cities_form, typed_somehow }

test "bars, bullets, and middle dots or slashes between spaces separate parts" {
  address = unambiguous_usa().tidy(
    each(
      "12 Elm St | Apt 4 | Salem, MA 01970",
      "12 Elm St|Apt 4|Salem|MA|01970",
      "12 Elm St • Apt 4 • Salem, MA 01970",
      "12 Elm St · Apt 4 · Salem, MA 01970",
      "12 Elm St / Apt 4 / Salem / MA / 01970",
    )
  )

  expect address.text == "12 ELM ST APT 4\nSALEM MA 01970" and address.doubts == []
  expect address.key == unambiguous_usa().tidy("12 Elm St, Apt 4, Salem, MA 01970").key
}

fn first_line(start: Str) -> Text {
  unambiguous_usa().tidy("{start}, Salem, MA 01970").lines()[0]
}

test first_line {
  "4 / 12 Elm St"         => "4 / 12 ELM ST"
  "12 Elm St Apt 4/5"     => "12 ELM ST APT 4/5"
  "12 Paral·lel St"       => "12 PARAL·LEL ST"
  "c/o Acme, 12 Elm St"   => "C/O ACME"
  "c / o Acme, 12 Elm St" => "C / O ACME"
}

test "an address reads the same with other separators in place of its commas" (seed: u64) {
  var rng = random.new(seed)
  var samples = List<(Country, Text)>()
  drawn = ambiguous_cities_form().draw(edit rng)
  samples.push((ambiguous_cities_usa(), typed_somehow(drawn, edit rng)))
  for abroad in all_abroad() {
    samples.push((abroad.country, abroad.form.draw(edit rng).typed([" ", ", "], [", "], edit rng)))
  }

  for (country, typed) in samples {
    address = country.tidy(typed)
    for mark in ["|", " | ", "•", " • ", " · ", "\u{a0}·\t"] {
      expect country.tidy(typed.replace(", ", mark)) == address
    }
  }
}

test "bars or bullets in place of commas never change the key of any text" (parts: List<Text>) {
  country = unambiguous_usa()
  key = country.tidy(parts.join(",")).key
  for mark in ["|", "•"] { expect country.tidy(parts.join(mark)).key == key }
}

test "a slash between spaces is a comma, unless it's between two numbers or two lone letters" {
  country = unambiguous_usa()
  kinds = [("number", "4 012B 2nd 4½ ½ ٤"), ("letter", "c É o."), ("word", "Elm N.W. Apt ,")]
  (left_kind, lefts) = each(kinds)
  (right_kind, rights) = each(kinds)
  for left in lefts.words() {
    for right in rights.words() {
      words = country.tidy("Acme {left} /  {right} Oak").words
      if left_kind == right_kind and left_kind != "word" {
        expect words.any(word => word.typed.has("/"))
      } else {
        expect words == country.tidy("Acme {left}, {right} Oak").words
      }
    }
  }
}

test "a slash or a middle dot stays if it touches a word" {
  mark = each("/", "·")
  typed = each("Elm_Oak", "Elm_ Oak", "Elm _Oak").replace("_", mark)
  expect unambiguous_usa().tidy(typed).key.contains(mark)
}

test "a dropped period or another separator counts as a space beside a slash or a middle dot" {
  mark = each("/", "·")
  gap = each("._ ", "\"_ ", " _\n", "\n _ ", " _, ", " _ | ").replace("_", mark)
  expect unambiguous_usa().tidy("12 Elm St{gap}Salem") == unambiguous_usa().tidy("12 Elm St, Salem")
}

test "the slash of an abbreviation such as C./ isn't a separator" {
  expect spain().tidy("C./ Mayor 12").text == "CALLE MAYOR 12"
}

test "a slash that stays may be mailed at the start of a line" {
  expect unambiguous_usa().tidy("Apt 4 / 12 Elm St, Salem").text == "12 ELM ST APT 4\n/\nSALEM"
  expect unambiguous_usa().tidy("12 Elm St Apt 4 / 5, Salem").text == "12 ELM ST APT 4\n/ 5\nSALEM"
}
