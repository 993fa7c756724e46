import postal { Country }
import random

import ./helpers/answers { doubt_sentences, doubted, labeled, mailed }
import ./helpers/choices { one_of }
import ./helpers/countries { ambiguous_cities_tables, ambiguous_cities_usa, usa }
import ./helpers/forms { Form }
import ./helpers/us_forms { ambiguous_cities_form, typed_somehow }

test "a code that has lost its zero keeps its city and region" {
  country = ambiguous_cities_usa()
  typed = "12 Main St, Salem, {each("MA", "Massachusetts")} 1970"

  expect mailed(country, typed) == "12 MAIN ST / SALEM MA 1970"
  expect labeled(country, typed, :city) == "SALEM"
  expect labeled(country, typed, :region) == "MA"
  expect labeled(country, typed, :postal_code) == "1970"
  expect doubted(country, typed) == "1970 fits none of the postal code patterns"
  expect country.tidy(typed).key == country.tidy("12 Main St, Salem, MA 1970").key
  expect country.tidy(typed).key != country.tidy("12 Main St, Salem, MA 01970").key
}

test "a mistyped code may follow a region that's also a type or a unit word" {
  (typed, locality, code) = each(
    ("12 Main St Hartford CT 6101", "HARTFORD CT", "6101"),
    ("12 Main St, Miami, FL 33101-123", "MIAMI FL", "33101-123"),
  )

  expect mailed(ambiguous_cities_usa(), typed) == "12 MAIN ST / {locality} {code}"
  expect doubt_sentences(ambiguous_cities_usa().tidy(typed))
    .has("{code} fits none of the postal code patterns")
}

test "a number that follows no region isn't a code" {
  typed = each("12 Oak Ct 1203", "12 Main St Fl 2")
  expect mailed(ambiguous_cities_usa(), typed) == typed.upper_ascii()
  expect labeled(ambiguous_cities_usa(), typed, each(:region, :postal_code)) == ""
}

fn code_in(typed: Str) -> Text { labeled(ambiguous_cities_usa(), typed, :postal_code) }

test code_in {
  "12 Main St, Salem, MA, 1970"           => "1970"
  "Apt 4, 12345 Broadway, Salem MA 1970"  => "1970"
  "12 Main St, Salem 01970 MA 1970"       => "01970"
  "12 Main St, Salem MA 01970 1234"       => "01970-1234"
  "12 Main St, Salem MA 970"              => ""
  "12 Main St, Salem MA 9-70"             => ""
  "12 Main St, Salem MA 1970B"            => ""
  "12 Main St, Salem MA 978-555-0100"     => ""
  "12 Main St, Salem MA 1970, ring twice" => ""
  "12 Main St, MA, Salem 1970"            => ""
}

test "a mistyped code is only read where the line order puts it just after the region" {
  country = Country(ambiguous_cities_tables(), [
    [:house_number, :street],
    each(
      [:city, :postal_code, :region],
      [:region, :city, :postal_code],
      [:city, :region, :country],
    ),
  ])

  expect labeled(country, "12 Main St, Salem, MA 1970", :postal_code) == ""
}

test "a mistyped code after a region is read as a valid one would be, and reported" (seed: u64) {
  var rng = random.new(seed)
  form = Form { lines: ambiguous_cities_form().lines[..4] + [["_; _ USA; _, USA"]] }
  for country in [ambiguous_cities_usa(), usa()] {
    for _ in 0..10 {
      typed = typed_somehow(form.draw(edit rng), edit rng)
      code = one_of(["1970", "0042", "019700", "1970-1234", "01970-123", "0197012345"], edit rng)
      valid = country.tidy(typed.replace("_", "99999"))
      mistyped = country.tidy(typed.replace("_", code))

      if valid.doubts.has(:missing(:region)) {
        expect not mistyped.words.any(word => word.label == :postal_code and word.text == code)
        continue
      }

      expect mistyped.text == valid.text.replace("99999", code)
      expect mistyped.key == valid.key.replace("99999", code)
      expect mistyped.words.map(word => word.label) == valid.words.map(word => word.label)
      expect doubt_sentences(mistyped).sorted()
        == (doubt_sentences(valid) + ["{code} fits none of the postal code patterns"]).sorted()

      again = country.tidy(mistyped.text)
      expect again.text == mistyped.text and again.key == mistyped.key
    }
  }
}
