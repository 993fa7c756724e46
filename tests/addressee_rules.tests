// Checks the rules for the addressee on drawn addresses, in several line orders.

import postal { Address, Country, Part, Tables }
import random
import unicode

import ./helpers/choices { one_of, some_of, with_some_commas }
import ./helpers/forms { Form }
import ./helpers/places { us_places, us_tables_with_places }

type Custom { line_order: List<List<Part>>, form: Form }

// With the city first, only a postal code or a region before it tells it from an addressee.
fn customs() -> List<Custom> {
  (house, street, unit) = ("12; 012; 12B", "MAIN ST|Main Street; N ELM DR", "; APT 4; APT B")
  (city, region, code) = ("SALEM", "MA|Massachusetts", "01970; 01971")
  [
    Custom {
      line_order: [[:house_number, :street, :unit], [:box], [:city, :region, :postal_code]],
      form: Form { lines: [[house, street, unit], ["; PO BOX 7"], [city, region, code]] },
    },
    Custom {
      line_order: [[:unit], [:house_number, :street], [:city], [:postal_code]],
      form: Form { lines: [[unit], [house, street], [city], [code]] },
    },
    Custom {
      line_order: [[:street, :house_number], [:postal_code, :city]],
      form: Form { lines: [[unit], [street, house], [code, city]] },
    },
    Custom {
      line_order: [[:postal_code], [:region, :city], [:street, :house_number, :unit]],
      form: Form { lines: [[code], [region, city], [street, house, unit]] },
    },
    Custom {
      line_order: [[:city, :region], [:street, :house_number], [:postal_code]],
      form: Form { lines: [[city, region], [street, house], [code]] },
    },
  ]
}

// Returns the country with the setting on, and then with it off.
fn countries(line_order: [List<Part>], has_places: Bool) -> (Country, Country) {
  tables = us_tables_with_places(if has_places { us_places() } else { [] })
  (
    Country(Tables { ..tables, key_ignores_addressee: true }, line_order),
    Country(tables, line_order),
  )
}

const names: List<Text> = ["ANN LEE", "C/O ZOË O'HARA", "ACME CORP", "ATTN J R"]

test "an address has its own key under any addressee, who is still printed" (seed: u64) {
  var rng = random.new(seed)
  for custom in customs() {
    (ignoring, counting) = countries(custom.line_order, rng.below(2) == 0)
    for _ in 0..5 {
      addressee = some_of(names, 3, edit rng)
      alone = custom.form.draw(edit rng).typed([" "], [", ", "\n"], edit rng)
      typed = (addressee + [alone]).join(one_of([", ", "\n", " | "], edit rng))
      (address, expected) = (ignoring.tidy(typed), counting.tidy(alone))
      expect (typed, address.key) == (typed, expected.key)
      expect (typed, address.text) == (typed, (addressee + [expected.text]).join("\n"))
    }
  }
}

const jumbled: List<Text> = [
  "Ann Lee", "Spring Lake", "Studio 54", "12", "4B", "13 Main St", "Main St", "Main St 5",
  "Broadway", "Salem", "MA", "Massachusetts", "01970", "Apt 6", "Rear", "PO Box 7", "N", "St",
  "No. 14", "Elm7", "Haus ٤", "Garden Apartment", "(by 44th St)",
]

fn numbers_in(key: Str) -> List<Str> {
  key.words().filter(term => term.chars.any(unicode.is_digit))
}

fn expect_rules_hold(ignoring: Country, counting: Country, typed: Str) {
  (address, counted) = (ignoring.tidy(typed), counting.tidy(typed))
  expect (typed, address) == (typed, Address { ..counted, key: address.key })

  again = ignoring.tidy(address.text)
  expect (typed, again.text, again.key) == (typed, address.text, address.key)

  expect (typed, numbers_in(address.key)) == (typed, numbers_in(counted.key))
  expect (typed, address.key.count("APT")) == (typed, counted.key.count("APT"))

  has_door = again.words.any(word => word.label is :house_number | :box_number)
  if again.words.first()?.label != :unrecognized or not has_door {
    expect (typed, address.key) == (typed, counted.key)
  }

  for word in address.words {
    if word.label is :house_number | :unit_number | :box_number | :postal_code {
      expect (typed, address.key.replace(" ", "").contains(word.text.replace(" ", "")))
        == (typed, true)
    }
  }
}

test "only the key changes, it keeps the door's numbers, and tidying again keeps it" (seed: u64) {
  var rng = random.new(seed)
  for custom in customs() {
    (ignoring, counting) = countries(custom.line_order, rng.below(2) == 0)
    for _ in 0..10 {
      words = some_of(jumbled, 6, edit rng)
      expect_rules_hold(ignoring, counting, with_some_commas(words, edit rng))
    }
  }
}
