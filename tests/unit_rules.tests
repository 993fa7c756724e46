// Checks the rules for units on drawn addresses, with tables of a real size.

import random

import ./helpers/builders { items }
import ./helpers/choices { some_of }
import ./helpers/countries { real_size_usa }
import ./helpers/forms { Form, expect_same_key, expect_standard_lines }
import ./helpers/real_size_tables { real_size_tables }
import ./helpers/us_forms {
  real_size_form, us_bare_units, us_cities, us_codes, us_houses, us_open_streets, us_states,
  us_streets,
}

// Each of these is plain to see, wherever it stands.
const plain_units = """
  APT 4|Apartment #4; APT B; # 7; STE 200|Suite No. 200; FL 2|Floor 2; FL 10TH|Floor 10th;
  FL 12-A|Floor 12-A; 2ND FL|2nd Floor; BLDG 3
  """

// These need a separator or another unit after them.
const lettered_units = "APT 4 B|Apartment 4 B; APT PH; BLDG AA|Building AA"

test "any units in any order get their standard lines and one key" (seed: u64) {
  var rng = random.new(seed)
  country = real_size_usa()
  units = "{plain_units}; {lettered_units}"
  for _ in 0..20 {
    expect_standard_lines(
      country,
      Form {
        lines: [
          [us_houses, us_streets, units, "; {units}", "; REAR"],
          [us_cities, us_states, us_codes],
        ],
      },
      edit rng,
    )

    cities = "N LAS VEGAS; FRONT ROYAL; SALEM"
    expect_same_key(
      country,
      Form {
        lines: [[us_houses, us_streets, "; {units}", plain_units], [cities, us_states, us_codes]],
      },
      edit rng,
    )
  }
}

test "a unit with no number is read wherever it stands among the units" (seed: u64) {
  var rng = random.new(seed)
  country = real_size_usa()
  bare = "REAR; UPPR|Upper; BSMT|Basement"
  next = "; APT 4; STE B|Suite B; APT PH; FRNT|Front; # 4|#4; 2ND FL|2nd Floor"
  for _ in 0..20 {
    line: List<Text> = [us_houses, "{us_streets}; LAKE RD|Lake Road", "; BLDG 3", bare, next]
    expect_standard_lines(
      country,
      Form { lines: [line, [us_cities, us_states, us_codes]] },
      edit rng,
    )

    untyped = Form {
      lines: [[us_houses, "E 5TH; NW 42ND", bare], [us_cities, us_states, us_codes]],
    }

    drawn = untyped.draw(edit rng)
    key = country.tidy(drawn.standard()).key
    address = country.tidy(drawn.typed([" ", ", "], [", "], edit rng))
    expect address.key == key and not address.doubts.has(:left_as_typed)
    expect address.words.first()?.label == :house_number
  }
}

test "a unit with no number keeps its key whatever the commas" (seed: u64) {
  var rng = random.new(seed)
  country = real_size_usa()
  for choices in [us_streets, us_open_streets] {
    for _ in 0..20 {
      drawn = real_size_form(choices, us_bare_units).draw(edit rng)
      key = country.tidy(drawn.typed([", "], [", "], edit rng)).key
      expect country.tidy(drawn.typed([" ", ", "], [" ", ", "], edit rng)).key == key
    }
  }
}

test "a unit of two letters keeps its key whatever the commas, or brings a doubt" (seed: u64) {
  var rng = random.new(seed)
  country = real_size_usa()
  for _ in 0..40 {
    drawn = real_size_form("{us_streets}; {us_open_streets}", "APT PH|Apartment PH; UNIT LL")
      .draw(edit rng)
    key = country.tidy(drawn.typed([", "], [", "], edit rng)).key
    address = country.tidy(drawn.typed([" ", ", "], [" ", ", "], edit rng))
    if address.doubts.is_empty() { expect address.key == key }
  }
}

// Whether a phrase is a spelling in one of the rows that the caller supplied.
fn is_listed(rows: [List<Text>], phrase: Str) -> Bool {
  rows.any(row => row.any(spelling => spelling.upper_ascii() == phrase))
}

test "a unit or a box loses only a sign that stands before its number" (seed: u64) {
  var rng = random.new(seed)
  (country, tables) = (real_size_usa(), real_size_tables())
  words = items("Apt;Floor;Rear;PO Box;No;No.;#;4;2nd;B;PH;Salem;,", ';')
  for _ in 0..40 {
    jumble = some_of(words, 5, edit rng)
    address = country.tidy("12 Elm St {jumble.join(" ")}")
    for at, word in address.words {
      typed = word.typed.join(" ")
      has_number = address.words.get(at + 1)?.label is some(:unit_number | :box_number)
      spelling = if has_number { typed.trim_suffix(" #").trim_suffix(" NO") } else { typed }
      if word.label is :unit_word | :box_word and word.text != typed {
        expect is_listed(tables.unit_words + tables.box_words + [["#"]], spelling)
      }
    }
  }
}
