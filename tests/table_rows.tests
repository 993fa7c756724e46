// Checks that an address's answer doesn't depend on how the word tables were written.

import postal { Country, Tables }
import random

import ./helpers/answers { outcome }
import ./helpers/builders { in_us_order, place, rows }
import ./helpers/choices { one_of, with_some_commas }
import ./helpers/countries { box_and_flat_tables, box_and_flat_usa }

test "more spellings don't spoil addresses that don't use them" {
  var tables = box_and_flat_tables()
  tables.regions[3].push("New York State")
  tables.regions[4].push("Washington State")
  tables.directions += rows("NW, N.W.")

  (typed, start) = each(
    ("12 Main St, Port Washington 11050", "12 MAIN ST / PORT WA 11050; WASHINGTON was read as"),
    ("12 Main St, New York 10001", "12 MAIN ST / NEW YORK 10001"),
    ("12 Elm St NW Washington DC 20001", "12 ELM ST NW / WASHINGTON DC 20001"),
    ("12 Elm St, NW, Washington, DC 20001", "12 ELM ST NW / WASHINGTON DC 20001"),
  )

  expect in_us_order(tables).tidy(typed) == box_and_flat_usa().tidy(typed)
  expect outcome(in_us_order(tables), typed).starts_with(start)
}

// Some rows share a spelling with rows of other tables, or differ from one only in an accent.
fn tables_with_shared_spellings() -> Tables {
  Tables {
    ..box_and_flat_tables(),
    street_types: rows(
      "ST, Street, Str; MT, Mount; MTN, Mountain; RD PT, Rp, Rotary; CO, Côte; CTE, Côté"
    ),
    joined_street_types: ["Street"],
    name_prefixes: rows("Saint, St; Mont, Mtn, Mt"),
    regions: rows("MA, Massachusetts, Mass; NY, New York; WA, Washington; OH, Ohio"),
    places: [place("Mt Vernon", "NY", "10550")],
  }
}

const jumbled: List<List<Text>> = [
  ["12", "12 W", "12 Northwest", "PO Box 7", ""],
  ["Elm St", "Elm Street", "Elmstr", "Oak Mount", "Oak Rotary", "Oak Rp", "Oak Côté", "Broadway"],
  ["", "", "NW", "Northwest", "West", "Apt 4"],
  ["Salem", "Port Washington", "Mtn Vernon", "Bear Mountain", "St Louis", ""],
  ["MA", "Mass", "Massachusetts", "New York", "Washington", "Ohio", ""],
  ["10550", ""],
]

fn expect_same_answers(a: Country, b: Country, edit rng: random.Rng) {
  for _ in 0..15 {
    parts = jumbled.map(choices => one_of(choices, edit rng))
    typed = with_some_commas(parts, edit rng)
    expect (typed, a.tidy(typed)) == (typed, b.tidy(typed))
  }
}

// Deals each row's other spellings into up to three rows, and shuffles the spellings and the rows.
fn rewritten(table: [List<Text>], edit rng: random.Rng) -> List<List<Text>> {
  var all = List<List<Text>>()
  for row in table {
    var others = copy row[1..], split = List.filled(1 + rng.below(3), copy row[..1])
    rng.shuffle(edit others)
    for spelling in others { split[rng.below(split.size)].push(spelling) }
    all += split
  }

  rng.shuffle(edit all)
  all
}

test "splitting or reordering the rows changes no answer" (seed: u64) {
  var rng = random.new(seed)
  tables = tables_with_shared_spellings()
  other = Tables {
    ..tables,
    street_types: rewritten(tables.street_types, edit rng),
    directions: rewritten(tables.directions, edit rng),
    unit_words: rewritten(tables.unit_words, edit rng),
    box_words: rewritten(tables.box_words, edit rng),
    regions: rewritten(tables.regions, edit rng),
    name_prefixes: rewritten(tables.name_prefixes, edit rng),
  }

  expect_same_answers(in_us_order(tables), in_us_order(other), edit rng)
}

test "a longer spelling changes no address that doesn't use it" (seed: u64) {
  var rng = random.new(seed), tables = tables_with_shared_spellings()
  for edit row in tables.regions {
    form =
      one_of(["_ State", "State of _", "_-State", "Commonwealth of *", "The Great *"], edit rng)
    row.push(form.replace("_", row[1]).replace("*", row[0]))
  }

  tables.directions[1].push(one_of(["North-by-West", "Nord Ouest", "Northwest Quadrant"], edit rng))
  tables.street_types[2].push(one_of(["Mountains", "Mountain Pass"], edit rng))
  expect_same_answers(in_us_order(tables_with_shared_spellings()), in_us_order(tables), edit rng)
}
