// Draws whole addresses, for any line order, and types them as people do.

import postal { Country }
import random

import ./builders { items }
import ./choices { one_of }

// Each line lists its parts. A part is its choices with semicolons between them, and a choice is a
// standard form and then the other ways to type it, with bars between them. A choice may be blank.
pub data Form { lines: List<List<Text>> }

// An address, which is one choice for each part.
pub data Drawn { parts: List<DrawnPart> }
pub data DrawnPart { spellings: List<Text>, line: Int }

fn DrawnPart.is_blank(self) -> Bool { @spellings == [""] }

pub fn Form.draw(self, edit rng: random.Rng) -> Drawn {
  var parts = List<DrawnPart>()
  for line, choices_of_parts in @lines {
    for choices in choices_of_parts {
      choice = one_of(items(choices, ';'), edit rng)
      parts.push(DrawnPart { spellings: items(choice, '|'), line })
    }
  }

  Drawn { parts }
}

pub fn Drawn.standard(self) -> Text {
  @parts
    .filter(part => not part.is_blank())
    .chunks_by(part => part.line)
    .map(line => line.map(part => part.spellings[0]).join(" "))
    .join("\n")
}

// Uses any spelling of each part, and puts none, some or all of them in small letters. Parts on one
// line get one of `within_line` between them, and lines get one of `between_lines`. A separator is
// sometimes typed after a blank part too, or after the last.
pub fn Drawn.typed(self, within_line: [Text], between_lines: [Text], edit rng: random.Rng) -> Text {
  chance_of_lowercase = [0.0, 0.5, 1.0][rng.below(3)]
  separates_blanks = rng.chance(0.5)
  parts = @parts.filter(part => separates_blanks or not part.is_blank())

  var text = ""
  for at, part in parts {
    spelling = one_of(part.spellings, edit rng)
    text += if rng.chance(chance_of_lowercase) { spelling.lower_ascii() } else { spelling }

    separators = if parts.get(at + 1)?.line == part.line { within_line } else { between_lines }
    if at < parts.size - 1 or rng.chance(0.5) { text += one_of(separators, edit rng) }
  }

  text
}

pub fn expect_standard_lines(country: Country, form: Form, edit rng: random.Rng) {
  drawn = form.draw(edit rng)
  address = country.tidy(drawn.typed([" ", ", "], [", ", "\n"], edit rng))

  expect address.text == drawn.standard() and not address.doubts.has(:left_as_typed)
  expect address.key == country.tidy(drawn.standard()).key
}

pub fn expect_same_key(country: Country, form: Form, edit rng: random.Rng) {
  drawn = form.draw(edit rng)
  address = country.tidy(drawn.typed([" "], [" "], edit rng).replace(",", ""))

  expect address.key == country.tidy(drawn.standard()).key
  expect not address.doubts.has(:left_as_typed)
}

// Draws an address, and then tries every other choice for each of its parts.
pub fn expect_neighbors_differ(country: Country, form: Form, edit rng: random.Rng) {
  drawn = form.draw(edit rng)
  for at, choices in form.lines.flatten() {
    var neighbor = copy drawn, keys = Set<Text>()
    for choice in items(choices, ';') {
      neighbor.parts[at].spellings = items(choice, '|')
      key = country.tidy(neighbor.typed([" "], [", "], edit rng)).key
      expect not keys.has(key)
      keys.add(key)
    }
  }
}
