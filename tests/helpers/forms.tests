// Draws addresses whose standard lines are known, for any line order, and types them as people do.

import postal { Country }
import random

// Each line lists its parts. A part is its choices with semicolons between them, and a choice is a
// standard form and then the other ways to type it, with bars between them.
pub data Form { lines: List<List<Text>> }

// One choice of each part, and one way to type it.
pub data Drawn { parts: List<DrawnPart> }
pub data DrawnPart { standard: Text, typed: Text, line: Int }

pub fn Form.draw(self, edit rng: random.Rng) -> Drawn {
  var parts = List<DrawnPart>()
  for line, choices_of_parts in @lines {
    for choices in choices_of_parts {
      spellings = pick(choices, ';', edit rng)
      standard = spellings.cut('|').0.trim()
      if standard != "" {
        parts.push(DrawnPart { standard, typed: pick(spellings, '|', edit rng), line })
      }
    }
  }

  Drawn { parts }
}

fn pick(choices: Str, separator: Ascii, edit rng: random.Rng) -> Text {
  all = choices.split(separator).list()
  all[rng.below(all.size)].trim()
}

pub fn Drawn.standard(self) -> Text {
  @parts
    .chunks_by(part => part.line)
    .map(line => line.map(part => part.standard).join(" "))
    .join("\n")
}

// Parts on one line get one of `within_line` between them, and lines get one of `between_lines`.
pub fn Drawn.typed(self, within_line: [Text], between_lines: [Text], edit rng: random.Rng) -> Text {
  var text = ""
  for at, part in @parts {
    separators = if @parts.get(at + 1)?.line == part.line { within_line } else { between_lines }
    text += part.typed + separators[rng.below(separators.size)]
  }

  if rng.below(2) == 0 { text.lower_ascii() } else { text }
}

pub fn expect_standard_lines(country: Country, form: Form, edit rng: random.Rng) {
  drawn = form.draw(edit rng)
  address = country.tidy(drawn.typed([" ", ", "], [", ", "\n"], edit rng))

  expect address.text == drawn.standard() and not address.doubts.has(:left_as_typed)
  expect address.key == country.tidy(drawn.standard()).key
}

pub fn expect_same_key(country: Country, form: Form, edit rng: random.Rng) {
  drawn = form.draw(edit rng)
  address = country.tidy(drawn.typed([" "], [" "], edit rng).replace(",", ""))

  expect address.key == country.tidy(drawn.standard()).key
  expect not address.doubts.has(:left_as_typed)
}

// Draws an address, and then tries every other choice for each of its parts.
pub fn expect_neighbors_differ(country: Country, form: Form, edit rng: random.Rng) {
  chosen = form.lines.map(line => line.map(choices => pick(choices, ';', edit rng)))
  for line, parts in form.lines {
    for column, choices in parts {
      var keys = Set<Text>()
      for choice in choices.split(';') {
        var lines = copy chosen
        lines[line][column] = choice
        key = country.tidy(Form { lines }.draw(edit rng).typed([" "], [", "], edit rng)).key
        expect not keys.has(key)
        keys.add(key)
      }
    }
  }
}
