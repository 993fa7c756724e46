// Draws words at random. To draw whole addresses, see forms.tests.

import random

pub fn one_of(choices: [Text], edit rng: random.Rng) -> Text { choices[rng.below(choices.size)] }

// Returns up to `most` choices, which may repeat.
pub fn some_of(choices: [Text], most: Size, edit rng: random.Rng) -> List<Text> {
  List.filled_by(rng.below(most + 1), _ => one_of(choices, edit rng))
}

// Types a comma after about one part in `one_in`, and a space after the others.
pub fn with_some_commas(parts: [Text], edit rng: random.Rng, one_in: Int = 2) -> Text {
  parts.map(part => part + if rng.below(one_in) == 0 { ", " } else { " " }).join("")
}
