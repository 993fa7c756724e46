// Shows the answer for a typed address as a short text, for a test to compare.

import postal { Address, Country, Label }

import ./countries { usa }
import ./places { us_places, usa_with }

// Returns the mailing lines, with a slash between them.
pub fn mailed(country: Country, typed: Str) -> Text { shown_lines(country.tidy(typed)) }

pub fn mailed_in_usa(typed: Str) -> Text { mailed(usa(), typed) }

// Returns the doubts, with a semicolon between them.
pub fn doubted(country: Country, typed: Str) -> Text {
  doubt_sentences(country.tidy(typed)).join("; ")
}

// Returns the mailing lines and then any doubts, so it also shows that there are none.
pub fn outcome(country: Country, typed: Str) -> Text {
  address = country.tidy(typed)
  ([shown_lines(address)] + doubt_sentences(address)).join("; ")
}

pub fn outcome_with_places(typed: Str) -> Text { outcome(usa_with(us_places()), typed) }

// Returns the words that were given a label.
pub fn labeled(country: Country, typed: Str, label: Label) -> Text {
  printed_as(country.tidy(typed), label)
}

pub fn printed_as(address: Address, label: Label) -> Text {
  address.words.filter(word => word.label == label).map(word => word.text).join(" ")
}

pub fn doubt_sentences(address: Address) -> List<Text> { address.doubts.map(doubt => "{doubt}") }

fn shown_lines(address: Address) -> Text { address.lines().join(" / ") }
