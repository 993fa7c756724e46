import ./tokens { tokenize }

fn regions() -> WordTable {
  WordTable.new([["va", "Virginia"], ["WV", "West Virginia", "W. Va."]])
}

test "any spelling finds the standard form" {
  expect regions().standard(tokenize(each("wv", "west  virginia", "W.Va", "W.V."))) == "WV"
  expect regions().standard(tokenize("Virginia")) == "VA"
  expect regions().standard(tokenize("West")) is none
}

test "accents, apostrophes and hyphens don't matter, unless they tell two rows apart" {
  words = WordTable.new([["HI", "Hawaii"], ["IDF", "Île-de-France"], ["A", "Côte"], ["B", "Côté"]])
  expect words.standard(tokenize("Hawaiʻi")) == "HI"
  expect words.match_end(tokenize("Paris Ile de France")) == 3
  expect words.standard(tokenize("Côté")) == "B"
  expect words.standard(tokenize("Cote")) is none
  expect not WordTable.new([["Málaga", "Malaga"]]).is_abbreviation(tokenize("Malaga"))
}

test "the longest spelling is the one that matches" {
  expect regions().match_end(tokenize("Elkins West Virginia")) == 2
  expect regions().match_start(tokenize("Virginia Beach")) == 1
  expect regions().match_end(tokenize("Virginia Beach")) is none
  expect regions().occurs_in(tokenize("Old Virginia Road"))
  expect not regions().occurs_in([])
}

test "a spelling that leaves letters out of another is an abbreviation" {
  expect regions().is_abbreviation(tokenize("W Va"))
  expect not regions().is_abbreviation(tokenize("West Virginia"))
}

fn abbreviations(spellings: Str) -> Text {
  row = spellings.split(',').map(spelling => copy spelling.trim())
  row.filter(spelling => WordTable.new([row]).is_abbreviation(tokenize(spelling))).join(", ")
}

test abbreviations {
  "WA, Wash, Washington, Washington State, Evergreen State" => "WA, Wash"
  "MA, Mass, Massachusetts, Commonwealth of Mass" => "MA, Mass"
  "OH, Ohio, Buckeye State"                       => "OH"
  "Madrid, Comunidad de Madrid"                   => ""
  "NW, Northwest, North West, North-by-West"      => "NW"
  "HBR, Harbor, Harbour"                          => "HBR"
  "Front, Frnt"                                   => "Frnt"
  "XING, Crossing, Crssng"                        => "XING, Crssng"
  "QC, Québec, P.Q."                              => "QC, P.Q."
}

test "a table that could spoil an address is refused" {
  expect WordTable.new([[]]) fails :empty_row
  expect WordTable.new([[" . ", "Street"]]) fails :blank_spelling
  expect WordTable.new([["1st", "First"]]) fails :has_digit("1st")
  expect WordTable.new([["ST", "Street"], ["STR", "St."]]) fails :two_meanings("ST")
}

test "a standard form may have several rows" {
  types = WordTable.new([["AVE", "Avenue"], ["Ave", "Av"]])
  expect types.standard(tokenize(each("av", "avenue"))) == "AVE"
}
