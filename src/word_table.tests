fn run_of(typed: Str) -> List<Text> { tokens.segments(typed).flatten() }

fn regions() -> WordTable {
  WordTable.new([["va", "Virginia"], ["WV", "West Virginia", "W. Va."]])
}

test "any spelling finds the standard form" {
  expect regions().standard(run_of(each("wv", "west  virginia", "W.Va", "W.V."))) == "WV"
  expect regions().standard(run_of("Virginia")) == "VA"
  expect regions().standard(run_of("West")) is none
}

test "accents, apostrophes and hyphens don't matter, unless they tell two rows apart" {
  words = WordTable.new([["HI", "Hawaii"], ["IDF", "Île-de-France"], ["A", "Côte"], ["B", "Côté"]])
  expect words.standard(run_of("Hawaiʻi")) == "HI"
  expect words.match_end(run_of("Paris Ile de France")) == 3
  expect words.standard(run_of("Côté")) == "B"
  expect words.standard(run_of("Cote")) is none
  expect not WordTable.new([["Málaga", "Malaga"]]).is_abbreviation(run_of("Malaga"))
}

test "the longest spelling is the one that matches" {
  expect regions().match_end(run_of("Elkins West Virginia")) == 2
  expect regions().match_start(run_of("Virginia Beach")) == 1
  expect regions().match_end(run_of("Virginia Beach")) is none
  expect regions().occurs_in(run_of("Old Virginia Road"))
  expect not regions().occurs_in([])
}

test "a spelling that leaves letters out of another is an abbreviation" {
  expect regions().is_abbreviation(run_of("W Va"))
  expect not regions().is_abbreviation(run_of("West Virginia"))
}

fn abbreviations(spellings: Str) -> Text {
  row = spellings.split(',').map(spelling => copy spelling.trim())
  row.filter(spelling => WordTable.new([row]).is_abbreviation(run_of(spelling))).join(", ")
}

test abbreviations {
  "WA, Wash, Washington, Washington State, Evergreen State" => "WA, Wash"
  "MA, Mass, Massachusetts, Commonwealth of Mass" => "MA, Mass"
  "OH, Ohio, Buckeye State"                       => "OH"
  "Madrid, Comunidad de Madrid"                   => ""
  "NW, Northwest, North West, North-by-West"      => "NW"
  "HBR, Harbor, Harbour"                          => "HBR"
  "Front, Frnt"                                   => "Frnt"
  "XING, Crossing, Crssng"                        => "XING, Crssng"
  "QC, Québec, P.Q."                              => "QC, P.Q."
}

test "a table that could spoil an address is refused" {
  expect WordTable.new([[]]) fails :empty_row
  expect WordTable.new([[" . ", "Street"]]) fails :blank_spelling
  expect WordTable.new([["1st", "First"]]) fails :has_digit("1st")
  expect WordTable.new([["ST", "Street"], ["STR", "St."]]) fails :two_meanings("ST")
}

test "a standard form may have several rows" {
  types = WordTable.new([["AVE", "Avenue"], ["Ave", "Av"]])
  expect types.standard(run_of(each("av", "avenue"))) == "AVE"
}
