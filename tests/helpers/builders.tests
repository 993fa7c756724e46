// Short ways for a test to write tables of its own, and to make a country of them.

import postal { Country, Place, Tables }

pub fn items(list: Str, separator: Ascii) -> List<Text> {
  list.split(separator).map(item => copy item.trim())
}

// Semicolons part the rows, and commas part a row's spellings.
pub fn rows(text: Str) -> List<List<Text>> { items(text, ';').map(row => items(row, ',')) }

// `spellings` has the standard name first. Commas part the items of each list.
pub fn place(spellings: Str, region: Text?, codes: Str) -> Place {
  names = items(spellings, ',')
  postal_codes = items(codes, ',').filter(code => code != "")
  Place { city: names[0], other_spellings: names[1..], region, postal_codes }
}

pub fn in_us_order(tables: Tables) -> Country {
  Country(tables, [[:house_number, :street, :unit], [:box], [:city, :region, :postal_code]])
}

pub fn in_german_order(tables: Tables) -> Country {
  Country(tables, [[:street, :house_number], [:box], [:postal_code, :city]])
}
