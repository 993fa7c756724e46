// Prints a mailing label for each customer, and points out the duplicates.

import postal { Country, Tables }

// Real tables are much longer, and would come from the postal service.
fn united_states() -> Country {
  tables = Tables {
    street_types: [["ST", "Street"], ["AVE", "Avenue", "Av"], ["CT", "Court"], ["RD", "Road"]],
    directions: [["N", "North"], ["S", "South"], ["E", "East"], ["W", "West"]],
    unit_words: [["APT", "Apartment"], ["STE", "Suite"], ["FL", "Floor"]],
    alike_unit_words: ["APT", "STE"],
    box_words: [["PO BOX", "Post Office Box"], ["BOX"]],
    regions: [["CT", "Connecticut"], ["MA", "Massachusetts", "Mass"], ["MO", "Missouri"]],
    country_names: ["USA", "United States"],
    postal_codes: ["99999", "99999-9999"],
  }

  Country(tables, [[:house_number, :street, :unit], [:box], [:city, :region, :postal_code]])
}

const customers: List<Text> = [
  "12 north st. james street, apartment 04, springfield, mass. 01104",
  "#04, 12 N Saint James St Springfield MA 01104 USA",
  "7 North Street St. Louis MO 631010042",
  "Garden Cottage; 90 Oak Ct Hartford Ct 06101",
  "p.o. box 007, Hartford, Connecticut",
]

fn main() {
  country = united_states()
  var first_with_key = Map<Text, Int>()
  for index, typed in customers {
    number = index + 1
    address = country.tidy(typed)

    Console.print("{number}. {typed}")
    for line in address.lines() { Console.print("   {line}") }
    for doubt in address.doubts { Console.print("   Check: {doubt}") }

    first = first_with_key.get_or_insert(address.key, number)
    if first != number { Console.print("   Duplicate of {first}") }
  }
}
