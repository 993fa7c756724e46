import postal

import ./helpers/answers { doubted, labeled, mailed, mailed_in_usa }
import ./helpers/countries { france, real_size_usa, unambiguous_usa, usa }
import ./helpers/real_size_tables { real_size_tables }

test mailed_in_usa {
  "1 Elm St, Elkins, West Virginia"  => "1 ELM ST / ELKINS WV"
  "1 Elm St New York New York 10001" => "1 ELM ST / NEW YORK NY 10001"
  "1 Elm St, Washington, D.C."       => "1 ELM ST / WASHINGTON DC"
  "1 Elm St, Virginia Beach"         => "1 ELM ST / VIRGINIA BEACH"
  "1 Elm St, New York 10001"         => "1 ELM ST / NEW YORK 10001"
  "1 Elm St, Omaha 68102 Nebraska"   => "1 ELM ST / OMAHA NE 68102"
  "Omaha Nebraska 68102, 1 Elm St"   => "1 ELM ST / OMAHA NE 68102"
  "Ann Washington, 1 Elm St"         => "ANN WASHINGTON / 1 ELM ST"
  "1 North Washington"               => "1 N WASHINGTON"
  "1 Elm St Fl 2 Miami Fl 33101"     => "1 ELM ST FL 2 / MIAMI FL 33101"
  "1 Elm St, Miami, Fl 33101"        => "1 ELM ST / MIAMI FL 33101"
  "1 Elm St, Miami FL 3310"          => "1 ELM ST / MIAMI FL 3310"
  "1 Elm St NE Omaha NE"             => "1 ELM ST NE / OMAHA NE"
  "1 Oak Ct Hartford Ct"             => "1 OAK CT / HARTFORD CT"
  "1 Oak Park Ct 06101"              => "1 OAK PARK CT / 06101"
  "Box 7 Oak Park Illinois"          => "PO BOX 7 / OAK PARK IL"
  "The Mill, Port St Lucie, Florida" => "THE MILL / PORT SAINT LUCIE FL"
}

test "a name in a note isn't the region" {
  expect labeled(usa(), "1 Elm St, Troy NY 12180, ask for Virginia", :region) == "NY"
}

test "a region after the postal code doesn't displace the one before it" {
  expect mailed_in_usa("1 Elm St, Miami FL 33101, Florida") == "1 ELM ST / MIAMI FL 33101 / FLORIDA"
}

test "a flat's number isn't the city" {
  expect mailed_in_usa("1 Elm St, 4B, New York 10001") == "1 ELM ST / 4B / NEW YORK 10001"
}

test "the country's name is printed, but isn't in the key" {
  typed = "1 Elm St Troy NY 12180{each(", U.S.A.", " united states")}"
  expect mailed_in_usa(typed) == "1 ELM ST / TROY NY 12180 / USA"
  expect usa().tidy(typed).key == "1 ELM ST TROY NY 12180"
  expect mailed(france(), "3 rue de France") == "3 RUE DE FRANCE"
}

test "the country's name stays out of the key without a comma, or before the postal code" {
  expect france().tidy("3 rue Cler 75007 Paris France").key
    == france().tidy("3 rue Cler, 75007 Paris, France").key
  expect mailed_in_usa("1 Elm St, Troy, NY, USA, 12180") == "1 ELM ST / TROY NY 12180 / USA"
}

test "a city that ends in the country's name keeps it in the lines, and is reported" {
  address = france().tidy("3 rue Cler 97200 Fort de France")
  expect address.text == "3 RUE CLER\n97200 FORT DE FRANCE"
  expect address.doubts is [:ambiguous(_, :country)]
  expect address.key == france().tidy("3 rue Cler 97200 Fort de France France").key
}

fn doubts_of_locality(locality: Str) -> Text {
  doubted(unambiguous_usa(), "12 Main St, {locality}")
}

test "a city that ends in its own region is reported" {
  doubt = "was read as part of the city's name, but could be the region"
  expect doubts_of_locality("Miami Florida 33101, Florida") == "FLORIDA {doubt}"
  expect doubts_of_locality("Miami FL, FL 33101") == "FL {doubt}"
  expect doubts_of_locality(each("New York, NY 10001", "Port Washington, NY 11050")) == ""
}

fn may_end_in_region(address: postal.Address) -> Bool {
  last = address.words.last_where(word => word.label == :city) else return false
  address.doubts.count(doubt => doubt == :ambiguous(last, :region)) == 1
}

test "any city that has other words and then its own region is reported, and no other is" {
  country = real_size_usa()
  for row in real_size_tables().regions {
    other = if row[0] == "OH" { "TX" } else { "OH" }
    for ending in row {
      expect not may_end_in_region(country.tidy("12 Main St, Elm {ending}, {other} 33101"))
      for region in row {
        expect not may_end_in_region(country.tidy("12 Broadway, {ending}, {region} 33101"))

        // West Virginia ends in Virginia, though it's a longer region too.
        for start in ["Elm", "West", "St Anne"] {
          expect may_end_in_region(country.tidy("12 Main St, {start} {ending}, {region} 33101"))
        }
      }
    }
  }
}
