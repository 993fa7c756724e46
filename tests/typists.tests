// Starts from an address whose standard form is known, and types it as different people might.

import random

import ./helpers/countries { usa }
import ./helpers/forms { Form }
import ./helpers/us_forms { with_unit_sometimes_first }

const houses = "7; 0012; 12345; 12B; 12 1/2; 104-06"

const streets = """
  ELM ST|Elm Street|Elm St.; N ELM ST NE|North Elm Str N.E.; NORTH AVE|North Avenue|North Av.;
  SAINT PAUL ST|St. Paul St|St Paul Street; W SAINT CLAIR AVE|West St Clair Avenue;
  COURT ST|Court Street; OAK PARK CT|Oak Park Court; E 42ND ST|East 42nd Street;
  HWY 066|Highway 066; WASHINGTON RD|Washington Road
  """

const units = "; APT 04|Apartment #04|Apt.04; STE 10001|Suite 10001; FL 2|Floor 2; # N|#N"
const cities = "TROY; SAINT LOUIS|St. Louis; MOUNT VERNON|Mt Vernon; NEW YORK; WASHINGTON"
const regions = "CT|Connecticut; FL|Florida; NE|Nebraska; WV|West Virginia|W.V."
const codes = "00501; 12345; 01238-0004|012380004|01238 0004"
const separators: List<Text> = [" ", "  ", ", ", ",", "\r\n"]

test "however a whole address is typed, it gets its standard lines and one key" (seed: u64) {
  var rng = random.new(seed)
  country = usa()
  form = Form { lines: [[houses, streets, units], [cities, regions, codes]] }
  for _ in 0..30 {
    drawn = form.draw(edit rng)
    typed = with_unit_sometimes_first(drawn, edit rng).typed(separators, separators, edit rng)
    (address, standard) = (country.tidy(typed), drawn.standard())

    // No table can tell "North Avenue St. Louis" from "North Court St. Troy".
    expect if typed.lower_ascii().replace(" ", "").contains("northavenuest.louis") {
      address.doubts.has(:unclear_street_end)
    } else {
      address.text == standard and address.key == country.tidy(standard).key
    }
  }
}

test "an address with parts missing is still rewritten" (seed: u64) {
  var rng = random.new(seed)
  country = usa()
  form = Form { lines: [[houses, streets], [units], [cities], [regions], [codes]] }
  for _ in 0..30 {
    var drawn = form.draw(edit rng)
    drawn.parts.retain(part => part.line == 0 or rng.chance(0.5))
    expect not country.tidy(drawn.typed([" "], separators, edit rng)).doubts.has(:left_as_typed)
  }
}
