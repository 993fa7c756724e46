// The US addresses that several files draw.

import random

import ./forms { Drawn, Form }

// Ordinary whole addresses for ambiguous_cities_usa(). No street here is named after a direction.
// Each later part has a line of its own, so that it may get a comma where the street gets none.
pub fn ambiguous_cities_form() -> Form {
  street = """
    OAK ST|Oak Street; MAPLE GROVE ST|Maple Grove Street; MAPLE GROVE RD|Maple Grove Road;
    MAPLE RD N|Maple Road North; MAPLE RD NE|Maple Rd North East; N MAPLE RD|North Maple Road;
    LAKE VIEW PKWY|Lake View Parkway; OLD ST CHARLES RD|Old Saint Charles Road;
    COUNTY RD 66|County Road 66; BROADWAY; N MAIN|North Main
    """

  city = """
    SALEM; LAKE FOREST; MOUNTAIN VIEW|Mtn View; SALT LAKE CITY; SAINT LOUIS|St. Louis;
    EAST SAINT LOUIS|East St Louis|E. Saint Louis; LAS VEGAS; NORTH LAS VEGAS|N. Las Vegas;
    NORTH EAST|Northeast|N. East
    """

  Form {
    lines: [
      ["12; 012; 1600; 12345", street],
      ["; APT 4|Apartment #4; APT B; FL 2|Floor 2"],
      [city],
      ["IL; CT; FL; MA|Massachusetts"],
      ["01970; 01970-1234|019701234"],
    ],
  }
}

// The parts begin with a house number, a street and a unit.
pub fn with_unit_sometimes_first(take drawn: Drawn, edit rng: random.Rng) -> Drawn {
  if rng.below(3) == 0 {
    unit = drawn.parts.remove(2)
    drawn.parts.insert(0, unit)
  }

  drawn
}

// Types an address on one line, with or without each comma.
pub fn typed_somehow(drawn: Drawn, edit rng: random.Rng) -> Text {
  with_unit_sometimes_first(drawn, edit rng).typed([" "], [" ", ", "], edit rng)
}

// The choices from here on are for real_size_usa().
pub const us_houses = "12; 012; 120; 12345; 12B; 12 1/2"

pub const us_streets = """
  MAIN ST|Main Street; LAKE SHORE DR W|Lake Shore Drive West; PARK AVE S|Park Avenue South;
  N LAKE SHORE DR|North Lake Shore Drive; WALL ST|Wall Street; UNION SQ|Union Square;
  SPRING GARDEN ST|Spring Garden Street; PINE RIDGE RD NE|Pine Ridge Road North East;
  MILL CREEK CT|Mill Creek Court; MOUNT VERNON AVE|Mt Vernon Avenue; W 42ND ST|West 42nd Street;
  SAINT CHARLES AVE|St. Charles Avenue; S FRONT ST|South Front Street; OCEAN FRONT WALK;
  LOWER RIVER RD|Lower River Road; OLD OFFICE PARK RD|Old Office Park Road; AVE B|Avenue B;
  COUNTY RD 66|County Road 66; HWY 66 W|Highway 66 West; K ST NW|K Street N.W.;
  PENNSYLVANIA AVE NW|Pennsylvania Avenue Northwest; CENTRAL PARK W|Central Park West;
  FRANCIS SCOTT KEY HWY|Francis Scott Key Highway
  """

// These have no type at the end to show where they stop.
pub const us_open_streets = """
  BROADWAY; N BROADWAY|North Broadway; BROADWAY E|Broadway East; EL CAMINO REAL;
  AVE OF THE AMERICAS|Avenue of the Americas
  """

pub const us_numbered_units = """
  ; APT 04|Apartment #04; APT 40; BLDG 3 APT 4|Building 3, Apt 4; BLDG 4 APT 3; STE 200|Suite 200;
  FL 2|Floor 2; 2ND FL|2nd Floor; UNIT B; APT E; # 7; TRLR 5|Trailer 5
  """

pub const us_bare_units = """
  BSMT|Basement; REAR; FRNT|Front; PH|Penthouse; UPPR|Upper; APT 4 REAR|Apt 4, Rear;
  2ND FL FRNT|2nd Floor Front|2nd Floor, Front
  """

pub const us_cities = """
  CHICAGO; LAKE FOREST; SALT LAKE CITY; FORT WORTH|Ft. Worth; MOUNT PLEASANT|Mt Pleasant; KEY WEST;
  SAINT LOUIS|St. Louis; GRAND RAPIDS; COLORADO SPRINGS; NEW YORK; WASHINGTON; KANSAS CITY; UNION;
  WEST PALM BEACH; PORT SAINT LUCIE|Port St Lucie; FRONT ROYAL; UPPER DARBY; FALLS CHURCH;
  BOWLING GREEN; NORTH LAS VEGAS; WINSTON-SALEM; CEDAR KEY; NARRAGANSETT PIER
  """

pub const us_states = """
  IL|Illinois; CT|Connecticut; FL|Florida; KY|Kentucky; MT|Montana; NE|Nebraska; NY|New York;
  NC|North Carolina; RI|Rhode Island; WV|West Virginia
  """

pub const us_codes = "60606; 06066; 01970-1234|019701234"

pub fn real_size_form(street: Str, unit: Str) -> Form {
  Form { lines: [[us_houses, street, unit], [us_cities, us_states, us_codes]] }
}
