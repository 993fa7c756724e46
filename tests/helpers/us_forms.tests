// The US addresses that several files draw.

import random

import ./forms { Drawn, Form }

// Ordinary whole addresses for ambiguous_cities_usa(). No street here is named after a direction.
// Each later part has a line of its own, so that it may get a comma where the street gets none.
pub fn ambiguous_cities_form() -> Form {
  street = """
    OAK ST|Oak Street; MAPLE GROVE ST|Maple Grove Street; MAPLE GROVE RD|Maple Grove Road;
    MAPLE RD N|Maple Road North; MAPLE RD NE|Maple Rd North East; N MAPLE RD|North Maple Road;
    LAKE VIEW PKWY|Lake View Parkway; OLD ST CHARLES RD|Old Saint Charles Road;
    COUNTY RD 66|County Road 66; BROADWAY; N MAIN|North Main
    """

  city = """
    SALEM; LAKE FOREST; MOUNTAIN VIEW|Mtn View; SALT LAKE CITY; SAINT LOUIS|St. Louis;
    EAST SAINT LOUIS|East St Louis|E. Saint Louis; LAS VEGAS; NORTH LAS VEGAS|N. Las Vegas;
    NORTH EAST|Northeast|N. East
    """

  Form {
    lines: [
      ["12; 012; 1600; 12345", street],
      ["; APT 4|Apartment #4; APT B; FL 2|Floor 2"],
      [city],
      ["IL; CT; FL; MA|Massachusetts"],
      ["01970; 01970-1234|019701234"],
    ],
  }
}

// The parts begin with a house number, a street and a unit.
pub fn with_unit_sometimes_first(take drawn: Drawn, edit rng: random.Rng) -> Drawn {
  if rng.below(3) == 0 {
    unit = drawn.parts.remove(2)
    drawn.parts.insert(0, unit)
  }

  drawn
}

// Types an address on one line, with or without each comma.
pub fn typed_somehow(drawn: Drawn, edit rng: random.Rng) -> Text {
  with_unit_sometimes_first(drawn, edit rng).typed([" "], [" ", ", "], edit rng)
}
