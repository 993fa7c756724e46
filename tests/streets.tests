import ./helpers/answers { labeled, mailed, outcome }
import ./helpers/countries { france, hungary, spain, switzerland, usa }

test "an address is rewritten in its country's line order" {
  expect mailed(usa(), "007 north st. paul street, st louis") == "007 N SAINT PAUL ST / SAINT LOUIS"
  expect mailed(france(), "12, boulevard St Michel\nParis") == "12 BD SAINT MICHEL / PARIS"
  expect mailed(spain(), "C/ Mayor, 12, Madrid") == "CALLE MAYOR 12 / MADRID"
  expect mailed(hungary(), "Budapest, Váci u. 12.") == "BUDAPEST / VÁCI UTCA 12"
  expect usa().tidy(" , ").lines() == []
}

test "a house number keeps its suffix" {
  expect labeled(usa(), "12 1/2 Main St", :house_number) == "12 1/2"
  expect labeled(usa(), "12-14b Main St", :house_number) == "12-14B"
  expect labeled(usa(), "12 A St", :house_number) == "12"
  expect labeled(france(), "12 bis rue Cler", :house_number) == "12 BIS"
  expect labeled(spain(), "Calle Mayor 12 b, Madrid", :house_number) == "12 B"
}

test "a number in a name isn't the house number" {
  expect labeled(usa(), "12 5th Avenue", :house_number) == "12"
  expect labeled(usa(), "3M Company, 12 Main St", :house_number) == "12"
  expect labeled(usa(), "4, 12 Main St", :house_number) == "12"
  expect labeled(spain(), "Calle 2 de Mayo 14", :house_number) == "14"
  expect mailed(usa(), "5th Avenue, Salem") == "5TH AVE / SALEM"
  expect mailed(usa(), "Highway 66 West, Tulsa") == "HWY 66 W / TULSA"
}

test "unrecognized words are kept where they were typed" {
  typed = "Dr Ann North 12 High Street, Rose Court, Oxford"
  expect mailed(usa(), typed) == "DR ANN NORTH / 12 HIGH ST / ROSE COURT / OXFORD"
  expect labeled(usa(), typed, :unrecognized) == "DR ANN NORTH ROSE COURT"
  expect labeled(usa(), "Ann Lee, 12 High Street", :city) == ""
}

test "the default prefixes make St Saint in any language, with no doubt" {
  expect outcome(switzerland(), "Markt 5, 9000 St. Gallen") == "MARKT 5 / 9000 SAINT GALLEN"
}
