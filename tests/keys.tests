import ./countries { france, realistic_usa, spain, usa }

fn is_same(a: Str, b: Str) -> Bool { usa().tidy(a).key == usa().tidy(b).key }

test "the key is the standard words, in the order of the mailing lines" {
  expect usa().tidy("012 North Main Street,\nSalem").key == "012 N MAIN ST SALEM"
  expect spain().tidy("Avenida de América, 12 b, León").key == "AVDA DE AMERICA 12B LEON"
  expect france().tidy("3 r. St-Denis").key == "3 RUE SAINT DENIS"
}

test "ways of typing one address match" {
  expect is_same("12 O’Hara St., Winston-Salem", "12 ohara street\nwinston salem")
  expect is_same("12-B Cañon Rd", "12b Canon Road")
  expect is_same("Rose Ct, 12 Main St", "Rose Court, 12 Main St")
  expect is_same("12 Ct St", "12 Court Street")
  expect is_same("12 Old St Charles Rd", "12 Old Saint Charles Road")
}

test "different addresses don't" {
  expect not is_same("012 Main St", "12 Main St")
  expect not is_same("12-14 Main St", "1214 Main St")
  expect not is_same("1 1/2 Main St", "11/2 Main St")
  expect not is_same("1 23rd St", "12 3rd St")
  expect not is_same("12E Main St", "12 E Main St")
  expect not is_same("12 Main St Floor -1", "12 Main St Floor 1")
  expect not is_same("12 N St", "12 North St")
  expect not is_same("12 N Main St", "12 Main St N")
  expect not is_same("12 Main St", "Garden Cottage, 12 Main St")
  expect not is_same("12 कुल Rd", "12 कल Rd")
}

fn key_of(typed: Str) -> Text { realistic_usa().tidy(typed).key }

test "a comma before the city doesn't change the key" {
  expect key_of("12 Oak Street Lake Forest IL 60045")
    == key_of("12 Oak Street, Lake Forest IL 60045")
  expect key_of("1600 Amphitheatre Parkway Mountain View CA 94043")
    == key_of("1600 Amphitheatre Parkway, Mountain View CA 94043")
  expect key_of("12 Maple Grove St Salem MA 01970")
    == key_of("12 Maple Grove Street, Salem, MA 01970")
  expect key_of("1600 Maple Rd North Billings MT 59101")
    == key_of("1600 Maple Rd North, Billings, MT 59101")
}

test "a direction in a city's name matches its other spellings, but is printed as typed" {
  short = realistic_usa().tidy("100 Main St, N. Las Vegas, NV 89030")
  long = realistic_usa().tidy("100 Main St, North Las Vegas, NV 89030")

  expect short.key == long.key
  expect short.key != key_of("100 Main St, Las Vegas, NV 89030")
  expect short.text == "100 MAIN ST\nN LAS VEGAS NV 89030"
  expect long.text == "100 MAIN ST\nNORTH LAS VEGAS NV 89030"
}
