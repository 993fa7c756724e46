import postal { Country, Tables }

import ./helpers/answers { labeled, mailed }
import ./helpers/countries { box_and_flat_usa, britain, france, hungary, spain, usa }

test "a postal code gets its pattern's gaps, and keeps its zeros" {
  zip = each("012340005", "01234 0005", "01234–0005")
  expect mailed(usa(), "1 Elm St, Lee {zip}") == "1 ELM ST / LEE 01234-0005"
  expect mailed(britain(), "1 High St, Oxford ox14ab") == "1 HIGH ST / OXFORD / OX1 4AB"
}

test "a postal code keeps its letters, in the lines and in the key" {
  address = britain().tidy("1 High St, Oxford {each("ox14ba", "OX1 4BA", "Ox1-4ba")}")
  expect address.text == "1 HIGH ST\nOXFORD\nOX1 4BA" and address.key == "1 HIGH ST OXFORD OX1 4BA"
}

test "a postal code goes where the layout puts it" {
  expect mailed(france(), "3 rue Cler 01000 Bourg") == "3 RUE CLER / 01000 BOURG"
  expect mailed(france(), "3 rue Cler, Bourg, 01000") == "3 RUE CLER / 01000 BOURG"
  expect mailed(usa(), "1 Elm St, 01238 Lee") == "1 ELM ST / LEE 01238"
  expect mailed(hungary(), "1052 Budapest, Váci u. 12") == "BUDAPEST / VÁCI UTCA 12 / 1052"
}

test "a long house number isn't a postal code" {
  expect labeled(usa(), "12345 Broadway, Lee", :house_number) == "12345"
  expect labeled(usa(), "3M Company, 12345 Elm St, Lee", :house_number) == "12345"
  expect labeled(usa(), "12345 Elm St, Lee 01238", :postal_code) == "01238"
  expect labeled(spain(), "Calle Mayor 12345, Madrid", :house_number) == "12345"
  expect labeled(france(), "Rue Cler, 75007 Paris", :postal_code) == "75007"
}

test "a long house number may have a comma after it" {
  expect mailed(usa(), "12345, Elm St, Lee") == "12345 ELM ST / LEE"
  expect mailed(usa(), "01238, 12 Elm St, Lee") == "12 ELM ST / LEE 01238"
}

test "a code of the wrong form is kept" {
  expect mailed(usa(), "1 Elm St, Lee 0123") == "1 ELM ST / LEE 0123"
}

test "a note after the postal code isn't the city" {
  expect labeled(usa(), "1 Elm St, Lee 01238, ring twice", :city) == "LEE"
}

test "a bad pattern is refused" {
  tables = Tables { postal_codes: [each("", "AAA", "#####", "99  99", "-99")] }
  expect Country(tables, [[:house_number, :street], [:city]]) fails :bad_postal_pattern(_)
}

test "a note's number may be taken for the postal code, and the real one is then reported" {
  address = box_and_flat_usa().tidy("12 Main St, Salem, MA 01970, gate code 12345")
  expect address.lines() == ["12 MAIN ST", "SALEM", "MA 01970", "GATE CODE 12345"]
  expect address.doubts == [:unrecognized("SALEM"), :unrecognized("MA 01970"), :missing(:region)]
}
