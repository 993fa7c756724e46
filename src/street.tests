import ./vocabulary { Tables }

fn labeled(typed: Str, tables: Tables) -> Text {
  words = street_words(tokens.tokenize(typed), Vocabulary(tables))
  words.map(word => "{word.text}:{word.label.name.trim_prefix("street_")}").join(" ")
}

fn english(typed: Str) -> Text {
  labeled(typed, Tables {
    street_types: [["ST", "Street"], ["AVE", "Avenue"], ["RD", "Road"], ["CT", "Court"]],
    directions: [["N", "North"], ["E", "East"], ["NE", "North East"]],
  })
}

fn french(typed: Str) -> Text {
  labeled(typed, Tables {
    street_types: [["RUE", "R"], ["AV", "Avenue"], ["PL", "Place"]],
    directions: [["N", "Nord"]],
    type_position: :before_name,
  })
}

test "St is Saint before a name, and Street after one" {
  expect english("St James Street") == "SAINT:name_prefix JAMES:name ST:type"
  expect english("N St Paul St") == "N:direction SAINT:name_prefix PAUL:name ST:type"
  expect english("St James") == "SAINT:name_prefix JAMES:name"
  expect english("Main St Bridge Road") == "MAIN:name ST:name BRIDGE:name RD:type"
  expect french("r. de St Denis") == "RUE:type DE:name SAINT:name_prefix DENIS:name"
}

test "North is a direction unless the street needs it for a name" {
  expect english("North Main Street") == "N:direction MAIN:name ST:type"
  expect english("Main Street North East") == "MAIN:name ST:type NE:direction"
  expect english("North Broadway") == "N:direction BROADWAY:name"
  expect english("North Street") == "NORTH:name ST:type"
  expect english("North Street East") == "NORTH:name ST:type E:direction"
  expect english("East North Street") == "E:direction NORTH:name ST:type"
  expect english("East North") == "E:direction NORTH:name"
  expect english("Avenue N") == "AVE:type N:name"
  expect english("North") == "NORTH:name"
  expect french("Rue Peel Nord") == "RUE:type PEEL:name N:direction"
  expect french("Rue du Nord") == "RUE:type DU:name NORD:name"
}

test "a street's only name is never its type" {
  expect english("Avenue") == "AVENUE:name"
  expect english("Court Street") == "COURT:name ST:type"
  expect english("Court St North") == "COURT:name ST:type N:direction"
  expect english("St St") == "ST:name ST:type"
}

test "the type is sought in its usual position first" {
  expect english("Avenue Road") == "AVENUE:name RD:type"
  expect french("Avenue Place") == "AV:type PLACE:name"
  expect french("Grande Rue") == "GRANDE:name RUE:type"
  expect english("County Road 012") == "COUNTY:name RD:type 012:name"
}

test "a number or a letter after a street doesn't change which word is its type" {
  name = each("Elm", "Court", "Avenue", "N Court", "St Paul", "Court House", "Old Court")
  street = "{name} {each("St", "Street", "Road", "Court")}"
  identifier = each("4", "12B", "B")
  expect english("{street} {identifier}") == "{english(street)} {identifier}:name"
}
