fn piece(part: Part?, text: Str) -> Piece {
  Piece { part, words: [Word.kept(:street_name, [text])] }
}

fn arranged(pieces: [Piece]) -> List<Text> {
  lines = Layout.new([[:street, :house_number], [], [:city]]).arrange(pieces)
  lines.map(line => line.flat_map(piece => piece.tokens()).join(" "))
}

test "pieces are printed in the layout's order, with no empty lines" {
  pieces = [piece(:city, "GENT"), piece(:house_number, "7"), piece(:street, "KOUTER")]
  expect arranged(pieces) == ["KOUTER 7", "GENT"]
  expect arranged([]) == []
}

test "an unrecognized piece stays below the one that was typed before it" {
  pieces = [
    piece(none, "ANN"),
    piece(none, "ACME"),
    piece(:street, "KOUTER"),
    piece(none, "REAR"),
    piece(:house_number, "7"),
    piece(:city, "GENT"),
  ]

  expect arranged(pieces) == ["ANN", "ACME", "KOUTER 7", "REAR", "GENT"]
}

test "a layout has each required part once" {
  expect Layout.new([[:house_number, :street]]) fails :missing_part(:city)
  expect Layout.new([[:house_number, :street], [:street, :city]]) fails :repeated_part(:street)
}
