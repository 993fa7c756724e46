fn shown(typed: Str) -> Text { segments(typed).map(segment => segment.join(" ")).join(", ") }

test shown {
  ""                              => ""
  " ,\n. - "                      => ""
  " 12  main\tst.,,Salem\r\nOR "  => "12 MAIN ST, SALEM, OR"
  "P.O. Box 7; N.W.; St.Paul"     => "PO BOX 7, NW, ST PAUL"
  "a\"/ <"                        => "A, <"
  "N.Main, N.O'Hara"              => "N MAIN, N O'HARA"
  "Apt.#04, km 12.5"              => "APT # 04, KM 12.5"
  "12–14 O’Hara St - rear (left)" => "12-14 O'HARA ST, REAR, LEFT"
  "12½ Große\u{a0}Straße"         => "12½ GROSSE STRASSE"
  "\u{feff}Mon\u{ad}tre\u{301}al" => "MONTRÉAL"
}

test "splitting keeps every digit, in order" (typed: Text) {
  expect shown(typed).chars.filter(unicode.is_digit) == typed.chars.filter(unicode.is_digit)
}

test "splitting keeps every letter, in order" (typed: List<Ascii>) {
  text = Text.of(typed)
  letters = text.upper_ascii().chars.filter(unicode.is_letter)
  expect shown(text).chars.filter(unicode.is_letter) == letters
}

// The proofs start from the text in capitals, so this tries that step on all of Unicode.
test "no letter or digit of any script is lost, and no digit is made up" {
  set_time_limit(120s)
  for code in 0..0x11_0000 {
    c = Char.of(u32(code)) else continue
    if unicode.category(c) is :unassigned | :private_use { continue }

    tokens = shown("0{c}1")
    expect tokens.chars.filter(unicode.is_digit) == "0{c}1".chars.filter(unicode.is_digit)
    if unicode.is_letter(c) {
      expect unicode.nfd(tokens) == unicode.nfd(unicode.upper("0{c}1"))
    }
  }
}

test "tokens split into themselves" (typed: Text) {
  on_lines = segments(typed).map(segment => segment.join(" ")).join("\n")
  expect segments(on_lines) == segments(typed)
}
