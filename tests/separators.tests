import ./countries { plain_usa }

test "bars, bullets, and middle dots or slashes between spaces separate parts" {
  address = plain_usa().tidy(
    each(
      "12 Elm St | Apt 4 | Salem, MA 01970",
      "12 Elm St|Apt 4|Salem|MA|01970",
      "12 Elm St • Apt 4 • Salem, MA 01970",
      "12 Elm St · Apt 4 · Salem, MA 01970",
      "12 Elm St / Apt 4 / Salem / MA / 01970",
    )
  )

  expect address.text == "12 ELM ST APT 4\nSALEM MA 01970" and address.doubts == []
  expect address.key == plain_usa().tidy("12 Elm St, Apt 4, Salem, MA 01970").key
}

fn first_line(start: Str) -> Text { plain_usa().tidy("{start}, Salem, MA 01970").lines()[0] }

test first_line {
  "4 / 12 Elm St"         => "4 / 12 ELM ST"
  "12 Elm St Apt 4/5"     => "12 ELM ST APT 4/5"
  "12 Paral·lel St"       => "12 PARAL·LEL ST"
  "c/o Acme, 12 Elm St"   => "C/O ACME"
  "c / o Acme, 12 Elm St" => "C / O ACME"
}
