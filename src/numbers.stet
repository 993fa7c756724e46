// What the claims about the key mean by a number, which is any word or term that has a digit.

import unicode

import ./digits { digits }

// The text's code points without its spaces, hyphens and number signs, or nothing if it has no
// digit.
pub spec fn number_in(text: [u8]) -> [[Int]] {
  if digits(text).size == 0 { [] } else { [without_signs(utf8_chars(text))] }
}

pub spec fn without_signs(codes: [Int]) -> [Int] {
  codes.filter(code => code is not ' ' | '-' | '#')
}

pub spec fn numbers_in(texts: [Text]) -> [[Int]] { texts.flat_map(text => number_in(text)) }

pub spec fn writes_out_fractions(written: [u8], number: [u8]) -> Bool {
  without_signs(utf8_chars(written))
    == without_signs(with_fractions_written_out(utf8_chars(number)))
}

// The code points with 1/4, 1/2 and 3/4 in place of ¼, ½ and ¾.
pub spec fn with_fractions_written_out(codes: [Int]) -> [Int] {
  codes.flat_map(code => written_out(code))
}

pub spec fn written_out(code: Int) -> [Int] {
  match code {
    0xbc => ['1', '/', '4']
    0xbd => ['1', '/', '2']
    0xbe => ['3', '/', '4']
    else => [code]
  }
}

// An ordinal is digits and then two or more letters, as 5TH and 2ÈME are. This is kept apart from
// the code's own test, so that one slip can't change both.
pub spec fn is_ordinal(chars: [Char]) -> Bool {
  start = chars.find_where(c => not unicode.is_digit(c)) else return false
  0 < start <= chars.size - 2 and every c in chars[start..] { unicode.is_letter(c) }
}

pub proof fn no_numbers_in_joined(texts: [Text]) {
  require digits(texts.join(" ")).size == 0
  claim numbers_in(texts).size == 0

  if texts.size > 1 { no_numbers_in_joined(texts[..texts.size - 1]) }
}

pub proof fn same_number(a: [u8], b: [u8]) {
  require is_utf8(a), is_utf8(b), without_signs(utf8_chars(a)) == without_signs(utf8_chars(b))
  claim number_in(a) == number_in(b)

  // Each text has as many digits as are left without its signs.
  digits_by_codes(a)
  signs_are_not_digits(utf8_chars(a))

  // So they both have one, or neither does.
  digits_by_codes(b)
  signs_are_not_digits(utf8_chars(b))  // This mirrors the step for `a`.
}

spec fn digit_codes(codes: [Int]) -> [Int] { codes.filter(code => '0' <= code <= '9') }

proof fn signs_are_not_digits(codes: [Int]) {
  claim digit_codes(without_signs(codes)) == digit_codes(codes)
}

// No byte of a longer character can pass for a digit.
proof fn digits_by_codes(text: [u8]) {
  require is_utf8(text)
  claim digit_codes(utf8_chars(text)).size == digits(text).size
  decreases text.size

  if text.size > 0 {
    width = utf8_width(text[0])
    digits_by_codes(text[width..])

    // The first character is a digit just if its bytes hold one.
    prove digits(text[..width]).size == digit_codes([utf8_point(text, 0)]).size
  }
}
