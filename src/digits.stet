// What the claims mean by a text's digits.

// The digits 0 to 9 of a text, in order.
pub spec fn digits(text: [u8]) -> [u8] { text.filter(c => '0' <= c <= '9') }

// A postal code's letters and digits, without the spaces and hyphens that group them.
pub spec fn without_gaps(code: [u8]) -> [u8] { code.filter(c => c is not ' ' | '-') }

pub spec fn have_no_digits(texts: [Text]) -> Bool {
  every text in texts { digits(text).size == 0 }
}

pub proof fn joining_adds_no_digit(texts: [Text]) {
  claim (digits(texts.join(" ")).size == 0) == have_no_digits(texts)

  if texts.size > 1 { joining_adds_no_digit(texts[..texts.size - 1]) }
}
