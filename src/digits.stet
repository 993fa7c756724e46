// What the claims mean by a text's digits.

// The digits 0 to 9 of a text, in order.
pub spec fn digits(text: [u8]) -> [u8] { text.filter(c => '0' <= c <= '9') }
