// What the claims mean by a text's content, which is all but its spaces and stray punctuation.

import unicode

// This is kept apart from the code that drops characters, so that one slip can't change both.
pub spec fn is_content(c: Char) -> Bool {
  opaque
  not c.is_space()
    and unicode.category(c) is not :control | :dash_punctuation
    and c is not ',' | ';' | '(' | ')' | '،' | '、' | '，' | '|' | '•' | '.' | ':' | '-' | ' '
    and c is not '"' | '“' | '”' | '\'' | '‘' | '’'
}

pub spec fn is_content_code(code: Int) -> Bool {
  opaque
  0 <= code < 0x11_0000 and Char.of(u32(code)) is some(c) and is_content(c)
}

// The code points of a text's content, in order.
pub spec fn content(text: [u8]) -> [Int] {
  opaque
  utf8_chars(text).filter(code => is_content_code(code))
}

pub spec fn content_of_chars(chars: [Char]) -> [Int] { chars.flat_map(c => content_of_char(c)) }

pub spec fn content_of_char(c: Char) -> [Int] {
  if is_content(c) { [Int(u32(c))] } else { [] }
}

pub spec fn content_of_tokens(tokens: [Text]) -> [Int] { tokens.flat_map(token => content(token)) }

pub spec fn flattened(segments: [List<Text>]) -> [Text] { segments.flat_map(segment => segment) }

pub spec fn content_of_segments(segments: [List<Text>]) -> [Int] {
  segments.flat_map(segment => content_of_tokens(segment))
}

// The tokens are as they were typed, except that a lone slash or middle dot may have been emptied.
pub spec fn loses_only_lone_marks(kept: [Text], typed: [Text]) -> Bool {
  kept.size == typed.size and every at in 0..typed.size {
    kept[at] == typed[at] or (kept[at] == "" and typed[at] is "/" | "·")
  }
}

// So a claim about content can't hold merely because too little counts as content.
pub proof fn letters_and_digits_are_content(c: Char) {
  require c is '0'..='9' | 'A'..='Z'
  claim is_content(c)
}

pub proof fn content_by_chars(text: [u8], chars: [Char]) {
  require utf8_chars(text) == chars.map(c => Int(u32(c)))
  claim content(text) == content_of_chars(chars)

  content_by_codes(chars)
}

proof fn content_by_codes(chars: [Char]) {
  claim chars.map(c => Int(u32(c))).filter(code => is_content_code(code)) == content_of_chars(chars)

  if chars.last() is some(last) { content_by_codes(chars[..chars.size - 1]) }
}

pub proof fn splitting_keeps<T: Exact, U: Exact>(
  items: [T],
  is_gap: fn(T) -> Bool,
  kept: fn(T) -> [U],
) {
  require every item in items { not is_gap(item) or kept(item).size == 0 }
  claim identical(
    items.split_where(is_gap).flat_map(part => part.flat_map(kept)),
    items.flat_map(kept),
  )
  decreases items.size

  if items.find_where(is_gap) is some(end) { splitting_keeps(items[end + 1..], is_gap, kept) }
}

pub proof fn content_of_cut(text: [u8], first: [u8], second: [u8]) {
  require is_utf8(first), text == first + second
  claim content(text) == content(first) + content(second)
}

pub proof fn dash_is_not_content(text: Str) {
  claim content(text.trim_prefix("-")) == content(text)

  if text.starts_with("-") { prove not is_content_code('-') }
}

pub proof fn content_of_flattened(tokens: [Text], segments: [List<Text>]) {
  require identical(tokens, flattened(segments))
  claim content_of_tokens(tokens) == content_of_segments(segments)

  if segments.last() is some(last) {
    earlier = segments[..segments.size - 1]
    content_of_flattened(flattened(earlier), earlier)
  }
}
