// What the claims mean by the words that a reader sees in a text.

// The stretches of a text between its spaces and line ends.
pub spec fn spaced_words(text: [u8]) -> [[u8]] {
  opaque
  on_one_line(text).parts(' ').filter(part => part.size > 0)
}

spec fn on_one_line(text: [u8]) -> [u8] {
  text.map(c => if c == '\n' { u8(' ') } else { c })
}

pub spec fn spaced_words_in(texts: [Text]) -> [[u8]] { texts.flat_map(text => spaced_words(text)) }

pub proof fn joining_keeps_words(joined: [u8], texts: [Text], gap: u8) {
  require gap is ' ' | '\n', joined == texts.join([gap])
  claim spaced_words(joined) == spaced_words_in(texts)

  if texts.size > 1 {
    earlier = texts[..texts.size - 1]
    last = texts[texts.size - 1]
    joining_keeps_words(earlier.join([gap]), earlier, gap)
    gap_parts_words(joined, earlier.join([gap]), gap, last)
  }
}

proof fn gap_parts_words(joined: [u8], first: [u8], gap: u8, second: [u8]) {
  require gap is ' ' | '\n', joined == first + [gap] + second
  claim spaced_words(joined) == spaced_words(first) + spaced_words(second)

  prove on_one_line(joined) == on_one_line(first) + [' '] + on_one_line(second)
}
