// Why a text fits a pattern if its parts fit the pattern's parts.

part of patterns

proof fn fits_itself(text: [u8]) {
  claim fits(text, text)
  decreases text.size

  if text.size > 0 { fits_itself(text[..text.size - 1]) }
}

proof fn fits_join(a: [u8], a_pattern: [u8], b: [u8], b_pattern: [u8]) {
  require fits(a, a_pattern), fits(b, b_pattern)
  claim fits(a + b, a_pattern + b_pattern)
  decreases b_pattern.size

  if b_pattern.last() is some(last) {
    before = b_pattern[..b_pattern.size - 1]
    if last == '*' {
      prove every end in 0..=b.size {
        if fits(b[..end], before) { fits(a + b, a_pattern + b_pattern) }
      } by {
        fits_join(a, a_pattern, b[..end], before)
      }
    } else {
      fits_join(a, a_pattern, b[..b.size - 1], before)
    }
  }
}

proof fn fits_around(word: [u8], start: [u8], ending: [u8]) {
  require word.starts_with(start), word[start.size..].ends_with(ending)
  claim fits(word, start + "*" + ending)
}
