// What happens to a reading when pieces of text are joined.

part of reading

pub proof fn safe_texts_join(a: [u8], b: [u8]) {
  about is_safe(a + b)
  claim if is_safe(a) and is_safe(b) { is_safe(a + b) }

  if is_safe(a) and is_safe(b) {
    utf8_join(a, b)
    utf8_chars_join(a, b)
  }
}

pub proof fn ascii_is_safe(text: [u8]) {
  about is_safe(text)
  claim if every byte in text { ' ' <= byte <= '~' } { is_safe(text) }

  decreases text.size

  if text.size > 0 and every byte in text { ' ' <= byte <= '~' } {
    utf8_ascii(text)
    ascii_is_safe(text[1..])
  }
}

pub proof fn safe_text_is_one_line(text: [u8]) {
  claim if is_safe(text) { not text.has('\n') }

  if is_safe(text) and text.find('\n') is some(at) {
    utf8_chars_around(text, at, c => c != '\n')
    utf8_chars_join(text[..at], text[at..])
    prove utf8_chars(text[at..])[0] == '\n'
  }
}
