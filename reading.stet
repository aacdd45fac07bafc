// How someone reads the text that's printed. The claims about that text are in these terms, and
// nothing here uses the code that writes it.

part proofs/reading

// The text has nothing that could break its line, control a terminal or change its direction.
pub spec fn is_safe(text: [u8]) -> Bool {
  opaque
  is_utf8(text) and every c in utf8_chars(text) { not is_control(c) }
}

pub spec fn is_control(c: Int) -> Bool {
  c < 0x20
    or 0x7f <= c <= 0x9f
    or 0x2028 <= c <= 0x202e
    or 0x2066 <= c <= 0x2069
    or c == 0x61c
    or c == 0x200e
    or c == 0x200f
}
