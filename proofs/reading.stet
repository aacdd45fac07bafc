// What happens to a reading when pieces of text are joined.

part of reading

pub proof fn safe_texts_join(a: [u8], b: [u8]) {
  about is_safe(a + b)
  claim if is_safe(a) and is_safe(b) { is_safe(a + b) }

  if is_safe(a) and is_safe(b) {
    utf8_join(a, b)
    utf8_chars_join(a, b)
  }
}

pub proof fn ascii_is_safe(text: [u8]) {
  about is_safe(text)
  claim if every byte in text { ' ' <= byte <= '~' } { is_safe(text) }

  decreases text.size

  if text.size > 0 and every byte in text { ' ' <= byte <= '~' } {
    utf8_ascii(text)
    ascii_is_safe(text[1..])
  }
}

pub proof fn safe_text_is_one_line(text: [u8]) {
  claim if is_safe(text) { not text.has('\n') }

  if is_safe(text) and text.find('\n') is some(at) {
    utf8_chars_around(text, at, c => c != '\n')
    utf8_chars_join(text[..at], text[at..])
    prove utf8_chars(text[at..])[0] == '\n'
  }
}

pub proof fn label_has_one_reading(shown: [u8], a: RootCause, b: RootCause) {
  require is_label(shown, a.code, a.message), is_label(shown, b.code, b.message)
  claim a == b

  if a.code.is_empty() {
    one_spelling(shown, a.message, b.message)
  } else {
    prove every end in 1..shown.size - 1 {
      every other in 1..shown.size - 1 {
        if is_tagged(shown, end, a.code, a.message) and is_tagged(shown, other, b.code, b.message) {
          a == b
        }
      }
    } by {
      if is_tagged(shown, end, a.code, a.message) and is_tagged(shown, other, b.code, b.message) {
        tags_end_alike(
          shown[1..end],
          shown[end + 1..],
          a.code,
          shown[1..other],
          shown[other + 1..],
          b.code,
        )
        one_spelling(shown[1..end], a.code, b.code)
        one_spelling(shown[end + 2..], a.message, b.message)
      }
    }
  }
}

proof fn tags_end_alike(
  tag: [u8],
  rest: [u8],
  code: Str,
  other_tag: [u8],
  other_rest: [u8],
  other_code: Str,
) {
  require tag + "]" + rest == other_tag + "]" + other_rest
  require spells(tag, code), tag.starts_with("\"") or not tag.has(']')
  require spells(other_tag, other_code), other_tag.starts_with("\"") or not other_tag.has(']')
  claim tag == other_tag

  prove (tag + "]" + rest)[0] == (other_tag + "]" + other_rest)[0]

  if tag.starts_with("\"") {
    prove other_tag.starts_with("\"")
    prove (tag + "]" + rest)[1..] == escaped(utf8_chars(code)) + "\"" + ("]" + rest)
    prove (other_tag + "]" + other_rest)[1..]
      == escaped(utf8_chars(other_code)) + "\"" + ("]" + other_rest)
    are_code_points(code)
    are_code_points(other_code)
    quotes_end_alike(utf8_chars(code), "]" + rest, utf8_chars(other_code), "]" + other_rest)
  } else {
    joined_parts_match(tag, rest, ']', other_tag, other_rest)
  }
}

proof fn one_spelling(shown: [u8], a: Str, b: Str) {
  require spells(shown, a), spells(shown, b)
  claim a == b

  if shown.starts_with("\"") {
    prove shown[1..] == escaped(utf8_chars(a)) + "\""
    prove shown[1..] == escaped(utf8_chars(b)) + "\""
    are_code_points(a)
    are_code_points(b)
    quotes_end_alike(utf8_chars(a), [], utf8_chars(b), [])
    utf8_back(a, b)
  }
}

proof fn are_code_points(text: [u8]) {
  claim every c in utf8_chars(text) { 0 <= c < 0x11_0000 }
}

// Whatever follows a quoted text, its closing quote can be found and its characters read.
proof fn quotes_end_alike(a: [Int], after_a: [u8], b: [Int], after_b: [u8]) {
  require every c in a { 0 <= c < 0x11_0000 }
  require every c in b { 0 <= c < 0x11_0000 }
  require escaped(a) + "\"" + after_a == escaped(b) + "\"" + after_b
  claim a == b
  decreases a.size

  whole = escaped(a) + "\"" + after_a
  if a.size > 0 { prove escaped(a) == escape(a[0]) + escaped(a[1..]) }
  if b.size > 0 { prove escaped(b) == escape(b[0]) + escaped(b[1..]) }
  prove (whole[0] == '"') == a.is_empty()
  prove (whole[0] == '"') == b.is_empty()
  if a.size > 0 {
    escapes_differ(a[0], escaped(a[1..]) + "\"" + after_a, b[0], escaped(b[1..]) + "\"" + after_b)
    quotes_end_alike(a[1..], after_a, b[1..], after_b)
  }
}

proof fn escapes_differ(a: Int, after_a: [u8], b: Int, after_b: [u8]) {
  require 0 <= a < 0x11_0000, 0 <= b < 0x11_0000, escape(a) + after_a == escape(b) + after_b
  claim a == b and after_a == after_b

  whole = escape(a) + after_a
  prove every at in 0..min(escape(a).size, escape(b).size) {
    escape(a)[at] == whole[at] == escape(b)[at]
  }

  prove escape(a)[0] == escape(b)[0]
  if escape(a)[0] == '\\' {
    prove escape(a)[1] == escape(b)[1]
    if escape(a)[1] == 'u' {
      prove whole[3..] == hexadecimal(a) + "}" + after_a
      prove whole[3..] == hexadecimal(b) + "}" + after_b
      joined_parts_match(hexadecimal(a), after_a, '}', hexadecimal(b), after_b)
    }
  } else {
    prove escape(a) == utf8_of(a) and escape(b) == utf8_of(b)
    prove utf8_of(a).size == utf8_of(b).size
    prove utf8_of(a) == utf8_of(b)
  }

  prove a == b
}

pub proof fn empty_page() { claim is_page("") and lines_in("").is_empty() }

pub proof fn pages_join(a: [u8], b: [u8]) {
  require is_page(a), is_page(b)
  claim is_page(a + b) and lines_in(a + b) == lines_in(a) + lines_in(b)

  if not a.is_empty() {
    body = a[..a.size - 1]
    parts_join(body, '\n', b)
    parts_join(body, '\n', [])
    prove a == body + ['\n'] and a + b == body + ['\n'] + b
    prove a.parts('\n') == body.parts('\n') + [[]]
    prove (a + b).parts('\n') == body.parts('\n') + b.parts('\n')
  }
}

pub proof fn one_line_page(indent: Int, words: [u8]) {
  require indent >= 0, are_words(words)
  claim is_page(repeated_byte(' ', indent) + words + "\n")
  claim lines_in(repeated_byte(' ', indent) + words + "\n") == [Line { indent, words }]

  line = repeated_byte(' ', indent) + words
  ascii_is_safe(repeated_byte(' ', indent))
  safe_text_is_one_line(line)
  parts_join(line, '\n', [])
  prove line.skip(0, ascii_set(" ")) == indent
}
