// Writes an error's parts so that each stays on one line, and can't pass for another part.

import unicode
import ./reading { escaped, hexadecimal, in_quotes, is_label, is_safe, is_tagged, numeral, spells }

// An error's code and message, as in `[ENOENT] no such file`. Different errors get different
// labels.
pub fn label(code: Str, message: Str) -> Text {
  claim not result.has('\n') and is_safe(result)
  claim is_label(result, code, message)

  // A message mustn't be taken for a code.
  words = if message.starts_with("[") { quoted(message) } else { quoted_if_needed(message) }
  if code.is_empty() { return words }

  tag = code_tag(code)
  shown = "{tag} {words}"
  prove is_tagged(shown, tag.size - 1, code, message)
  shown
}

// A pattern with its code, and the number of different messages that it stands for. The pattern of
// just one message is that message.
pub fn pattern_label(code: Str, pattern: Str, variants: Size) -> Text {
  claim not result.has('\n') and is_safe(result)
  claim result
    == label(code, pattern)
      + if variants == 1 { "" } else { " (" + numeral(variants) + " variants)" }

  shown = label(code, pattern)
  if variants == 1 { shown } else { "{shown} ({variants.with_commas()} variants)" }
}

pub fn code_tag(code: Str) -> Text {
  claim not result.has('\n') and is_safe(result)

  "[{quoted_if_needed(code, "]")}]"
}

// The number of errors that something occurs in.
pub fn times(count: Int) -> Text {
  claim is_safe(result) and result == "(x" + numeral(count) + ")"

  "(x{count.with_commas()})"
}

pub fn frames_text(count: i128) -> Text {
  claim is_safe(result) and result == numeral(count) + if count == 1 { " frame" } else { " frames" }

  if count == 1 { "1 frame" } else { "{wide_with_commas(count)} frames" }
}

// A number that's too large for an Int goes without its commas.
pub fn wide_with_commas(count: i128) -> Text {
  claim is_safe(result) and result == numeral(count)

  if Int.of(count) is some(small) { small.with_commas() } else { "{count}" }
}

// Returns the text as it is, unless it's empty, has spaces around it or a quote at its start, is
// unsafe to print, or has any of the punctuation that will surround it. Then it's quoted.
pub fn quoted_if_needed(text: Str, punctuation: Str = "") -> Text {
  claim not result.has('\n') and is_safe(result)
  claim spells(result, text)
  claim result.starts_with("\"") or every byte in punctuation.bytes { not result.has(byte) }

  is_plain = not text.is_empty()
    and unicode.trim(text) == text
    and not text.starts_with("\"")
    and is_safe_to_print(text)
    and not text.bytes.any(byte => punctuation.bytes.has(byte))

  if is_plain { text } else { quoted(text) }
}

fn is_safe_to_print(text: Str) -> Bool {
  claim if result { not text.has('\n') and is_safe(text) }

  for c in text.chars {
    if c.is_unsafe_to_print() { return false }
  }

  true
}

pub fn quoted(text: Str) -> Text {
  claim not result.has('\n') and is_safe(result)
  claim result == in_quotes(text)

  var out = "\""
  for c in text.chars {
    invariant is_safe(out)
    invariant out.bytes + escaped(utf8_chars(_rest)) == "\"" + escaped(utf8_chars(text))

    prove c.is_unsafe_to_print() == (reading.is_control(Int(c)) or reading.is_raw_byte(Int(c)))
    match c {
      '"' => out.add("\\\"")
      '\\' => out.add("\\\\")
      '\n' => out.add("\\n")
      '\r' => out.add("\\r")
      '\t' => out.add("\\t")
      _ if c.is_unsafe_to_print() => out.add("\\u\{{code_point(c)}}")
      else => out.push_char(c)
    }
  }

  out + "\""
}

fn code_point(c: Char) -> Text {
  claim result == hexadecimal(Int(c))

  Int(c).hex(1)
}
