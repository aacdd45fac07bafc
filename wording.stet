// Writes an error's parts so that each stays on one line, and can't pass for another part.

import ./reading { is_safe }

// An error's code and message, as in `[ENOENT] no such file`. Different errors get different
// labels.
pub fn label(code: Str, message: Str) -> Text {
  claim not result.has('\n') and is_safe(result)

  // A message mustn't be taken for a code.
  words = if message.starts_with("[") { quoted(message) } else { printable(message) }
  if code.is_empty() { words } else { "{code_tag(code)} {words}" }
}

pub fn code_tag(code: Str) -> Text {
  claim not result.has('\n') and is_safe(result)

  "[{printable(code, "]")}]"
}

// The number of errors that something occurs in.
pub fn times(count: Int) -> Text { "(x{count.with_commas()})" }

pub fn frames_text(count: i128) -> Text {
  if count == 1 { "1 frame" } else { "{wide_with_commas(count)} frames" }
}

// A number that's too large for an Int goes without its commas.
pub fn wide_with_commas(count: i128) -> Text {
  if Int.of(count) is some(small) { small.with_commas() } else { "{count}" }
}

// Returns the text as it is, unless it's empty, has spaces around it or a quote at its start, is
// unsafe to print, or has any of the punctuation that will surround it. Then it's quoted.
pub fn printable(text: Str, punctuation: Str = "") -> Text {
  claim not result.has('\n') and is_safe(result)

  is_plain = not text.is_empty()
    and text.trim() == text
    and not text.starts_with("\"")
    and is_safe_to_print(text)
    and not text.bytes.any(byte => punctuation.bytes.has(byte))

  if is_plain { text } else { quoted(text) }
}

fn is_safe_to_print(text: Str) -> Bool {
  claim if result { not text.has('\n') and is_safe(text) }

  for c in text.chars {
    if c.is_unsafe_to_print() { return false }
  }

  true
}

fn quoted(text: Str) -> Text {
  claim not result.has('\n') and is_safe(result)

  var out = "\""
  for c in text.chars {
    invariant is_safe(out)

    match c {
      '"' => out.add("\\\"")
      '\\' => out.add("\\\\")
      '\n' => out.add("\\n")
      '\r' => out.add("\\r")
      '\t' => out.add("\\t")
      _ if c.is_unsafe_to_print() => out.add("\\u\{{Int(c).hex(1)}}")
      else => out.push_char(c)
    }
  }

  out + "\""
}
