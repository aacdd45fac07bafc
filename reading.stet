// How someone reads the text that's printed. The claims about that text are in these terms, and
// nothing here uses the code that writes it.

part proofs/reading

import ./records { RootCause }

// The text has nothing that could break its line, control a terminal or change its direction.
pub spec fn is_safe(text: [u8]) -> Bool {
  opaque
  is_utf8(text) and every c in utf8_chars(text) { not is_control(c) }
}

pub spec fn is_control(c: Int) -> Bool {
  c < 0x20
    or 0x7f <= c <= 0x9f
    or 0x2028 <= c <= 0x202e
    or 0x2066 <= c <= 0x2069
    or c == 0x61c
    or c == 0x200e
    or c == 0x200f
}

// The label is the code in brackets, if there is one, and then the message.
pub spec fn is_label(shown: [u8], code: [u8], message: [u8]) -> Bool {
  if code.is_empty() { return spells(shown, message) and not shown.starts_with("[") }

  any end in 1..shown.size - 1 { is_tagged(shown, end, code, message) }
}

// The code's closing bracket is at `end`. A code with such a bracket of its own is in quotes.
pub spec fn is_tagged(shown: [u8], end: Int, code: [u8], message: [u8]) -> Bool {
  1 <= end < shown.size - 1
    and shown == "[" + shown[1..end] + "] " + shown[end + 2..]
    and spells(shown[1..end], code)
    and (shown[1..end].starts_with("\"") or not code.has(']'))
    and spells(shown[end + 2..], message)
}

// What's shown is either the text itself, or all its characters in quotes.
pub spec fn spells(shown: [u8], text: [u8]) -> Bool {
  if shown.starts_with("\"") { shown == in_quotes(text) } else { shown == text }
}

pub spec fn in_quotes(text: [u8]) -> [u8] { "\"" + escaped(utf8_chars(text)) + "\"" }

pub spec fn escaped(chars: [Int]) -> [u8] { chars.flat_map(c => escape(c)) }

pub spec fn escape(c: Int) -> [u8] {
  if not 0 <= c < 0x11_0000 { return [] }
  if c == '"' { return "\\\"" }
  if c == '\\' { return "\\\\" }
  if c == '\n' { return "\\n" }
  if c == '\r' { return "\\r" }
  if c == '\t' { return "\\t" }
  if is_control(c) or is_raw_byte(c) { "\\u\{" + hexadecimal(c) + "}" } else { utf8_of(c) }
}

// These stand for the bytes of a file's name that aren't valid UTF-8.
pub spec fn is_raw_byte(c: Int) -> Bool { 0x10_fe80 <= c <= 0x10_feff }

pub spec fn hexadecimal(n: Int) -> [u8] {
  decreases max(n, 0)
  claim not result.has('}')
  claim n < 0 or value_of_digits(result, 16) == n

  if n < 0 { return [] }
  (if n < 16 { [] } else { hexadecimal(n / 16) }) + ["0123456789abcdef"[n % 16]]
}

// A line of the full report, as the spaces at its start and the rest.
pub spec data Line { indent: Int, words: List<u8> }

// Every line of the text ends with a line feed, and is otherwise safe to print.
pub spec fn is_page(text: [u8]) -> Bool {
  opaque
  (text.is_empty() or text[text.size - 1] == '\n')
    and every line in text.parts('\n') { is_safe(line) }
}

pub spec fn lines_in(page: [u8]) -> [Line] {
  opaque
  parts = page.parts('\n')
  parts[..parts.size - 1].map(line => {
    indent = line.skip(0, ascii_set(" "))
    Line { indent, words: line[indent..] }
  })
}

// The words are `{count} x {label}`, and nothing more.
pub spec fn lists(words: [u8], count: Int, cause: RootCause) -> Bool {
  start = decimal_with_commas(count) + " x "
  words.starts_with(start) and is_label(words[start.size..], cause.code, cause.message)
}

// These can follow the indent, and will be read as just one line.
pub spec fn are_words(words: [u8]) -> Bool { is_safe(words) and not words.starts_with(" ") }

// The words have the form of one of the lines that the report writes for itself.
pub spec fn is_own_line(words: [u8]) -> Bool {
  opaque
  is_titled(words, "error")
    or is_titled(words, "caused by")
    or is_titled(words, "root cause")
    or is_titled(words, "hint")
    or words.starts_with("message (x")
    or words.starts_with("at ")
    or is_between(words, "stack ", "):")
    or is_between(words, "variants of ", ":")
    or is_between(words, "... ", " folded)")
    or (words.starts_with("... ") and words.contains(" more message"))
    or (words.starts_with("... ") and words.contains(" more hint"))
    or (words.starts_with("with ") and words.contains(" = "))
    or is_tally(words)
    or words == "no failures"
}

pub spec fn is_titled(words: [u8], title: [u8]) -> Bool {
  words.starts_with(title + ": ")
    or words.starts_with(title + " (x")
    or words.starts_with(title + " at depth ")
}

// The lines at the top and the bottom of the report start with a number.
pub spec fn is_tally(words: [u8]) -> Bool {
  end = words.skip(0, ascii_set("0123456789,"))
  end > 0 and is_tallied(words[end..])
}

pub spec fn is_tallied(rest: [u8]) -> Bool {
  rest.starts_with(" x ")
    or is_between(rest, " failure", ":")
    or is_between(rest, " frame", " folded")
}

pub spec fn is_between(words: [u8], start: [u8], end: [u8]) -> Bool {
  words.starts_with(start) and words.ends_with(end)
}

// What a line counts. It's `foreign` if it isn't one of the report's own.
pub spec type Meaning = heading(Int) | messages(Int) | frame | folded(Int) | no_count | foreign

pub spec fn meaning(words: [u8]) -> Meaning {
  opaque
  if not is_own_line(words) { return :foreign }
  if words.starts_with("at ") { return :frame }
  if words.starts_with("message ") { return :messages(bracketed(words)) }
  if words.starts_with("... ") and words.ends_with(")") {
    return if words.ends_with(" folded)") {
      :folded(bracketed(words))
    } else {
      :messages(bracketed(words))
    }
  }

  if words.starts_with("error")
      or words.starts_with("caused by")
      or words.starts_with("root cause") {
    title = words.cut(':').0
    return :heading(if title.has('(') { bracketed(title) } else { 1 })
  }

  :no_count
}

// The number in the first pair of brackets, as in `(x1,200)` or `(1,200 frames folded)`.
pub spec fn bracketed(words: [u8]) -> Int {
  value_of_digits(digits_in((words.cut('(').1 else []).cut(')').0), 10)
}

pub spec fn digits_in(text: [u8]) -> [u8] { text.filter(byte => '0' <= byte <= '9') }

// What a reader gets by going through a page and adding up its counts. `messages` is the number of
// errors that the lines about messages stand for. `foreign` has the lines that aren't the report's
// own, apart from the empty ones between its parts.
pub spec data Counts {
  headings: List<Heading>,
  messages: Int,
  shown: Int,
  folded: Int,
  foreign: List<Line>,
}

pub spec data Heading { indent: Int, count: Int }

pub spec fn counts_in(page: [u8]) -> Counts {
  opaque
  lines = lines_in(page)
  Counts {
    headings: lines.flat_map(line => heading_on(line)),
    messages: lines.sum(line => messages_on(line.words)),
    shown: lines.sum(line => shown_on(line.words)),
    folded: lines.sum(line => folded_on(line.words)),
    foreign: lines.flat_map(line => foreign_on(line)),
  }
}

pub spec fn heading_on(line: Line) -> [Heading] {
  if meaning(line.words) is :heading(count) { [Heading { indent: line.indent, count }] } else { [] }
}

pub spec fn messages_on(words: [u8]) -> Int {
  if meaning(words) is :messages(count) { count } else { 0 }
}

pub spec fn shown_on(words: [u8]) -> Int {
  if meaning(words) is :frame { 1 } else { 0 }
}

pub spec fn folded_on(words: [u8]) -> Int {
  if meaning(words) is :folded(count) { count } else { 0 }
}

pub spec fn foreign_on(line: Line) -> [Line] {
  is_gap = line.indent == 0 and line.words.is_empty()
  if meaning(line.words) is :foreign and not is_gap { [line] } else { [] }
}

pub spec fn with_mark(line: [u8]) -> [u8] {
  if line.is_empty() { return "|" }
  if is_safe_apart_from_tabs(utf8_chars(line)) { return "| " + expanded(utf8_chars(line), 0) }

  spaces = line.skip(0, ascii_set(" "))
  "| " + line[..spaces] + in_quotes(line[spaces..])
}

// None of the characters is unsafe to print, apart from tabs.
pub spec fn is_safe_apart_from_tabs(chars: [Int]) -> Bool {
  every c in chars { c == '\t' or not (is_control(c) or is_raw_byte(c)) }
}

// The characters, with spaces in place of each tab, up to the next multiple of eight columns. They
// start this many columns past one.
pub spec fn expanded(chars: [Int], past_stop: Int) -> [u8] {
  decreases chars.size

  c = chars.first() else return []
  if c == '\t' {
    return repeated_byte(' ', 8 - past_stop) + expanded(chars[1..], 0)
  }

  (if 0 <= c < 0x11_0000 { utf8_of(c) } else { [] }) + expanded(chars[1..], (past_stop + 1) % 8)
}

pub spec fn ends_with_totals(page: [u8], shown: Int, folded: Int) -> Bool {
  noun: [u8] = if shown + folded == 1 { " frame: " } else { " frames: " }
  page.ends_with(
    "\n"
      + numeral(shown + folded)
      + noun
      + numeral(shown)
      + " shown, "
      + numeral(folded)
      + " folded\n"
  )
}

// How a number of frames is written.
pub spec fn numeral(count: Int) -> [u8] {
  if Int.min_value() <= count <= Int.max_value() {
    decimal_with_commas(count)
  } else {
    signed_decimal(count)
  }
}
