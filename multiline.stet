// Shows a message of several lines on several lines, none of which can pass for the report's own.

import ./reading { are_words, expanded, is_safe, is_safe_apart_from_tabs, meaning, with_mark }
import ./wording { quoted }

const tab_width = 8

// What goes in a heading or on a `message` line. Without the option, that's the whole message.
pub fn first_line(message: Str, multiline: Bool) -> Str {
  claim result == if multiline and message.has('\n') { message.line_list()[0] } else { message }

  // `lines` would drop a byte order mark from this one.
  if multiline and message.cut('\n') is (line, some(_)) { line.trim_suffix("\r") } else { message }
}

// The rest of the message, as it was written. Without the option, there's no more.
pub fn lines_after_first(message: Str, multiline: Bool) -> List<Str> {
  spec all = message.line_list()
  claim result == if multiline { all[min(1, all.size)..] } else { [] }

  if multiline and message.has('\n') { message.lines()[1..] } else { [] }
}

// What's shown for a line after a message's first. The mark is all that tells it from the report's
// own lines, so none of those may start with it.
pub fn marked(line: Str) -> Text {
  claim result == with_mark(line)
  claim are_words(result) and meaning(result) is :foreign

  proof reading.marked_words_are_foreign(with_mark(line))
  if line.is_empty() { return "|" }
  if as_written(line) is some(text) { return "| {text}" }

  spaces = line.bytes.skip(0, " ")
  "| {line[..spaces]}{quoted(line[spaces..])}"
}

// Turns each tab into spaces, since the indent and the mark would move a terminal's own tab stops.
// Returns none if any other character is unsafe to print.
fn as_written(line: Str) -> Text? {
  claim (result is not none) == is_safe_apart_from_tabs(utf8_chars(line))
  claim if result is some(text) { is_safe(text) and text == expanded(utf8_chars(line), 0) }

  var out = "", past_stop = 0
  for c in line.chars {
    invariant 0 <= past_stop < tab_width and is_safe(out)
    invariant is_safe_apart_from_tabs(utf8_chars(_rest))
      == is_safe_apart_from_tabs(utf8_chars(line))
    invariant out.bytes + expanded(utf8_chars(_rest), past_stop) == expanded(utf8_chars(line), 0)

    prove c.is_unsafe_to_print() == (reading.is_control(Int(c)) or reading.is_raw_byte(Int(c)))
    if c == '\t' {
      out.add(" ".repeat(tab_width - past_stop))
      past_stop = 0
    } else if c.is_unsafe_to_print() {
      return none
    } else {
      out.push_char(c)
      past_stop = (past_stop + 1) % tab_width
    }
  }

  out
}
