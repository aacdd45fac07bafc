// Shows a message of several lines on several lines, none of which can pass for the report's own.

import unicode
import ./reading { are_words, in_quotes, is_own_line, is_titled, meaning }
import ./wording { is_safe_to_print, quoted }

// What goes in a heading or on a `message` line. Without the option, that's the whole message.
pub fn first_line(message: Str, multiline: Bool) -> Str {
  claim result == if multiline and message.has('\n') { message.line_list()[0] } else { message }

  // `lines` would drop a byte order mark from this one.
  if multiline and message.cut('\n') is (line, some(_)) { line.trim_suffix("\r") } else { message }
}

pub fn later_lines(message: Str, multiline: Bool) -> List<Str> {
  spec all = message.line_list()
  claim result == if multiline { all[min(1, all.size)..] } else { [] }

  if multiline and message.has('\n') { message.lines()[1..] } else { [] }
}

// What's shown for a line after a message's first, apart from its leading spaces. Nothing marks
// such a line as part of a message, so it's quoted if it could be taken for anything else.
pub fn later_words(words: Str) -> Text {
  proved require not words.starts_with(" ")
  claim are_words(result) and meaning(result) is :foreign
  claim result == words or result == in_quotes(words)

  is_plain = is_safe_to_print(words)
    and not has_report_form(words)
    and not has_report_form(unicode.trim(words))

  proof reading.quoted_words_are_foreign(in_quotes(words))
  if is_plain { words } else { quoted(words) }
}

// Every kind of line that the report writes has to be here, or a message could forge it.
fn has_report_form(words: Str) -> Bool {
  claim result == is_own_line(words)

  if words.starts_with("... ") {
    return words.ends_with(" folded)")
      or words.contains(" more message")
      or words.contains(" more hint")
  }

  number_size = words.bytes.skip(0, ascii_set("0123456789,"))
  if number_size > 0 {
    rest = words.bytes[number_size..]
    return rest.starts_with(" x ")
      or (rest.starts_with(" failure") and rest.ends_with(":"))
      or (rest.starts_with(" frame") and rest.ends_with(" folded"))
  }

  has_title(words, "error")
    or has_title(words, "caused by")
    or has_title(words, "root cause")
    or has_title(words, "hint")
    or words.starts_with("message (x")
    or words.starts_with("at ")
    or (words.starts_with("with ") and words.contains(" = "))
    or (words.starts_with("stack ") and words.ends_with("):"))
    or (words.starts_with("variants of ") and words.ends_with(":"))
    or words == "no failures"
}

// As in `root cause: `, `root cause (x2): ` and `root cause at depth 17: `.
fn has_title(words: Str, title: Str) -> Bool {
  claim result == is_titled(words, title)

  rest = words.bytes.strip_prefix(title) else return false
  rest.starts_with(": ") or rest.starts_with(" (x") or rest.starts_with(" at depth ")
}
