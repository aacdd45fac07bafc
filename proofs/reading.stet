// What happens to a reading when pieces of text are joined.

part of reading

pub proof fn safe_texts_join(a: [u8], b: [u8]) {
  about is_safe(a + b)
  claim if is_safe(a) and is_safe(b) { is_safe(a + b) }
}

pub proof fn ascii_is_safe(text: [u8]) {
  about is_safe(text)
  claim if every byte in text { ' ' <= byte <= '~' } { is_safe(text) }

  decreases text.size

  if text.size > 0 and every byte in text { ' ' <= byte <= '~' } { ascii_is_safe(text[1..]) }
}

pub proof fn safe_text_is_one_line(text: [u8]) {
  claim if is_safe(text) { not text.has('\n') }
}

pub proof fn label_has_one_reading(shown: [u8], a: RootCause, b: RootCause) {
  require is_label(shown, a.code, a.message), is_label(shown, b.code, b.message)
  claim a == b

  if a.code.is_empty() {
    one_spelling(shown, a.message, b.message)
  } else {
    prove every end in 1..shown.size - 1 {
      every other in 1..shown.size - 1 {
        if is_tagged(shown, end, a.code, a.message) and is_tagged(shown, other, b.code, b.message) {
          a == b
        }
      }
    } by {
      if is_tagged(shown, end, a.code, a.message) and is_tagged(shown, other, b.code, b.message) {
        tags_end_alike(
          shown[1..end],
          shown[end + 1..],
          a.code,
          shown[1..other],
          shown[other + 1..],
          b.code,
        )
        one_spelling(shown[1..end], a.code, b.code)
        one_spelling(shown[end + 2..], a.message, b.message)
      }
    }
  }
}

proof fn tags_end_alike(
  tag: [u8],
  rest: [u8],
  code: Str,
  other_tag: [u8],
  other_rest: [u8],
  other_code: Str,
) {
  require tag + "]" + rest == other_tag + "]" + other_rest
  require spells(tag, code), tag.starts_with("\"") or not tag.has(']')
  require spells(other_tag, other_code), other_tag.starts_with("\"") or not other_tag.has(']')
  claim tag == other_tag

  if tag.starts_with("\"") {
    are_code_points(code)
    quotes_end_alike(utf8_chars(code), "]" + rest, utf8_chars(other_code), "]" + other_rest)
  }
}

proof fn one_spelling(shown: [u8], a: Str, b: Str) {
  require spells(shown, a), spells(shown, b)
  claim a == b

  if shown.starts_with("\"") {
    are_code_points(a)
    quotes_end_alike(utf8_chars(a), [], utf8_chars(b), [])
    utf8_back(a, b)
  }
}

proof fn are_code_points(text: [u8]) {
  claim every c in utf8_chars(text) { 0 <= c < 0x11_0000 }
}

// Whatever follows a quoted text, its closing quote can be found and its characters read.
proof fn quotes_end_alike(a: [Int], after_a: [u8], b: [Int], after_b: [u8]) {
  require every c in a { 0 <= c < 0x11_0000 }
  require every c in b { 0 <= c < 0x11_0000 }
  require escaped(a) + "\"" + after_a == escaped(b) + "\"" + after_b
  claim a == b
  decreases a.size

  if a.size > 0 { prove escaped(a) == escape(a[0]) + escaped(a[1..]) }
  if b.size > 0 { prove escaped(b) == escape(b[0]) + escaped(b[1..]) }
  if a.size > 0 {
    escapes_differ(a[0], escaped(a[1..]) + "\"" + after_a, b[0], escaped(b[1..]) + "\"" + after_b)
    quotes_end_alike(a[1..], after_a, b[1..], after_b)
  }
}

proof fn escapes_differ(a: Int, after_a: [u8], b: Int, after_b: [u8]) {
  require 0 <= a < 0x11_0000, 0 <= b < 0x11_0000, escape(a) + after_a == escape(b) + after_b
  claim a == b and after_a == after_b

  if escape(a)[0] == '\\' {
    if escape(a)[1] == 'u' {
      joined_parts_match(hexadecimal(a), after_a, '}', hexadecimal(b), after_b)
    }
  }

  prove a == b
}

pub spec fn no_counts() -> Counts {
  Counts { headings: [], messages: 0, shown: 0, folded: 0, foreign: [] }
}

pub spec fn counts_on(line: Line) -> Counts {
  Counts {
    headings: heading_on(line),
    messages: messages_on(line.words),
    shown: shown_on(line.words),
    folded: folded_on(line.words),
    foreign: foreign_on(line),
  }
}

pub spec fn Counts.plus(self, other: Counts) -> Counts {
  Counts {
    headings: @headings + other.headings,
    messages: @messages + other.messages,
    shown: @shown + other.shown,
    folded: @folded + other.folded,
    foreign: @foreign + other.foreign,
  }
}

pub proof fn empty_page() {
  claim is_page("") and lines_in("").is_empty() and counts_in("") == no_counts()
}

pub proof fn pages_join(a: [u8], b: [u8]) {
  require is_page(a), is_page(b)
  claim is_page(a + b) and lines_in(a + b) == lines_in(a) + lines_in(b)
  claim counts_in(a + b) == counts_in(a).plus(counts_in(b))

  if not a.is_empty() {
    body = a[..a.size - 1]
    prove a == body + ['\n'] and a + b == body + ['\n'] + b
  }
}

pub proof fn one_line_page(indent: Int, words: [u8]) {
  require indent >= 0, are_words(words)
  claim is_page(repeated_byte(' ', indent) + words + "\n")
  claim lines_in(repeated_byte(' ', indent) + words + "\n") == [Line { indent, words }]
  claim counts_in(repeated_byte(' ', indent) + words + "\n") == counts_on(Line { indent, words })

  line = repeated_byte(' ', indent) + words
  safe_text_is_one_line(line)
  prove line.skip(0, ascii_set(" ")) == indent
}

// A number in brackets reads back, whatever words are in there with it.
pub proof fn count_reads_back(before: [u8], prefix: [u8], count: Int, suffix: [u8], after: [u8]) {
  require count >= 0, not before.has('(')
  require every byte in prefix { byte != ')' and not '0' <= byte <= '9' }
  require every byte in suffix { byte != ')' and not '0' <= byte <= '9' }
  claim bracketed(before + "(" + prefix + numeral(count) + suffix + ")" + after) == count

  inside = prefix + numeral(count) + suffix
  decimal_without_commas(count)
  decimal_back(count)
  prove digits_in(numeral(count)) == decimal(count)
  prove digits_in(prefix).is_empty() and digits_in(suffix).is_empty()
  prove digits_in(inside) == decimal(count)
  cut_join(before, '(', inside + ")" + after)
  cut_join(inside, ')', after)
}

// How a heading starts, up to its count.
pub spec fn is_kind(kind: [u8]) -> Bool {
  (is_named(kind, "error") or is_named(kind, "caused by") or is_named(kind, "root cause"))
    and not kind.has(':')
    and not kind.has('(')
}

pub spec fn is_named(kind: [u8], name: [u8]) -> Bool {
  kind == name or kind.starts_with(name + " at depth ")
}

pub proof fn heading_reads_back(kind: [u8], count: Int, title: [u8], subject: [u8]) {
  require is_kind(kind), count >= 1
  require title == if count == 1 { kind } else { kind + " " + "(" + "x" + numeral(count) + ")" }
  claim meaning(title + ": " + subject) == :heading(count)

  words = title + ": " + subject
  count_reads_back(kind + " ", "x", count, "", "")
  prove words.cut(':').0 == title
  prove is_titled(words, "error") or is_titled(words, "caused by") or is_titled(words, "root cause")
  prove words.starts_with("error")
    or words.starts_with("caused by")
    or words.starts_with("root cause")
}

// The lines at the top and the bottom of the report start with a number, so they aren't added in.
pub proof fn numbers_are_not_counts(count: Int, words: [u8]) {
  require count >= 0, words.starts_with(numeral(count)), is_tallied(words[numeral(count).size..])
  claim meaning(words) is :no_count

  prove words[numeral(count).size] == ' '
  prove words.skip(0, ascii_set("0123456789,")) == numeral(count).size
}

pub proof fn gaps_are_not_counts(words: [u8]) {
  about meaning(words)
  claim if words.is_empty() { meaning(words) is :foreign }
}

pub proof fn marked_words_are_foreign(words: [u8]) {
  claim if words.starts_with("|") { meaning(words) is :foreign }
}

// None of the report's own lines starts with the mark.
pub proof fn just_foreign_lines_are_marked(page: [u8]) {
  require every line in counts_in(page).foreign { line.words.starts_with("|") }
  claim lines_in(page).filter(line => line.words.starts_with("|")) == counts_in(page).foreign

  marked_lines_are_foreign(lines_in(page))
}

proof fn marked_lines_are_foreign(lines: [Line]) {
  require every line in lines.flat_map(line => foreign_on(line)) { line.words.starts_with("|") }
  claim lines.filter(line => line.words.starts_with("|"))
    == lines.flat_map(line => foreign_on(line))
  decreases lines.size

  if lines.last() is some(last) {
    rest = lines[..lines.size - 1]
    marked_words_are_foreign(last.words)
    marked_lines_are_foreign(rest)
  }
}

pub proof fn holds_its_middle(start: [u8], middle: [u8], end: [u8]) {
  claim (start + middle + end).contains(middle)
}
