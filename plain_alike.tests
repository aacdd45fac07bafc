// A slow, obvious version of which messages are alike and of their patterns, written from the rules
// in README.md and NOTES.md. It shares no code with the real one.

import ./records { Failure }

// A report's options.
pub data Options { join_alike: Bool = false, exempt_codes: List<Text> = [] }

// A word, or one separator.
data Token { text: Text, is_detail: Bool }

fn is_separator(text: Str) -> Bool { text == " " or text == "\t" or text == "\n" }

fn tokens_in(message: Str) -> List<Token> {
  chars = message.char_list().map(c => "{c}")
  var tokens = List<Token>(), at = 0
  while at < chars.size {
    var end = at + 1, is_quoted = false
    if "'\"`".contains(chars[at]) and chars[end..].has(chars[at]) {
      is_quoted = true
      while chars[end] != chars[at] { end += 1 }
    }

    if not is_separator(chars[at]) {
      while end < chars.size and not is_separator(chars[end]) { end += 1 }
    }

    text = chars[at..end].join("")
    is_marked = text.bytes.any(byte => byte.is_digit() or byte == '/' or byte == '\\')
    tokens.push(Token { text, is_detail: is_quoted or is_marked })
    at = end
  }

  tokens
}

// Whether two messages with this code are alike.
pub fn plain_alike(code: Str, a: Str, b: Str, options: Options) -> Bool {
  if a == b { return true }
  if not options.join_alike or options.exempt_codes.any(exempt => exempt == code) { return false }

  ours = tokens_in(a)
  theirs = tokens_in(b)
  if ours.size != theirs.size { return false }

  for at, token in ours {
    if token != theirs[at] and not (token.is_detail and theirs[at].is_detail) { return false }
  }

  ours.any(token => not token.is_detail and not is_separator(token.text))
}

pub fn are_alike_errors(a: Failure, b: Failure, options: Options) -> Bool {
  a.code == b.code and plain_alike(a.code, a.message, b.message, options)
}

// Sorts root causes into reasons by comparing each with the reasons so far. The commonest is first.
pub fn plain_reasons(roots: [Failure], options: Options) -> List<List<Failure>> {
  var reasons = List<List<Failure>>()
  for root in roots {
    found = reasons.find_where(reason => are_alike_errors(reason[0], root, options))
    if found is some(at) { reasons[at].push(root) } else { reasons.push([root]) }
  }

  reasons.sorted_by(reason => -reason.size)
}

// The pattern of some alike messages.
pub fn plain_pattern(messages: [Text]) -> Text {
  rows = messages.map(message => tokens_in(message))
  List.filled_by(rows[0].size, at => plain_word(rows.map(row => row[at].text))).join("")
}

fn is_punctuation(byte: u8) -> Bool {
  '!' <= byte <= '~' and not byte.is_digit() and not byte.is_letter()
}

// Tries every start and then every ending, from the shortest to the longest.
fn plain_word(words: [Text]) -> Text {
  first = words[0]
  if words.all(word => word == first) { return first }

  var start = "", ending = ""
  for at, byte in first.bytes {
    if is_punctuation(byte) and words.all(word => word.starts_with(first[..at + 1])) {
      start = first[..at + 1]
    }
  }

  for at, byte in reverse first.bytes {
    if is_punctuation(byte) and words.all(word => word[start.size..].ends_with(first[at..])) {
      ending = first[at..]
    }
  }

  "{start}*{ending}"
}
