// Finds the details in a message, such as ids, ports and paths. Messages that differ only in those
// are alike.

// Whether alike messages are joined, and the codes whose messages never are.
pub data Joining { is_on: Bool, exempt_codes: Set<Text> }

pub fn Joining.new(is_on: Bool, exempt_codes: [Str] = []) -> Joining {
  Joining { is_on, exempt_codes: Set.of(exempt_codes.map(code => copy code)) }
}

// All of a message but its details. Two messages are alike exactly if their shapes are equal.
// `fixed` has the text before each detail, and then the text after the last one.
pub data Shape { code: Str, fixed: List<Str> }

// A message that's been cut at its details.
pub type Split {
  pub readonly message: Str,
  pub readonly shape: Shape,
  pub readonly details: List<Str>,
}
  claim @shape.fixed.size == @details.size + 1
  claim @message == woven(@shape.fixed, @details, @details.size) + @shape.fixed[@details.size]

// The first `count` details, each after the text that comes before it.
pub spec fn woven(fixed: [Str], details: [Str], count: Int) -> [u8] {
  decreases max(count, 0)

  if not 0 < count <= min(fixed.size, details.size) { return [] }
  woven(fixed, details, count - 1) + fixed[count - 1] + details[count - 1]
}

// A message that's only alike to an equal one is left whole, as if it had no details.
pub fn Joining.split(self, code: Str, message: Str) -> Split {
  from code, message
  claim result.message == message and result.shape.code == code

  if @is_on and not @exempt_codes.has(code) {
    split = split_at_details(code, message)
    if split.shape.fixed.any(text => has_a_word(text)) { return split }
  }

  Split { message, shape: Shape { code, fixed: [message] }, details: [] }
}

const separators = ascii_set(" \t\n")
const quotes = ascii_set("'\"`")
const detail_marks = ascii_set("0123456789/\\")

fn has_a_word(text: Str) -> Bool { text.bytes.skip(0, separators) < text.size }

fn split_at_details(code: Str, message: Str) -> Split {
  claim result.message == message and result.shape.code == code

  var fixed = List<Str>(), details = List<Str>(), start = 0, at = 0
  while at < message.size {
    // The pieces so far make up all of the message before `start`.
    invariant message[..start] == woven(fixed, details, details.size)
    decreases message.size - at

    if separators.has(message[at]) {
      at += 1
      continue
    }

    word = first_word(message[at..])
    if word.is_detail {
      fixed.push(message[start..at])
      details.push(message[at..at + word.size])
      start = at + word.size
    }

    at += word.size
  }

  fixed.push(message[start..])
  Split { message, shape: Shape { code, fixed }, details }
}

data Word { size: Size, is_detail: Bool }

fn first_word(text: [u8]) -> Word {
  require not text.is_empty(), not separators.has(text[0])
  claim 0 < result.size <= text.size
  claim result.size == text.size or separators.has(text[result.size])

  // A search that fails has passed the last of that mark, so a message has at most three of those.
  if quotes.has(text[0]) and text[1..].find(text[0]) is some(inside) {
    closed = inside + 2
    return Word { size: closed + text[closed..].find_in_or_end(separators), is_detail: true }
  }

  size = text.find_in_or_end(separators)
  Word { size, is_detail: text[..size].find_in(detail_marks) is not none }
}
