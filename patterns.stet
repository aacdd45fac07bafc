// Writes the pattern of some alike messages, which has a `*` where they differ.

import ./alike { Joining, Split }

// Returns the pattern of these messages, or none unless they differ and are all alike.
pub fn common_pattern(code: Str, messages: [Str], joining: Joining) -> Text? {
  if messages.size < 2 { return none }

  first = joining.split(code, messages[0])
  var splits = List<Split>()
  for message in messages {
    split = joining.split(code, message)
    if split.shape != first.shape { return none }
    splits.push(split)
  }

  pattern_of(splits)
}

pub fn pattern_of(splits: [Split]) -> Text {
  proved require not splits.is_empty() and every split in splits { split.shape == splits[0].shape }

  fixed = splits[0].shape.fixed
  var pattern: Text = fixed[0]
  for at in 1..fixed.size {
    pattern.add(word_pattern(splits.map(split => split.details[at - 1])))
    pattern.add(fixed[at])
  }

  pattern
}

const punctuation = ascii_set("!\"#$%&'()*+,-./:;<=>?@[\\]^_`\{|}~")

fn word_pattern(words: [Str]) -> Text {
  require not words.is_empty()

  if words.all(word => word == words[0]) { return words[0] }

  var start = words[0]
  for word in words { start = start.common_prefix(word) }
  last_mark = start.bytes.find_last_where(byte => punctuation.has(byte))
  start = if last_mark is some(at) { start[..at + 1] } else { "" }

  // Only what follows the start is compared, so the two can't overlap.
  var ending = words[0][start.size..]
  for word in words { ending = ending.common_suffix(word[start.size..]) }
  ending = ending[ending.bytes.find_in_or_end(punctuation)..]

  "{start}*{ending}"
}
