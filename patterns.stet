// Writes the pattern of some alike messages, which has a `*` where they differ.

part proofs/patterns

import ./alike { Joining, Split, woven }
import ./tally { Counted }

// Whether the text is the pattern, with some text or none for each `*`.
pub spec fn fits(text: [u8], pattern: [u8]) -> Bool {
  opaque

  decreases pattern.size

  last = pattern.last() else return text.is_empty()
  before = pattern[..pattern.size - 1]
  if last == '*' {
    any end in 0..=text.size { fits(text[..end], before) }
  } else {
    text.last() == last and fits(text[..text.size - 1], before)
  }
}

// Returns the pattern of these messages, or none unless they differ and are all alike.
pub fn common_pattern(code: Str, messages: [Counted<Text>], joining: Joining) -> Text? {
  claim if result is some(pattern) {
    joining.is_on and every message in messages { fits(message.value, pattern) }
  }

  if not joining.is_on or messages.size < 2 { return none }

  first = joining.split(code, messages[0].value)
  var splits = List<Split>()
  for at, message in messages {
    invariant splits.size == at
    invariant every done, split in splits {
      split.message == messages[done].value and split.shape == first.shape
    }

    split = joining.split(code, message.value)
    if split.shape != first.shape { return none }
    splits.push(split)
  }

  pattern_of(splits)
}

pub fn pattern_of(splits: [Split]) -> Text {
  proved require not splits.is_empty() and every split in splits { split.shape == splits[0].shape }
  claim every split in splits { fits(split.message, result) }
  claim if every split in splits { split == splits[0] } { result == splits[0].message }

  fixed = splits[0].shape.fixed
  var pattern: Text = fixed[0]
  for at in 1..fixed.size {
    invariant every split in splits {
      fits(woven(fixed, split.details, at - 1) + fixed[at - 1], pattern)
    }

    invariant if every split in splits { split == splits[0] } {
      pattern == woven(fixed, splits[0].details, at - 1) + fixed[at - 1]
    }

    word = word_pattern(splits.map(split => split.details[at - 1]))
    prove every split in splits {
      fits(woven(fixed, split.details, at) + fixed[at], pattern + word + fixed[at])
    } by {
      fits_join(
        woven(fixed, split.details, at - 1) + fixed[at - 1],
        pattern,
        split.details[at - 1],
        word,
      )
      fits_itself(fixed[at])
    }

    pattern.add(word)
    pattern.add(fixed[at])
  }

  pattern
}

const punctuation = ascii_set("!\"#$%&'()*+,-./:;<=>?@[\\]^_`\{|}~")

fn word_pattern(words: [Str]) -> Text {
  require not words.is_empty()
  claim every word in words { fits(word, result) }
  claim if every word in words { word == words[0] } { result == words[0] }

  if words.all(word => word == words[0]) { return words[0] }

  var start = words[0]
  for at, word in words {
    invariant every done in words[..at] { done.starts_with(start) }

    start = start.common_prefix(word)
  }

  last_mark = start.bytes.find_last_where(byte => punctuation.has(byte))
  start = if last_mark is some(at) { start[..at + 1] } else { "" }

  // Only what follows the start is compared, so the two can't overlap.
  var ending = words[0][start.size..]
  for at, word in words {
    invariant every done in words[..at] { done[start.size..].ends_with(ending) }

    ending = ending.common_suffix(word[start.size..])
  }

  ending = ending[ending.bytes.find_in_or_end(punctuation)..]
  prove every word in words { fits(word, start + "*" + ending) } by {
    fits_around(word, start, ending)
  }

  "{start}*{ending}"
}
