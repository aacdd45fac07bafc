test label {
  "ENOENT", "no such file"        => "[ENOENT] no such file"
  "", `can't open "C:\tmp\é"`     => `can't open "C:\tmp\é"`
  "", ""                          => `""`
  "", "late "                     => `"late "`
  "", "[ENOENT] no such file"     => `"[ENOENT] no such file"`
  "A] B", "c"                     => `["A] B"] c`
  "", "one\ntwo\t\"2\" \\"        => `"one\ntwo\t\"2\" \\"`
  "", "\u{1b}[2J\u{202e}\u{2028}" => `"\u{1b}[2J\u{202e}\u{2028}"`
}

test "a label is safe to print" (code: Text, message: Text) {
  expect not label(code, message).chars.any(c => c.is_unsafe_to_print())
}

test "different errors have different labels" {
  pieces = ["", "n", " ", "[", "]", "\"", "\\", "\n"]
  var texts = Set<Text>()
  for a in pieces {
    for b in pieces {
      for c in pieces { texts.add("{a}{b}{c}") }
    }
  }

  var labels = Set<Text>()
  for code in texts {
    for message in texts { labels.add(label(code, message)) }
  }

  expect labels.size == texts.size * texts.size
}

test frames_text {
  0                         => "0 frames"
  1                         => "1 frame"
  1200                      => "1,200 frames"
  i128(Int.max_value()) + 1 => "9223372036854775808 frames"
}

test "text is quoted if it starts or ends with any kind of space" {
  chars = List.filled_by(0x1_0000, code => Char.of(u32(code))).filter_map(c => c)
  for space in chars.filter(c => c.is_space() and not c.is_unsafe_to_print()) {
    expect quoted_if_needed("late{space}") == "\"late{space}\""
    expect quoted_if_needed("{space}late") == "\"{space}late\""
    expect quoted_if_needed("{space}") == "\"{space}\""
    expect quoted_if_needed("too{space}late") == "too{space}late"
  }
}
