import ./samples { letters }

fn own_frames(frames: Str, enclosing: Str) -> Text {
  stack = Trace(letters(frames), letters(enclosing)).stack()
  "{stack.frames.map(frame => frame.function).join("")}+{stack.shared_count}"
}

test own_frames {
  "abcd", "xcd" => "ab+2"
  "abcd", ""    => "abcd+0"
  "cd", "abcd"  => "+2"
  "abc", "abx"  => "abc+0"
  "", "abc"     => "+0"
}
