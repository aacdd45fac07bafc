import ./samples { calls }

fn own_frames(frames: Str, enclosing: Str) -> Text {
  stack = Trace(calls(frames), calls(enclosing)).stack()
  (stack.frames.map(frame => frame.function) + ["+{stack.shared_count}"]).join(" ")
}

test own_frames {
  "a b c d", "x c d" => "a b +2"
  "a b c d", ""      => "a b c d +0"
  "c d", "a b c d"   => "+2"
  "a b c", "a b x"   => "a b c +0"
  "", "a b c"        => "+0"
}
