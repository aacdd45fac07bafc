import random
import ./plain_report { plain_fold }
import ./samples { Word, calls, texts_of }

// Writes a repeat as its length and its times.
fn folded(names: Str) -> Text {
  fold(calls(names))
    .map(piece => match piece {
      :frame(frame) => frame.function
      :repeat(repeat) => "({repeat.length}x{repeat.times})"
    })
    .join(" ")
}

test folded {
  ""                              => ""
  "a b c"                         => "a b c"
  "a a"                           => "a a"
  "a a a"                         => "a (1x2)"
  "x a a a a a y"                 => "x a (1x4) y"
  "a b a b a b a"                 => "a b (2x2) a"
  "a a b a a b a a b"             => "a a b (3x2)"
  "a a a a b a a a a b a a a a b" => "a (1x3) b (5x2)"
  "a a a x b b b"                 => "a (1x2) x b (1x2)"
  "a b c x a b c"                 => "a b c x a b c"
  "a b a a a a b a a a"           => "a b a (1x2) (5x1)"
  "a b a a a b a a c d c c d c"   => "a b a a (4x1) c d c (3x1)"
  "x a b a a a b a a a b x"       => "x a b a (1x2) (4x1) b x"
}

test "calls from different lines aren't one run" {
  frames = List.filled_by(5, line => Frame { function: "walk", file: "tree.stet", line })
  expect fold(frames).size == 5
}

test "a cycle may be long" {
  frames = List.filled_by(3000, at => Frame { function: "step{at % 1000}" })
  pieces = fold(frames)
  expect pieces.size == 1001 and pieces[1000] == :repeat(Repeat { length: 1000, times: 2 })
}

test "folding shows as few frames as a plain version" (runs: List<(List<Word>, samples.Rise)>) {
  var frames = List<Frame>()
  for (cycle, times) in runs.first_items(6) {
    for _ in 0..=times {
      frames.append(calls(cycle.first_items(6).map(word => word.name).join(" ")))
    }
  }

  expect fold(frames) == plain_fold(frames)
}

test "cycles are folded on both sides of each block size in the search for runs" (seed: u64) {
  block = each(4, 8, 16, 32, 64)
  var rng = random.new(seed), frames = List<Frame>()
  for _ in 0..3 {
    cycle = List.filled_by(block - 2 + rng.below(8), _ => Frame { function: "{rng.below(2)}" })
    for _ in 0..=rng.below(3) { frames.extend(cycle) }
  }

  expect fold(frames) == plain_fold(frames)
}

// Whether the copies show at most one cycle's frames, with or without other frames around them.
fn is_shown_once(cycle: [Frame], copies: Int) -> Bool {
  // It takes two frames to be worth a count.
  most = if cycle.size * copies == 2 { 2 } else { cycle.size }
  frames = List.filled_by(cycle.size * copies, at => cycle[at % cycle.size])
  shown_count(frames) <= most and shown_count(calls("x y") + frames + calls("z")) <= most + 3
}

fn shown_count(frames: [Frame]) -> Int { fold(frames).count(piece => piece is :frame(_)) }

test "overlapping runs are folded as a plain version folds them" (seed: u64) {
  var rng = random.new(seed)
  frames = nested_runs(4, edit rng)
  expect fold(frames.first_items(200)) == plain_fold(frames.first_items(200))
}

test "every short cycle is shown once" {
  for cycle in texts_of(["a ", "b ", "c "], 6)[1..] {
    for copies in 2..=4 { expect is_shown_once(calls(cycle), copies) }
  }
}

test "a cycle with runs of its own is shown once, wherever it starts" (seed: u64) {
  var rng = random.new(seed)
  frames = nested_runs(4, edit rng)
  start = rng.below(frames.size)
  expect is_shown_once(frames[start..] + frames[..start], 2 + rng.below(3))
}

// A few stretches, each of which goes part or all of the way round a cycle that's made likewise.
fn nested_runs(levels: Int, edit rng: random.Rng) -> List<Frame> {
  if levels == 0 { return [Frame { function: "{rng.below(4)}" }] }

  var frames = List<Frame>()
  for _ in 0..=rng.below(3) {
    cycle = nested_runs(rng.below(levels), edit rng)
    for at in 0..=rng.below(4 * cycle.size) { frames.push(cycle[at % cycle.size]) }
  }

  frames
}

test "folding agrees with a plain version on every short stack of two calls" {
  for size in 0..=12 {
    for bits in 0..1 << size {
      frames = List.filled_by(size, at => Frame { function: "{(bits >> at) & 1}" })
      expect fold(frames) == plain_fold(frames)
    }
  }
}
