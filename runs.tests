import random
import ./samples { calls, texts_of }

// Follows every length of cycle from every frame.
fn plain_runs(frames: [Frame]) -> List<Run> {
  var runs = List<Run>()
  for start in 0..frames.size {
    for length in 1..frames.size - start {
      var end = start + length
      while end < frames.size and frames[end] == frames[end - length] { end += 1 }

      starts_earlier = start > 0 and frames[start - 1] == frames[start - 1 + length]
      has_shorter_cycle = runs.any(run => run.from - run.length == start and run.end == end)
      if end - start >= 2 * length and not starts_earlier and not has_shorter_cycle {
        runs.push(Run { length, from: start + length, end })
      }
    }
  }

  runs
}

fn finds_each_run_once(frames: [Frame]) -> Bool {
  runs_in(frames).sorted_by(run => (run.from - run.length, run.length)) == plain_runs(frames)
}

test "each run of a short stack is found once" {
  for names in texts_of(["a ", "b "], 11) + texts_of(["a ", "b ", "c "], 6) {
    expect finds_each_run_once(calls(names))
  }
}

test "each run of a stack that keeps copying its last frames is found once" (seed: u64) {
  var rng = random.new(seed), frames = List<Frame>()
  for _ in 0..10 {
    frames.push(Frame { function: "{rng.below(3)}" })
    length = 1 + rng.below(min(frames.size, 1 << rng.below(7)))
    for _ in 0..rng.below(3 * length) { frames.push(frames[frames.size - length]) }
  }

  expect finds_each_run_once(frames)
}
