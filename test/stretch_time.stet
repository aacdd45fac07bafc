// Checks that a million frames of recursion take about as long to report, however they're broken
// up.

import causereport { Failure, Frame, Report }
import error
import random

const depth = 1_000_000

// This leaves room for a busy machine. A search that takes quadratic time is beyond it.
const most_times_slower = 6

// So many frames of a cycle, from its first, and then one other.
fn stretch(cycle: [Str], size: Size, then: Str) -> List<Frame> {
  var frames = List.filled_by(size, at => Frame { function: cycle[at % cycle.size] })
  frames.push(Frame { function: then })
  frames
}

// The last line of the stack's report, and the time that the report took.
fn report_on(take frames: List<Frame>) -> (Text, Duration) {
  failures = [Failure { message: "too deep", frames }]
  start = Clock.monotonic()
  text = Report(failures).full()
  time = Clock.monotonic() - start
  (text.trim_end().cut_last('\n').1 else panic("a report has several lines"), time)
}

fn check(name: Str, limit: Duration, take frames: List<Frame>, expected: Str) {
  (totals, time) = report_on(frames)
  Console.print("{name}: {time.ms()} ms")
  if time > limit {
    fail error.other("{name} took {time.ms()} ms, and may take {limit.ms()}")
  }

  if not totals.starts_with(expected) { fail error.other("{name} ended with {totals}") }
}

fn main() {
  pair: List<Str> = ["eval", "apply"]
  limit = report_on(stretch(pair, depth, "main")).1 * most_times_slower

  check(
    "mutual recursion",
    limit,
    stretch(pair, 0, "load") + stretch(pair, 250_000, "load") + stretch(pair, 750_001, "main"),
    "1,000,004 frames: 5 shown, 999,999 folded",
  )
  check(
    "three stretches",
    limit,
    [318_716, 143_656, 384_105].flat_map(size => stretch(["f0", "f1", "f2"], size, "load")),
    "846,480 frames: 13 shown, 846,467 folded",
  )

  // A few stretches or many, of unequal lengths, which stop anywhere in their cycle.
  var rng = random.new(1)
  calls: List<Str> = ["f0", "f1", "f2", "f3", "f4"]
  for count in [3, 4, 6, 30, 1000] {
    for length in [1, 2, 3, 5] {
      ends = (List.filled_by(count - 1, _ => rng.below(depth)) + [0, depth]).sorted()
      frames =
        List.filled_by(count, at => stretch(calls[..length], ends[at + 1] - ends[at], "load"))
      check(
        "{count} stretches with cycles of {length}",
        limit,
        frames.join([]),
        (depth + count).with_noun("frame"),
      )
    }
  }
}
