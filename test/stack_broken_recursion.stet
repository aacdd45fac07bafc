// Checks that a million frames of recursion take about as long to report, however they're broken
// up.

import causereport { Failure, Frame, Report }
import random
import ./timing { Timed, broken_recursion_factor, timed }

const depth = 1_000_000

// So many frames of a cycle, from its first, and then one other.
fn stretch(cycle: [Str], size: Size, then: Str) -> List<Frame> {
  var frames = List.filled_by(size, at => Frame { function: cycle[at % cycle.size] })
  frames.push(Frame { function: then })
  frames
}

fn report_on(name: Str, take frames: List<Frame>) -> Timed {
  failures = [Failure { message: "too deep", frames }]
  timed(name, () => Report(failures).full())
}

fn check_totals(name: Str, limit: Duration, take frames: List<Frame>, expected: Str) {
  report = report_on(name, frames)
  report.check_time(limit)

  totals = report.text.trim_end().cut_last('\n').1 else panic("a report has several lines")
  report.check(totals.starts_with(expected), "ended with {totals}")
}

fn main() {
  pair: List<Str> = ["eval", "apply"]
  limit = report_on("one stretch", stretch(pair, depth, "main")).time * broken_recursion_factor

  check_totals(
    "mutual recursion",
    limit,
    stretch(pair, 0, "load") + stretch(pair, 250_000, "load") + stretch(pair, 750_001, "main"),
    "1,000,004 frames: 5 shown, 999,999 folded",
  )
  check_totals(
    "three stretches",
    limit,
    [318_716, 143_656, 384_105].flat_map(size => stretch(["f0", "f1", "f2"], size, "load")),
    "846,480 frames: 13 shown, 846,467 folded",
  )

  // A few stretches or many, of unequal lengths, which stop anywhere in their cycle.
  var rng = random.new(1)
  calls: List<Str> = ["f0", "f1", "f2", "f3", "f4"]
  for count in [3, 4, 6, 30, 1000] {
    for length in [1, 2, 3, 5] {
      ends = (List.filled_by(count - 1, _ => rng.below(depth)) + [0, depth]).sorted()
      frames =
        List.filled_by(count, at => stretch(calls[..length], ends[at + 1] - ends[at], "load"))
      check_totals(
        "{count} stretches with cycles of {length}",
        limit,
        frames.join([]),
        (depth + count).with_noun("frame"),
      )
    }
  }
}
