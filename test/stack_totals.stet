// Checks how many frames are shown of some deep stacks, with and without recursion.

import causereport { Failure, Frame, Report }
import random
import ./timing { timed }

const depth = 100_000

fn check_totals(name: Str, expected: Str, call_at: fn(Int) -> Int) {
  frames = List.filled_by(depth, at => Frame { function: "f{call_at(at)}", file: "app.stet" })
  failures = [Failure { message: "too deep", frames }]
  timed(name, () => Report(failures).full()).check_contains(expected)
}

fn main() {
  check_totals("recursion", "100,000 frames: 2 shown", at => at % 2)
  check_totals("two long runs", "100,000 frames: 4 shown", at => if at % 50_000 == 49_999 {
    at
  } else {
    0
  })

  check_totals("no recursion", "100,000 frames: 100,000 shown", at => at)

  // A walk down a lopsided tree has many equal frames, but no long runs.
  var rng = random.new(1)
  check_totals("irregular recursion", "100,000 frames: ", _ => rng.below(3))
}
