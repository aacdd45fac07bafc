// Checks that a deep stack with many equal frames takes about as long to report as one with none.

import causereport { Failure, Frame, Report }
import random
import ./timing { Timed, recurring_frames_factor, timed }

const depth = 200_000

fn report_on(name: Str, call_at: fn(Int) -> Int) -> Timed {
  frames = List.filled_by(depth, at => Frame { function: "f{call_at(at)}", file: "app.stet" })
  failures = [Failure { message: "too deep", frames }]
  timed(name, () => Report(failures).full())
}

fn main() {
  limit = report_on("no equal frames", at => at).time * recurring_frames_factor
  var rng = random.new(1)

  // Each level of nesting goes through the same 39 rules, and then one of five others.
  report_on("a parser", at => if at % 40 == 0 { 40 + rng.below(5) } else { at % 40 })
    .check_time(limit)

  // Blocks of every scale recur, with or without runs inside them, and each is cut off by a frame
  // that's either new or one of two.
  for scale in [10, 300, 10_000, 40_000] {
    size = scale + rng.below(scale)
    for cycle in [1, 2 + rng.below(30), size] {
      name = "blocks of {size} with cycles of {cycle}"
      report_on(name, at => if at % size == 0 { -1 - at } else { at % size % cycle })
        .check_time(limit)
      report_on("{name}, which may repeat", at => {
        if at % size == 0 { -1 - rng.below(2) } else { at % size % cycle }
      }).check_time(limit)
    }
  }

  // In these, every stretch of frames recurs all through the stack.
  for rules in [["012", "02", "1"], ["01", "10", ""], ["01", "0", ""], ["01", "02", "0"]] {
    calls = rewritten(rules)
    report_on("rewritten by {rules}", at => calls[at]).check_time(limit)
  }
}

// Starts with a 0, and keeps replacing each digit by its rule.
fn rewritten(rules: [Str]) -> List<u8> {
  var digits: List<u8> = ['0']
  while digits.size < depth {
    digits = digits.flat_map(digit => copy rules[digit - '0'].bytes)
  }

  digits
}
