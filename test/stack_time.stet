// Checks that a deep stack with many equal frames takes about as long to report as one with none.

import causereport { Failure, Frame, Report }
import error
import random

const depth = 200_000

// This leaves room for a busy machine. A search that takes quadratic time is beyond it.
const most_times_slower = 10

fn time_to_report(call_at: fn(Int) -> Int) -> Duration {
  frames = List.filled_by(depth, at => Frame { function: "f{call_at(at)}", file: "app.stet" })
  failures = [Failure { message: "too deep", frames }]

  start = Clock.monotonic()
  _ = Report(failures).full()
  Clock.monotonic() - start
}

fn check(name: Str, limit: Duration, call_at: fn(Int) -> Int) {
  time = time_to_report(call_at)
  Console.print("{name}: {time.ms()} ms")
  if time > limit {
    fail error.other("{name} took {time.ms()} ms, and may take {limit.ms()}")
  }
}

fn main() {
  limit = time_to_report(at => at) * most_times_slower
  var rng = random.new(1)

  // Each level of nesting goes through the same 39 rules, and then one of five others.
  check("a parser", limit, at => if at % 40 == 0 { 40 + rng.below(5) } else { at % 40 })

  // Blocks of every scale recur, with or without runs inside them, and each is cut off by a frame
  // that's either new or one of two.
  for scale in [10, 300, 10_000, 40_000] {
    size = scale + rng.below(scale)
    for cycle in [1, 2 + rng.below(30), size] {
      name = "blocks of {size} with cycles of {cycle}"
      check(name, limit, at => if at % size == 0 { -1 - at } else { at % size % cycle })
      check("{name}, which may repeat", limit, at => {
        if at % size == 0 { -1 - rng.below(2) } else { at % size % cycle }
      })
    }
  }

  // In these, every stretch of frames recurs all through the stack.
  for rules in [["012", "02", "1"], ["01", "10", ""], ["01", "0", ""], ["01", "02", "0"]] {
    calls = rewritten(rules)
    check("rewritten by {rules}", limit, at => calls[at])
  }
}

// Starts with a 0, and keeps replacing each digit by its rule.
fn rewritten(rules: [Str]) -> List<u8> {
  var digits: List<u8> = ['0']
  while digits.size < depth {
    digits = digits.flat_map(digit => copy rules[digit - '0'].bytes)
  }

  digits
}
