// Checks that a deep stack with many equal frames takes about as long to report as one with none.

import causereport { Failure, Frame, Report }
import error
import random

const depth = 200_000

// This leaves room for a busy machine. A search that takes quadratic time is far beyond it.
const most_times_slower = 20

fn time_to_report(call_at: fn(Int) -> Int) -> Duration {
  frames = List.filled_by(depth, at => Frame { function: "f{call_at(at)}", file: "app.stet" })
  failures = [Failure { message: "too deep", frames }]

  start = Clock.monotonic()
  _ = Report(failures).full()
  Clock.monotonic() - start
}

fn check(name: Str, limit: Duration, call_at: fn(Int) -> Int) {
  time = time_to_report(call_at)
  Console.print("{name}: {time.ms()} ms")
  if time > limit {
    fail error.other("{name} took {time.ms()} ms, and may take {limit.ms()}")
  }
}

fn main() {
  limit = time_to_report(at => at) * most_times_slower
  var rng = random.new(1)

  // Each level of nesting goes through the same 39 rules, and then one of five others.
  check("a parser", limit, at => if at % 40 == 0 { 40 + rng.below(5) } else { at % 40 })
}
