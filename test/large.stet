// Runs large and awkward inputs through a built program, and prints how long each report took.

import causereport { Examples, Failure, Field, Frame, Report }
import error
import random

fn frames(count: Int, name: fn(Int) -> Int) -> List<Frame> {
  List.filled_by(count, at => Frame { function: "f{name(at)}", file: "app.stet" })
}

fn refused() -> Failure {
  Failure { message: "connection refused", code: "ECONNREFUSED" }
}

fn task(number: Int) -> Failure {
  Failure {
    message: "task {number} failed",
    fields: [Field { name: "task", value: "{number}" }],
    frames: frames(10, at => at + 10),
    causes: [Failure { ..refused(), frames: frames(20, at => at) }],
  }
}

// Wraps the error so far along with `sibling`'s, as a loop that joins errors in pairs does.
fn nested(depth: Int, siblings: fn(Int) -> List<Failure>) -> Failure {
  var joined = refused()
  for level in 0..depth {
    var causes = siblings(level)
    causes.push(joined)
    joined = Failure { message: "joined", causes }
  }

  joined
}

fn overflow(take stack: List<Frame>) -> Failure { Failure { message: "too deep", frames: stack } }

// A failure with a caller of its own, whose cause was one call further in.
fn request(number: Int, take cause: Failure) -> Failure {
  callers: List<Frame> = [Frame { function: "h{number}" }, Frame { function: "main" }]
  inner = Failure { ..cause, frames: [Frame { function: "query" }] + callers }
  Failure { message: "request failed", frames: callers, causes: [inner] }
}

fn check(
  name: Str,
  failures: [Failure],
  expected: Str,
  examples: Examples = 3,
) -> ignorable Duration {
  start = Clock.monotonic()
  text = Report(failures).full(examples)
  time = Clock.monotonic() - start
  Console.print("{name}: {text.size.with_commas()} bytes in {time.ms()} ms")
  if not text.contains(expected) { fail error.other("{name}: the report lacks {expected}") }
  time
}

fn main() {
  many = 100_000
  check("200 tasks", List.filled_by(200, task), "6,000 frames: 20 shown, 5,980 folded")
  usual =
    check("many tasks", List.filled_by(many, task), "3,000,000 frames: 20 shown, 2,999,980 folded")

  ending = """
        stack 100,000 (x1):
        at query
        ... shared with stack 100,000 of the enclosing error (2 frames folded)

    500,000 frames: 300,000 shown, 200,000 folded

    """
  requests = List.filled_by(many, at => request(at, Failure { message: "timed out" }))
  pointing = check("many callers", requests, ending, examples: many)

  // The same number of causes in groups of their own, which all point into one group's stacks.
  wide = List.filled_by(many, at => request(at, Failure {
    message: "gave up",
    code: "E{at}",
    causes: [refused()],
  }))

  spread = check("many groups of causes", wide, "shared with stack 100,000 of", examples: many)

  // This leaves room for a busy machine. Trying every stack for every cause is far beyond it.
  if max(pointing, spread) > usual * 30 { fail error.other("finding the enclosing stacks is slow") }

  check(
    "distinct causes",
    List.filled_by(many, at => Failure { message: "lost {at}" }),
    "100,000 failures, 100,000 root causes",
  )
  check("long chain", [nested(many, _ => [])], "root cause at depth 100,000")
  check(
    "joined in pairs",
    [nested(many, at => [Failure { message: "lost {at}" }])],
    "1 failure, 100,001 root causes",
  )
  check(
    "joined in opposite orders",
    [
      nested(many / 2, at => [Failure { message: "lost {at}" }]),
      nested(many / 2, at => [Failure { message: "lost {many / 2 - 1 - at}" }]),
    ],
    "error (x2): joined",
  )
  check("recursion", [overflow(frames(many, at => at % 2))], "100,000 frames: 2 shown")
  check(
    "two long runs",
    [overflow(frames(many, at => if at % 50_000 == 49_999 { at } else { 0 }))],
    "100,000 frames: 4 shown",
  )
  check("no recursion", [overflow(frames(many, at => at))], "100,000 frames: 100,000 shown")

  // A walk down a lopsided tree has many equal frames, but no long runs.
  var rng = random.new(1)
  check("irregular recursion", [overflow(frames(many, _ => rng.below(3)))], "100,000 frames: ")
}
