// Reports on many failures, and on wide and deep trees of causes, in a built program.

import causereport { Examples, Failure, Field, Frame, Report }
import ./timing { Timed, many_stacks_factor, timed }

fn frames(count: Int, name: fn(Int) -> Int) -> List<Frame> {
  List.filled_by(count, at => Frame { function: "f{name(at)}", file: "app.stet" })
}

fn refused() -> Failure {
  Failure { message: "connection refused", code: "ECONNREFUSED" }
}

fn task(number: Int) -> Failure {
  Failure {
    message: "task {number} failed",
    fields: [Field { name: "task", value: "{number}" }],
    frames: frames(10, at => at + 10),
    causes: [Failure { ..refused(), frames: frames(20, at => at) }],
  }
}

// Wraps the error so far along with `sibling`'s, as a loop that joins errors in pairs does.
fn nested(depth: Int, siblings: fn(Int) -> List<Failure>) -> Failure {
  var joined = refused()
  for level in 0..depth {
    var causes = siblings(level)
    causes.push(joined)
    joined = Failure { message: "joined", causes }
  }

  joined
}

// A failure with a caller of its own, whose cause was one call further in.
fn request(number: Int, take cause: Failure) -> Failure {
  callers: List<Frame> = [Frame { function: "h{number}" }, Frame { function: "main" }]
  inner = Failure { ..cause, frames: [Frame { function: "query" }] + callers }
  Failure { message: "request failed", frames: callers, causes: [inner] }
}

fn report_on(
  name: Str,
  failures: [Failure],
  expected: Str,
  examples: Examples = 3,
) -> ignorable Timed {
  report = timed(name, () => Report(failures).full(examples))
  report.check_contains(expected)
  report
}

fn main() {
  many = 100_000
  report_on("200 tasks", List.filled_by(200, task), "6,000 frames: 20 shown, 5,980 folded")
  usual = report_on(
    "many tasks",
    List.filled_by(many, task),
    "3,000,000 frames: 20 shown, 2,999,980 folded",
  )

  ending = """
        stack 100,000 (x1):
        at query
        ... shared with stack 100,000 of the enclosing error (2 frames folded)

    500,000 frames: 300,000 shown, 200,000 folded

    """
  requests = List.filled_by(many, at => request(at, Failure { message: "timed out" }))
  pointing = report_on("many callers", requests, ending, examples: many)

  // The same number of causes in groups of their own, which all point into one group's stacks.
  wide = List.filled_by(many, at => request(at, Failure {
    message: "gave up",
    code: "E{at}",
    causes: [refused()],
  }))

  spread = report_on("many groups of causes", wide, "shared with stack 100,000 of", examples: many)

  // Trying every stack for every cause is far beyond this.
  pointing.check_time(usual.time * many_stacks_factor)
  spread.check_time(usual.time * many_stacks_factor)

  report_on(
    "distinct causes",
    List.filled_by(many, at => Failure { message: "lost {at}" }),
    "100,000 failures, 100,000 root causes",
  )
  report_on("long chain", [nested(many, _ => [])], "root cause at depth 100,000")
  report_on(
    "joined in pairs",
    [nested(many, at => [Failure { message: "lost {at}" }])],
    "1 failure, 100,001 root causes",
  )
  report_on(
    "joined in opposite orders",
    [
      nested(many / 2, at => [Failure { message: "lost {at}" }]),
      nested(many / 2, at => [Failure { message: "lost {many / 2 - 1 - at}" }]),
    ],
    "error (x2): joined",
  )
}
