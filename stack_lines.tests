import ./causereport { Failure, Report }
import ./samples { Sketch, calls, errors_in, forest, refused }

// The report without its list of root causes.
fn details(failures: [Failure], examples: causereport.Examples = 3) -> Text {
  Report(failures).full(examples).cut_text("\n\n").1 else panic("a blank line follows the list")
}

test "recursion, shared frames and duplicate stacks are each folded into a count" {
  cause = Failure {
    ..refused(),
    frames: calls("{"retry ".repeat(1001)}{"odd even ".repeat(50)}send main"),
  }

  failure = Failure { message: "can't send", frames: calls("wrap send main"), causes: [cause] }
  expect details([failure, failure, failure]) == """
    error (x3): can't send
      at wrap
      at send
      at main
      ... the same stack in 2 more errors (6 frames folded)
      root cause (x3): [ECONNREFUSED] connection refused
        at retry
        ... the last frame repeats 1,000 more times (1,000 frames folded)
        at odd
        at even
        ... the last 2 frames repeat 49 more times (98 frames folded)
        ... shared with the enclosing error (2 frames folded)
        ... the same stack in 2 more errors (2,206 frames folded)

    3,318 frames: 6 shown, 3,312 folded

    """
}

test "a group shows its commonest stacks, and counts the frames in the rest" {
  failures = ["", "", "", "a", "b c", "b c", "d e f", "g"].map(names => Failure {
    message: "lost",
    frames: calls(names),
  })

  expect details(failures, examples: 2) == """
    error (x8): lost
      stack 1 (x2):
      at b
      at c
      ... the same stack in 1 more error (2 frames folded)
      stack 2 (x1):
      at a
      ... 2 more stacks (4 frames folded)

    9 frames: 3 shown, 6 folded

    """
}

test "the stacks that aren't shown count once each, and their frames once for each error" {
  failures = ["a", "a", "a", "a", "b c", "b c", "b c", "d", "d"].map(names => Failure {
    message: "lost",
    frames: calls(names),
  })

  expect details(failures, examples: 1).lines().has("  ... 2 more stacks (8 frames folded)")
}

test "a long cycle's length has commas" {
  frames = List.filled_by(3000, at => Frame { function: "step{at % 1000}" })
  expect details([Failure { message: "too deep", frames }])
    .lines()
    .has("  ... the last 1,000 frames repeat 2 more times (2,000 frames folded)")
}

test "a cycle that starts and ends with the same frame is shown once" {
  (copies, count, totals) = each(
    (50, "49 more times (294 frames folded)", "301 frames: 7 shown, 294 folded"),
    (2, "1 more time (6 frames folded)", "13 frames: 7 shown, 6 folded"),
  )

  frames = calls("{"eval apply call invoke eval eval ".repeat(copies)}main")
  expect details([Failure { message: "too deep", frames }]) == """
    error: too deep
      at eval
      at apply
      at call
      at invoke
      at eval
      at eval
      ... the last 6 frames repeat {count}
      at main

    {totals}

    """
}

test "a long cycle that starts and ends with the same frame is shown once" {
  cycle = calls("eval {List.filled_by(100, at => "f{at}").join(" ")} eval eval")
  expect details([Failure { message: "too deep", frames: cycle + cycle }]).lines().last()
    == "206 frames: 103 shown, 103 folded"
}

test "shared frames are left out before the rest is folded, even partway through a cycle" {
  cause = Failure { message: "too deep", frames: calls("a b c ".repeat(50)) }
  expect details([Failure { message: "request failed", frames: calls("c"), causes: [cause] }])
    == """
      error: request failed
        at c
        root cause: too deep
          at a
          at b
          at c
          ... the last 3 frames repeat 48 more times (144 frames folded)
          at a
          at b
          ... shared with the enclosing error (1 frame folded)

      151 frames: 6 shown, 145 folded

      """
}

test location {
  Frame { function: "f", file: "a.stet", line: 1200 } => " (a.stet:1200)"
  Frame { function: "f", file: "a.stet" }             => " (a.stet)"
  Frame { function: "f", line: 3 }                    => " (line 3)"
  Frame { function: "f" }                             => ""
}

test "the printed frames and counts add up to the original number" (sketches: List<Sketch>) {
  failures = forest(sketches) + forest(sketches[..sketches.size / 2])
  total = errors_in(failures).sum(error => error.frames.size)
  report = Report(failures).full(examples: each(1, 3))

  var shown = 0, folded = 0
  for line in report.lines() {
    if line.trim().starts_with("at ") { shown += 1 }
    if line.ends_with(" folded)") {
      count = (try line.cut_last('(').1).cut(' ').0
      folded += try count.replace(",", "").to_int()
    }
  }

  expect shown + folded == total
  expect total == 0
    or report.ends_with(": {shown.with_commas()} shown, {folded.with_commas()} folded\n")
}

// A failure with these callers, whose cause has these frames.
fn request(callers: Str, inner: Str) -> Failure {
  Failure {
    message: "request failed",
    frames: calls(callers),
    causes: [Failure { message: "timed out", frames: calls(inner) }],
  }
}

test "a cause shows the callers that no stack above it does" {
  checkouts = ["query", "lock", "log"].map(call => request("checkout main", "{call} checkout main"))
  refund = request("refund main", "send refund main")
  expect details(checkouts + [refund, refund], examples: 1) == """
    error (x5): request failed
      stack 1 (x3):
      at checkout
      at main
      ... the same stack in 2 more errors (4 frames folded)
      ... 1 more stack (4 frames folded)
      root cause (x5): timed out
        stack 1 (x2):
        at send
        at refund
        ... shared with stack 1 of the enclosing error (1 frame folded)
        ... the same stack in 1 more error (3 frames folded)
        ... 3 more stacks (9 frames folded)

    25 frames: 4 shown, 21 folded

    """
}

test "causes with different callers don't have the same stack" {
  failures = ["checkout main", "checkout main", "refund main"].map(
    callers => request(callers, "query {callers}")
  )
  expect details(failures) == """
    error (x3): request failed
      stack 1 (x2):
      at checkout
      at main
      ... the same stack in 1 more error (2 frames folded)
      stack 2 (x1):
      at refund
      at main
      root cause (x3): timed out
        stack 1 (x2):
        at query
        ... shared with stack 1 of the enclosing error (2 frames folded)
        ... the same stack in 1 more error (3 frames folded)
        stack 2 (x1):
        at query
        ... shared with stack 2 of the enclosing error (2 frames folded)

    15 frames: 6 shown, 9 folded

    """
}

test "causes with equal frames have one stack, whatever else their enclosing errors have" {
  failures =
    ["checkout main", "checkout main", "refund main"].map(callers => request(callers, "query main"))
  expect details(failures).cut_text("  root cause").1 == """
     (x3): timed out
        at query
        ... shared with stack 1 of the enclosing error (1 frame folded)
        ... the same stack in 2 more errors (4 frames folded)

    12 frames: 5 shown, 7 folded

    """
}

test "if no stack above ends in a cause's callers, they're shown, and folded along with its own" {
  checkout = request("checkout main", "")
  failures = [checkout, checkout, request("walk walk worker", "walk walk walk worker")]
  expect details(failures, examples: 1).cut_text("  root cause").1 == """
     (x3): timed out
        stack 1 (x1):
        at walk
        ... the last frame repeats 2 more times (2 frames folded)
        at worker

    11 frames: 4 shown, 7 folded

    """
}
