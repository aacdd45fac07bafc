// Joins large and awkward inputs in a built program, and checks that none of them is slow.

import causereport { Failure, Report }
import error

const many = 100_000

// This leaves room for a busy machine. Work that takes quadratic time is beyond it.
const most_times_slower = 10

fn job(number: Int) -> Failure {
  cause = Failure { message: "no space: /out/part-{number}.csv", code: "ENOSPC" }
  Failure { message: "job {number} failed", causes: [cause] }
}

// Returns how long the same jobs take without the option.
fn time_without_joining() -> Duration {
  jobs = List.filled_by(many, job)
  start = Clock.monotonic()
  _ = Report(jobs).full()
  Clock.monotonic() - start
}

// Returns the summary and then the full report.
fn joined(
  name: Str,
  limit: Duration,
  failures: [Failure],
  exempt_codes: [Str] = [],
) -> (Text, Text) {
  start = Clock.monotonic()
  report = Report(failures, join_alike: true, exempt_codes)
  texts = (report.summary(), report.full())
  time = Clock.monotonic() - start
  Console.print("{name}: {time.ms()} ms")
  if time > limit {
    fail error.other("{name} took {time.ms()} ms, and may take {limit.ms()}")
  }

  texts
}

fn check(name: Str, limit: Duration, failures: [Failure], ending: Str, exempt_codes: [Str] = []) {
  (summary, _) = joined(name, limit, failures, exempt_codes)
  if not summary.ends_with(ending) { fail error.other("{name}: the summary lacks {ending}") }
}

fn lost(details: Str) -> Failure { Failure { message: "lost {details}" } }

fn main() {
  limit = time_without_joining() * most_times_slower

  (summary, full) = joined("many jobs", limit, List.filled_by(many, job))
  if summary
        != "100,000 failures, caused by 100,000 x [ENOSPC] no space: /out/part-*.csv (100,000 variants)"
      or full.lines().size != 100_015
      or not full.ends_with("\n  1 x [ENOSPC] no space: /out/part-99999.csv\n") {
    fail error.other("many jobs: the report is wrong")
  }

  // One variant is far longer than the rest, and is listed first.
  dump = lost("'{"x".repeat(200_000)}'")
  check(
    "one long variant",
    limit,
    [dump] + List.filled_by(many, at => lost("{at}")),
    "lost * (100,001 variants)",
  )

  check(
    "many details",
    limit,
    [lost("1 ".repeat(many) + "2"), lost("1 ".repeat(many) + "3")],
    "1 1 * (2 variants)",
  )
  check(
    "many quotes",
    limit,
    [1, 2].map(id => lost("{"'a \"b `c ".repeat(many)}x {id}")),
    " (2 variants)",
  )

  pairs = List.filled_by(many, at => Failure { message: "lost {at}", code: "E{at / 2}" })
  check("many reasons", limit, pairs, "and 49,999 other reasons")

  codes = List.filled_by(many / 2, at => "E{at}")
  check("many exempt codes", limit, pairs, "and 99,999 other reasons", codes.map(code => code[..]))

  var chain = lost("0")
  for at in 1..many {
    chain = Failure { message: "try {at} failed", causes: [lost("{at}"), chain] }
  }

  check("long chain", limit, [chain], "100,000 x lost * (100,000 variants)")
}
