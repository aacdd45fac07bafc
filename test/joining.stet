// Joins large and awkward inputs in a built program, and checks that none of them is slow.

import causereport { Failure, Report }
import ./timing { Timed, joining_factor, timed }

const many = 100_000

fn job(number: Int) -> Failure {
  cause = Failure { message: "no space: /out/part-{number}.csv", code: "ENOSPC" }
  Failure { message: "job {number} failed", causes: [cause] }
}

fn time_without_joining() -> Duration {
  jobs = List.filled_by(many, job)
  timed("many jobs, not joined", () => Report(jobs).full()).time
}

// Its text is the summary's line, and then the full report.
fn joined(name: Str, failures: [Failure], exempt_codes: [Str] = []) -> Timed {
  timed(name, () => {
    report = Report(failures, join_alike: true, exempt_codes)
    "{report.summary()}\n{report.full()}"
  })
}

fn check_summary(
  name: Str,
  limit: Duration,
  failures: [Failure],
  ending: Str,
  exempt_codes: [Str] = [],
) {
  report = joined(name, failures, exempt_codes)
  report.check_time(limit)
  report.check(report.text.cut('\n').0.ends_with(ending), "has a summary that lacks {ending}")
}

fn lost(details: Str) -> Failure { Failure { message: "lost {details}" } }

fn main() {
  limit = time_without_joining() * joining_factor

  jobs = joined("many jobs", List.filled_by(many, job))
  jobs.check_time(limit)
  jobs.check(
    jobs.text.starts_with(
      "100,000 failures, caused by 100,000 x [ENOSPC] no space: /out/part-*.csv (100,000 variants)\n"
    )
      and jobs.text.lines().size == 1 + 100_015
      and jobs.text.ends_with("\n  1 x [ENOSPC] no space: /out/part-99999.csv\n"),
    "has the wrong lines",
  )

  // One variant is far longer than the rest, and is listed first.
  dump = lost("'{"x".repeat(200_000)}'")
  check_summary(
    "one long variant",
    limit,
    [dump] + List.filled_by(many, at => lost("{at}")),
    "lost * (100,001 variants)",
  )

  check_summary(
    "many details",
    limit,
    [lost("1 ".repeat(many) + "2"), lost("1 ".repeat(many) + "3")],
    "1 1 * (2 variants)",
  )
  check_summary(
    "many quotes",
    limit,
    [1, 2].map(id => lost("{"'a \"b `c ".repeat(many)}x {id}")),
    " (2 variants)",
  )

  pairs = List.filled_by(many, at => Failure { message: "lost {at}", code: "E{at / 2}" })
  check_summary("many reasons", limit, pairs, "and 49,999 other reasons")

  codes = List.filled_by(many / 2, at => "E{at}")
  check_summary(
    "many exempt codes",
    limit,
    pairs,
    "and 99,999 other reasons",
    codes.map(code => code[..]),
  )

  var chain = lost("0")
  for at in 1..many {
    chain = Failure { message: "try {at} failed", causes: [lost("{at}"), chain] }
  }

  check_summary("long chain", limit, [chain], "100,000 x lost * (100,000 variants)")
}
