import ./causereport { Failure, Report }
import ./plain_alike { Options, plain_pattern, plain_reasons }
import ./plain_groups { counted }
import ./samples { caused_by, detailed_forest, roots_in, similar_messages }

fn outline(report: Report) -> List<Text> {
  report.reasons.map(reason => {
    variants = reason.root_causes.map(root => "{root.count} {root.value.message}").join(", ")
    "{reason.count} [{reason.code}] {reason.pattern}: {variants}"
  })
}

test "a reason has its code, its pattern, its count and its root causes" {
  failures = [
    Failure { message: "disk full", code: "DISK" },
    Failure { message: "port 80 refused", code: "NET" },
    Failure { message: "port 81 refused", code: "NET" },
    Failure { message: "port 81 refused", code: "NET" },
    Failure { message: "port 82 refused" },
  ]

  report = Report(failures, join_alike: true)
  expect outline(report) == [
    "3 [NET] port * refused: 2 port 81 refused, 1 port 80 refused",
    "1 [DISK] disk full: 1 disk full",
    "1 [] port 82 refused: 1 port 82 refused",
  ]

  expect report.root_causes == Report(failures).root_causes
}

test "a tie goes to the reason that was seen first, even if its root causes are rarer" {
  failure = caused_by("failed", ["try 1", "disk full", "disk full", "try 2"])
  expect Report([failure], join_alike: true).reasons.map(reason => reason.pattern)
    == ["try *", "disk full"]
}

test "without join_alike there are no reasons" {
  failures = [caused_by("failed", ["try 1", "try 2"])]
  expect Report(failures).reasons.is_empty()
  expect Report(failures, exempt_codes: ["HTTP"]).reasons.is_empty()
}

test "the reasons agree with a plain version" (seed: u64) {
  failures = detailed_forest(seed) + similar_messages(seed).map(message => Failure { message })
  expected = plain_reasons(roots_in(failures), Options { join_alike: true, exempt_codes: ["HTTP"] })
  found = Report(failures, join_alike: true, exempt_codes: ["HTTP"]).reasons
  expect found.size == expected.size
  for at, errors in expected {
    expect found[at].code == errors[0].code and found[at].count == errors.size
    expect found[at].pattern == plain_pattern(errors.map(error => error.message))
    expect found[at].root_causes
      == counted(errors.map(error => RootCause { code: error.code, message: error.message }))
  }
}
