import ./plain_alike { Options }
import ./plain_report { plain_summary }
import ./samples {
  Sketch, caused_by, chain, crowded_forest, detailed_forest, dialing_jobs, errors_in, forest,
  lost_shards, noisy_jobs, refused, statuses, too_large, unsafe_texts, upload,
}

fn root_counts(failures: [Failure]) -> List<Text> {
  Report(failures).root_causes.map(root => "{root.count} {root.value.code} {root.value.message}")
}

test "root causes are counted, and the commonest comes first" {
  failures =
    List.filled_by(200, task => upload(task, if task < 3 { too_large() } else { refused() }))
  expect root_counts(failures)
    == ["197 ECONNREFUSED connection refused", "3 TOO_LARGE file is too large"]
}

test "a root cause is its code and its message, and ties keep their order" {
  failures = [
    Failure { message: "denied", code: "EPERM" },
    Failure { message: "denied", code: "EACCES" },
    Failure { message: "Denied", code: "EPERM" },
    Failure { message: "denied", code: "EACCES", fields: [Field { name: "task", value: "4" }] },
  ]

  expect root_counts(failures) == ["2 EACCES denied", "1 EPERM denied", "1 EPERM Denied"]
}

test "each root cause is listed once, with the number of times it occurs" (sketches: List<Sketch>) {
  failures = forest(sketches)
  leaves = errors_in(failures).filter(error => error.causes.is_empty())
  roots = Report(failures).root_causes
  expect roots.size == Set.of(leaves.map(leaf => (leaf.code, leaf.message))).size
  for root in roots {
    expect root.count
      == leaves.count(leaf => leaf.code == root.value.code and leaf.message == root.value.message)
  }
}

test "a chain of causes may be deeper than the call stack" {
  expect root_counts([chain(200_000)]) == ["1 ECONNREFUSED connection refused"]
}

fn summary_of(failures: [Failure]) -> Text { Report(failures).summary() }

test "the summary names the root cause of the most failures" {
  failures =
    List.filled_by(200, task => upload(task, if task < 3 { too_large() } else { refused() }))
  expect summary_of(failures)
    == "200 failures, caused by 197 x [ECONNREFUSED] connection refused, and 1 other root cause"
  expect summary_of(failures[3..])
    == "197 failures, caused by 197 x [ECONNREFUSED] connection refused"
}

test "one noisy task doesn't outweigh the root cause of the others" {
  job = caused_by("job failed", ["refused"])
  report = Report([caused_by("gave up", List<Str>.filled(5, "timed out")), job, job, job])
  expect report.summary() == "4 failures, caused by 3 x refused, and 1 other root cause"
  expect report.full().lines()[1..3] == ["  5 x timed out", "  3 x refused"]
  expect report.root_causes.map(root => root.value.message) == ["timed out", "refused"]
}

test "the summary's number is of occurrences, and not of failures" {
  expect summary_of([caused_by("one", ["a", "a", "a", "a", "b", "b"]), caused_by("two", ["b"])])
    == "2 failures, caused by 3 x b, and 1 other root cause"
}

test "a tie goes to the root cause that occurs most, and then to the first seen" {
  expect summary_of([caused_by("batch failed", ["refused", "timed out", "timed out"])])
    == "batch failed, caused by 2 x timed out, and 1 other root cause"
  expect summary_of([caused_by("one", ["z", "z", "z", "b", "a"]), caused_by("two", ["a", "b"])])
    == "2 failures, caused by 2 x b, and 2 other root causes"
}

test "tasks that are wrapped in one error count as one failure" {
  job = caused_by("job failed", ["refused"])
  batch = Failure { message: "batch failed", causes: [job, job, job] }
  slow = caused_by("job failed", ["timed out"])
  expect summary_of([batch, slow, slow])
    == "3 failures, caused by 2 x timed out, and 1 other root cause"
}

test "the summary of one failure starts with its own message" {
  expect summary_of([refused()]) == "[ECONNREFUSED] connection refused"
  expect summary_of([upload(7, refused())])
    == "[UPLOAD] can't upload photo 7, caused by [ECONNREFUSED] connection refused"

  batch = Failure {
    message: "batch failed",
    causes: [too_large(), refused(), Failure { message: "disk full" }],
  }

  expect summary_of([batch])
    == "batch failed, caused by 1 x [TOO_LARGE] file is too large, and 2 other root causes"
}

test "a report prints as its summary" {
  expect "{Report([])}" == "no failures"
  expect "{Report([Failure { message: "one\ntwo" }])}" == `"one\ntwo"`
}

test "the summary agrees with a plain version" (sketches: List<Sketch>, more: List<Sketch>) {
  set_time_limit(120s)
  failures = crowded_forest(sketches, more)
  expect summary_of(failures) == plain_summary(failures)
  for failure in failures { expect summary_of([failure]) == plain_summary([failure]) }
}

// The summaries of one failure and of two, with one root cause and with two.
fn summaries_with(code: Str, message: Str) -> List<Text> {
  root = Failure { message, code }
  outer = Failure { ..root, causes: [root] }
  branching = Failure { ..root, causes: [root, refused()] }
  [
    summary_of([root]),
    summary_of([outer]),
    summary_of([branching]),
    summary_of([outer, outer]),
    summary_of([outer, branching]),
  ]
}

test "the summary quotes unsafe text wherever it comes, and loses none of it" {
  (text, shown) = each(unsafe_texts)
  expect summaries_with(text, text)
    == summaries_with("WORD", "WORD").map(line => line.replace("WORD", shown))
}

test "no text can break the summary's line or control the terminal" (code: Text, message: Text) {
  (text, _) = each(unsafe_texts)
  for line in summaries_with(code + text, text + message) + summaries_with(code, message) {
    expect not line.chars.any(c => c.is_unsafe_to_print())
  }
}

fn joined_summary(failures: [Failure]) -> Text { Report(failures, join_alike: true).summary() }

test "joining alike messages moves the blame to the reason for the most failures" {
  expect joined_summary(dialing_jobs())
    == "5 failures, caused by 3 x [NET] dial 10.0.0.5:*->10.0.0.9:5432: refused (3 variants), and 1 other reason"
  expect summary_of(dialing_jobs())
    == "5 failures, caused by 2 x [DISK] disk full, and 3 other root causes"
}

test "a pattern is quoted as a message would be" {
  (first, second, shown) = each(
    ("can't open 'my notes.txt'", "can't open 'b.txt'", "can't open '*.txt'"),
    ("no space: /out/part-007.csv", "no space: /out/part-017.csv", "no space: /out/part-*.csv"),
    ("user 7 not found in shard 2", "user 81 not found in shard 2", "user * not found in shard 2"),
    ("bad id 1-2", "bad id 1-3-2", "bad id 1-*"),
    ("[1] lost", "[2] lost", `"[*] lost"`),
    ("line 3\nbad token", "line 4\nbad token", `"line *\nbad token"`),
  )

  expect joined_summary([Failure { message: first }, Failure { message: second }])
    == "2 failures, caused by 2 x {shown} (2 variants)"
}

test "problems that differ only in a quoted part are joined, and the full report lists both" {
  failures =
    ["permission denied", "disk is full"].map(why => Failure { message: "query failed: '{why}'" })
  expect joined_summary(failures) == "2 failures, caused by 2 x query failed: '*' (2 variants)"
  expect Report(failures, join_alike: true).full().lines().last_items(3) == [
    "variants of query failed: '*':",
    "  1 x query failed: 'permission denied'",
    "  1 x query failed: 'disk is full'",
  ]
}

test "compact JSON, text without spaces or a quote that opens with a backtick can be one detail" {
  (first, second, shown) = each(
    (`api: {"error":"denied","id":1}`, `api: {"error":"disk_full","id":2}`, `api: {"error":"*}`),
    ("错误: 用户1不存在", "错误: 磁盘2已满", "错误: *"),
    (
      "can't stat `a': not found, see `help'",
      "can't stat `b': denied, see `help'",
      "can't stat `*, see `help'",
    ),
  )

  expect joined_summary([Failure { message: first }, Failure { message: second }])
    == "2 failures, caused by 2 x {shown} (2 variants)"
}

test "messages with an exempt code aren't joined" {
  expect Report(statuses(), join_alike: true, exempt_codes: ["HTTP"]).summary()
    == "5 failures, caused by 2 x [HTTP] status 500, and 2 other reasons"
}

test "a failure counts once for each reason, however many of its variants it has" {
  report = Report(noisy_jobs(), join_alike: true)
  expect report.summary()
    == "4 failures, caused by 3 x port * refused (2 variants), and 1 other reason"
  expect report.main_reason == report.reasons[1]
  expect report.main_cause
    == Counted<RootCause> { value: RootCause { code: "", message: "port 81 refused" }, count: 2 }
}

test "a summary with one reason mentions no others" {
  expect joined_summary(lost_shards()) == "2 failures, caused by 3 x shard * lost (2 variants)"
  expect joined_summary(lost_shards()[..1])
    == "sync failed, caused by 2 x shard * lost (2 variants)"
  expect joined_summary(lost_shards()[1..]) == "copy failed, caused by shard 2 lost"
  expect joined_summary([Failure { message: "shard 2 lost" }]) == "shard 2 lost"
}

test "there's no main reason without join_alike, or without failures" {
  expect Report(lost_shards()).main_reason is none

  empty = Report([], join_alike: true)
  expect empty.main_reason is none and empty.main_cause is none and empty.reasons.is_empty()
  expect empty.summary() == "no failures" and empty.full() == "no failures\n"
}

test "the summary of reasons agrees with a plain version" (seed: u64, join_alike: Bool) {
  failures = detailed_forest(seed)
  for size in 1..=failures.size {
    expect Report(failures[..size], join_alike, exempt_codes: ["HTTP"]).summary()
      == plain_summary(failures[..size], Options { join_alike, exempt_codes: ["HTTP"] })
  }
}
