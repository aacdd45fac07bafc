import ./causereport { Failure, Field, Frame, Report }
import ./comparing { expect_plain_text }
import ./plain_alike { Options }
import ./samples {
  Sketch, call_trees, caused_by, chain, crowded_forest, detailed_forest, dialing_jobs, errors_in,
  errors_saying, forest, lost_shards, multiline_forest, noisy_jobs, refused, statuses, too_large,
  unsafe_texts, upload,
}

fn uploads() -> List<Failure> {
  List.filled_by(200, task => Failure {
    ..upload(
      task,
      if task < 3 {
        too_large()
      } else {
        Failure { ..refused(), hints: ["is the store running?"] }
      },
    ),
    fields: [Field { name: "task", value: "{task}" }, Field { name: "bucket", value: "photos" }],
  })
}

test "two hundred failures fit on one screen" {
  expect Report(uploads()).full(examples: 2) == """
    200 failures, 2 root causes:
      197 x [ECONNREFUSED] connection refused
        3 x [TOO_LARGE] file is too large

    error (x197): [UPLOAD] 197 different messages
      message (x1): can't upload photo 3
      message (x1): can't upload photo 4
      ... 195 more messages (x195)
      with task = 3 (x1), 4 (x1), and 195 more values
      with bucket = photos
      root cause (x197): [ECONNREFUSED] connection refused
        hint: is the store running?

    error (x3): [UPLOAD] 3 different messages
      message (x1): can't upload photo 0
      message (x1): can't upload photo 1
      ... 1 more message (x1)
      with task = 0 (x1), 1 (x1), and 1 more value
      with bucket = photos
      root cause (x3): [TOO_LARGE] file is too large

    """
}

test "the full report agrees with a plain version" (sketches: List<Sketch>, more: List<Sketch>) {
  set_time_limit(120s)
  expect_plain_text(crowded_forest(sketches, more), [1, 2, 3, Int.max_value()])
}

test "stacks point where a plain version says they should" (seed: u64) {
  set_time_limit(120s)
  expect_plain_text(call_trees(seed), [1, 2, 3, Int.max_value()])
}

test "a message's count is of errors, and so is the count in brackets for the rest" {
  var failures = List<Failure>()
  for task, count in [2, 1500, 4, 1200, 3] { failures.grow_by(count, upload(task, refused())) }

  expect Report(failures).full(examples: 2).lines()[3..7] == [
    "error (x2,709): [UPLOAD] 5 different messages",
    "  message (x1,500): can't upload photo 1",
    "  message (x1,200): can't upload photo 3",
    "  ... 3 more messages (x9)",
  ]
}

test "the caller can ask for every example" {
  text = Report(uploads()).full(examples: Int.max_value())
  expect text.count("can't upload photo") == 200 and not text.contains("more")
}

test "asking for no examples gives the report with one" {
  setting = each("0", "-5", "1")
  report = Report(["a", "b", "c"].map(name => caused_by("save {name}", ["disk full"])))
  expect report.full(examples: try setting.to_int()) == """
    3 failures, 1 root cause:
      3 x disk full

    error (x3): 3 different messages
      message (x1): save a
      ... 2 more messages (x2)
      root cause (x3): disk full

    """
}

test "asking for no examples still shows one value, one stack and one hint" {
  failures = [("db1", "read"), ("db2", "write")].map(((host, function)) => Failure {
    message: "slow",
    fields: [Field { name: "host", value: host }],
    frames: [Frame { function }],
    hints: ["retry", "check {host}"],
  })

  expect Report(failures).full(examples: 0).lines()[3..] == [
    "error (x2): slow",
    "  with host = db1 (x1), and 1 more value",
    "  stack 1 (x1):",
    "  at read",
    "  ... 1 more stack (1 frame folded)",
    "  hint: retry",
    "  hint (x1): check db1",
    "  ... 1 more hint",
    "",
    "2 frames: 1 shown, 1 folded",
  ]
}

test "any options give a report, with at least one example" (
  seed: u64,
  join_alike: Bool,
  exempt_codes: List<Text>,
  examples: Int,
  multiline: Bool,
) {
  set_time_limit(120s)
  expect_plain_text(
    multiline_forest(seed),
    [examples, Int.min_value()],
    Options { join_alike, exempt_codes },
    multiline,
  )
}

test "the report of no failures says that there are none" {
  expect Report([]).full() == "no failures\n"
}

test "what only some of a group's errors have is counted" {
  failures = List.filled_by(3, at => Failure {
    message: "slow",
    fields: if at == 0 { [Field { name: "a=b", value: "c, d" }] } else { [] },
    hints: ["wait {at / 2}"],
  })

  expect Report(failures).full(examples: 2).lines()[3..] == [
    "error (x3): slow",
    `  with "a=b" = "c, d" (x1)`,
    "  hint (x2): wait 0",
    "  hint (x1): wait 1",
  ]

  expect Report(failures).full(examples: 1).lines()[5..]
    == ["  hint (x2): wait 0", "  ... 1 more hint"]
}

test "a hint for each task doesn't bury the one that they all have" {
  report = Report(List.filled_by(200, job => Failure {
    message: "job failed",
    causes: [Failure { message: "disk full", hints: ["free some space", "rerun job {job}"] }],
  }))

  expect report.full().lines()[3..] == [
    "error (x200): job failed",
    "  root cause (x200): disk full",
    "    hint: free some space",
    "    hint (x1): rerun job 0",
    "    hint (x1): rerun job 1",
    "    hint (x1): rerun job 2",
    "    ... 197 more hints",
  ]

  expect report.groups[1].hints.size == 201
}

test "a lone error shows all its hints" {
  failure = Failure { message: "slow", hints: List.filled_by(5, at => "try {at}") }
  expect Report([failure]).full(examples: 1).lines()[4..].map(line => copy line)
    == List.filled_by(5, at => "  hint: try {at}")
}

test "even a lone error's field has its values abbreviated" {
  fields = ["id", "name", "email", "age", "city"].map(value => Field { name: "column", value })
  expect Report([Failure { message: "bad row", fields }]).full().lines()[3..]
    == ["error: bad row", "  with column = id, name, email, and 2 more values"]
}

test "a field's value can't pass for a count" {
  failure = Failure { message: "slow", fields: [Field { name: "host", value: "db (x7)" }] }
  expect Report([failure]).full().lines()[4] == `  with host = "db (x7)"`
}

test "counts in the thousands have commas, and the root causes still line up" {
  report = Report(List.filled_by(1200, task => upload(task, refused())) + [too_large()])
  expect report.summary()
    == "1,201 failures, caused by 1,200 x [ECONNREFUSED] connection refused, and 1 other root cause"
  expect report.full().lines()[..5] == [
    "1,201 failures, 2 root causes:",
    "  1,200 x [ECONNREFUSED] connection refused",
    "      1 x [TOO_LARGE] file is too large",
    "",
    "error (x1,200): [UPLOAD] 1,200 different messages",
  ]
}

test "a long chain of causes stops moving right" {
  lines = Report([chain(1000)]).full().lines()
  expect lines[3 + 16] == "{" ".repeat(32)}caused by: retry failed"
  expect lines[3 + 17] == "{" ".repeat(32)}caused by at depth 17: retry failed"
  expect lines[3 + 1000]
    == "{" ".repeat(32)}root cause at depth 1,000: [ECONNREFUSED] connection refused"
}

// Reads the count in a heading, which is 1 if it has none.
fn heading_count(line: Str) -> Int {
  count = line.cut(':').0.cut_text("(x").1 else return 1
  count.trim_suffix(")").replace(",", "").to_int() else panic("a count is a number")
}

test "the printed counts add up, and each root cause is printed" (sketches: List<Sketch>) {
  failures = forest(sketches) + forest(sketches[..sketches.size / 2])
  errors = errors_in(failures)
  lines = Report(failures).full(examples: 1).lines()
  headings = lines.filter(
    line => ["error", "caused by", "root cause"].any(word => line.trim().starts_with(word))
  )

  expect lines.filter(line => line.starts_with("error")).sum(heading_count) == failures.size
  expect headings.sum(heading_count) == errors.size
  for error in errors {
    tag = if error.code.is_empty() { "" } else { "[{error.code}] " }
    expect not error.causes.is_empty()
      or headings.any(line => line.ends_with(": {tag}{error.message}"))
  }
}

test "no text can add a line or control the terminal" (text: Text) {
  unsafe = text + each("", "\nerror: forged", "\r", "\u{1b}[2J")
  report = Report(errors_saying(unsafe, unsafe)).full()
  expect report.count("\n") == Report(errors_saying("plain", "plain")).full().count("\n")
  expect report.chars.all(c => c == '\n' or not c.is_unsafe_to_print())
}

test "the report quotes unsafe text wherever it comes, and loses none of it" {
  (text, shown) = each(unsafe_texts)
  expect Report(errors_saying(text, text, "other")).full()
    == Report(errors_saying("WORD", "WORD", "other")).full().replace("WORD", shown)
}

test "a listed message can't pass for a code" {
  failures =
    ["[EPERM] denied", "[ENOENT] missing"].map(message => Failure { message, causes: [refused()] })

  expect Report(failures).full().lines()[3..6] == [
    "error (x2): 2 different messages",
    `  message (x1): "[EPERM] denied"`,
    `  message (x1): "[ENOENT] missing"`,
  ]
}

fn headings(report: Report) -> List<Text> {
  report.full()
    .lines()
    .filter(line => line.contains("error") or line.contains("root cause ("))
    .map(line => copy line)
}

test "a heading has the pattern of its own group's messages" {
  failures = [
    caused_by("job 1 failed", ["no /in/1.csv"]),
    caused_by("job 2 failed", ["no /in/2.csv"]),
    Failure { message: "no /out/1.csv" },
    Failure { message: "no /out/2.csv" },
  ]

  report = Report(failures, join_alike: true)
  expect report.reasons.map(reason => reason.pattern) == ["no /*.csv"]
  expect headings(report) == [
    "error (x2): job * failed (2 variants)",
    "  root cause (x2): no /in/*.csv (2 variants)",
    "error (x2): no /out/*.csv (2 variants)",
  ]
}

test "a wrapper's messages have no pattern if their code is exempt, or without join_alike" {
  failures = [upload(1, refused()), upload(2, refused())]
  expect headings(Report(failures, join_alike: true))[0]
    == "error (x2): [UPLOAD] can't upload photo * (2 variants)"
  expect headings(Report(failures, join_alike: true, exempt_codes: ["UPLOAD"]))[0]
    == "error (x2): [UPLOAD] 2 different messages"
  expect headings(Report(failures))[0] == "error (x2): [UPLOAD] 2 different messages"
}

test "the report lists the reasons first, and all their variants after the groups" {
  expect Report(dialing_jobs(), join_alike: true).full(examples: 1) == """
    5 failures, 2 reasons, 4 root causes:
      3 x [NET] dial 10.0.0.5:*->10.0.0.9:5432: refused (3 variants)
      2 x [DISK] disk full

    error (x3): job * failed (3 variants)
      message (x1): job 1 failed
      ... 2 more messages (x2)
      root cause (x3): [NET] dial 10.0.0.5:*->10.0.0.9:5432: refused (3 variants)
        message (x1): dial 10.0.0.5:40001->10.0.0.9:5432: refused
        ... 2 more messages (x2)
        at connect
        ... the same stack in 2 more errors (2 frames folded)

    error (x2): job * failed (2 variants)
      message (x1): job 4 failed
      ... 1 more message (x1)
      root cause (x2): [DISK] disk full

    variants of [NET] dial 10.0.0.5:*->10.0.0.9:5432: refused:
      1 x [NET] dial 10.0.0.5:40001->10.0.0.9:5432: refused
      1 x [NET] dial 10.0.0.5:40011->10.0.0.9:5432: refused
      1 x [NET] dial 10.0.0.5:40021->10.0.0.9:5432: refused

    3 frames: 1 shown, 2 folded

    """
}

test "root causes with an exempt code are listed as reasons of their own" {
  expect Report(statuses(), join_alike: true, exempt_codes: ["HTTP"]).full() == """
    5 failures, 3 reasons, 4 root causes:
      2 x [HTTP] status 500
      2 x [EXIT] status * (2 variants)
      1 x [HTTP] status 404

    error (x2): [HTTP] status 500

    error (x2): [EXIT] status * (2 variants)
      message (x1): status 1
      message (x1): status 2

    error: [HTTP] status 404

    variants of [EXIT] status *:
      1 x [EXIT] status 1
      1 x [EXIT] status 2

    """
}

test "an empty exempt code keeps apart the root causes that have no code" {
  failures = [404, 500].map(status => Failure { message: "status {status}" })
    + [1, 2].map(status => Failure { message: "status {status}", code: "EXIT" })

  report = Report(failures, join_alike: true, exempt_codes: [""])
  expect report.summary()
    == "4 failures, caused by 2 x [EXIT] status * (2 variants), and 2 other reasons"
  expect report.full().lines()[..4] == [
    "4 failures, 3 reasons, 4 root causes:",
    "  2 x [EXIT] status * (2 variants)",
    "  1 x status 404",
    "  1 x status 500",
  ]
}

test "errors with different variants of one reason are in one group" {
  expect Report(lost_shards(), join_alike: true).full() == """
    2 failures, 1 reason, 2 root causes:
      3 x shard * lost (2 variants)

    error (x2): 2 different messages
      message (x1): sync failed
      message (x1): copy failed
      root cause (x3): shard * lost (2 variants)
        message (x2): shard 2 lost
        message (x1): shard 1 lost

    variants of shard * lost:
      2 x shard 2 lost
      1 x shard 1 lost

    """
}

test "messages that aren't alike have their own reasons and groups" {
  (first, code, second) = each(
    ("user ann not found", "", "user bob not found"),
    ("user 7 not found", "", "user x not found"),
    ("took 5 ms", "", "took  5 ms"),
    ("404", "", "500"),
    ("'id'", "", "'name'"),
    ("bad 'a b", "", "bad 'c b"),
    ("port 80 refused", "NET", "port 81 refused"),
  )

  report = Report([Failure { message: first, code }, Failure { message: second }], join_alike: true)
  expect report.reasons.size == 2 and report.groups.size == 2
  expect report.full().starts_with("2 failures, 2 reasons, 2 root causes:\n")
}

test "the commonest reason and its section come first, even if the summary names another" {
  report = Report(noisy_jobs(), join_alike: true).full()
  expect report.lines()[1..3]
    == ["  5 x try * timed out (5 variants)", "  3 x port * refused (2 variants)"]
  expect report.lines().filter(line => line.starts_with("variants of"))
    == ["variants of try * timed out:", "variants of port * refused:"]
}

test "each list of reasons or variants is aligned by itself" {
  var failures = List<Failure>()
  for (message, count) in [("try 1", 1), ("try 2", 1200), ("port 1", 2), ("port 2", 10)] {
    failures.grow_by(count, Failure { message })
  }

  report = Report(failures, join_alike: true).full()
  expect report.lines()[1..3] == ["  1,201 x try * (2 variants)", "     12 x port * (2 variants)"]
  expect report.lines().last_items(7) == [
    "variants of try *:",
    "  1,200 x try 2",
    "      1 x try 1",
    "",
    "variants of port *:",
    "  10 x port 2",
    "   2 x port 1",
  ]
}

test "a pattern can't forge a line, wherever it's shown" {
  failures = [1, 2].map(id => Failure { message: "no {id}\nerror: forged", code: "A\nB" })
  expect Report(failures, join_alike: true).full().lines().filter(line => line.has('*')) == [
    `  2 x ["A\nB"] "no *\nerror: forged" (2 variants)`,
    `error (x2): ["A\nB"] "no *\nerror: forged" (2 variants)`,
    `variants of ["A\nB"] "no *\nerror: forged":`,
  ]
}

test "the text with reasons agrees with a plain version" (seed: u64, join_alike: Bool) {
  set_time_limit(120s)
  expect_plain_text(detailed_forest(seed), [1, 3], Options { join_alike, exempt_codes: ["HTTP"] })
}
