import random
import ./causereport { Report }
import ./plain_alike { Options }
import ./plain_groups { PlainGroup, plain_groups }
import ./records { Failure, Field }
import ./samples {
  Sketch, calls, caused_by, crowded_forest, detailed_forest, errors_in, forest, refused, too_large,
  upload,
}

// Writes each group as its depth, count, code and number of messages.
fn outline(failures: [Failure]) -> List<Text> {
  Report(failures).groups
    .map(group => "{group.depth}: {group.count} {group.code} {group.messages.size}")
}

test "failures that share a root cause are grouped, however they're worded" {
  failures =
    List.filled_by(200, task => upload(task, if task < 3 { too_large() } else { refused() }))
  expect outline(failures)
    == ["0: 197 UPLOAD 197", "1: 197 ECONNREFUSED 1", "0: 3 UPLOAD 3", "1: 3 TOO_LARGE 1"]
}

test "the causes of one error are grouped" {
  batch = Failure {
    message: "batch failed",
    code: "BATCH",
    causes: List.filled_by(200, task => upload(task, refused())),
  }

  expect outline([batch]) == ["0: 1 BATCH 1", "1: 200 UPLOAD 200", "2: 200 ECONNREFUSED 1"]
}

test "different codes are never joined, at any level" {
  download = Failure { ..upload(1, refused()), code: "DOWNLOAD" }
  expect outline([upload(1, refused()), download])
    == ["0: 1 UPLOAD 1", "1: 1 ECONNREFUSED 1", "0: 1 DOWNLOAD 1", "1: 1 ECONNREFUSED 1"]
  expect outline([refused(), Failure { ..refused(), code: "" }])
    == ["0: 1 ECONNREFUSED 1", "0: 1  1"]
}

test "extra wrappers and retries don't keep failures apart" {
  retried = Failure { message: "gave up", code: "RETRY", causes: [refused(), refused()] }
  expect outline([upload(1, refused()), upload(2, retried)])
    == ["0: 2 UPLOAD 2", "1: 1 ECONNREFUSED 1", "1: 1 RETRY 1", "2: 2 ECONNREFUSED 1"]
}

test "the order of an error's causes doesn't matter" {
  first = Failure { message: "both", code: "BOTH", causes: [refused(), too_large()] }
  second = Failure { ..first, causes: [too_large(), refused()] }
  expect outline([first, second]) == ["0: 2 BOTH 1", "1: 2 ECONNREFUSED 1", "1: 2 TOO_LARGE 1"]
}

test "a root cause isn't joined with a wrapper that looks the same" {
  wrapper = Failure { ..refused(), causes: [refused()] }
  expect Report([refused(), wrapper]).groups.map(group => group.is_root) == [true, false, true]
}

fn task(number: Int, host: Str) -> Failure {
  Failure {
    ..refused(),
    fields: [Field { name: "task", value: "{number}" }, Field { name: "host", value: host }],
  }
}

fn counts(rows: [Counted<Text>]) -> Text { rows.map(row => "{row.value}*{row.count}").join(" ") }

test "a group keeps every value of each field" {
  [group] = Report([task(1, "cache"), task(2, "db"), task(3, "db"), refused()]).groups
    else panic("one group")
  expect group.fields.map(field => "{field.name}: {counts(field.values)}")
    == ["task: 1*1 2*1 3*1", "host: db*2 cache*1"]
}

test "a field or a hint that an error repeats counts once" {
  field = Field { name: "host", value: "db" }
  repeated = Failure { ..refused(), fields: [field, field], hints: ["retry", "wait", "retry"] }
  [group] = Report([repeated, refused()]).groups else panic("one group")
  expect counts(group.fields[0].values) == "db*1" and counts(group.hints) == "retry*1 wait*1"
}

fn counted_stack(own: Str, shared: Str, count: Size) -> Counted<Stack> {
  value = Stack {
    frames: calls(own),
    shared_frames: calls(shared),
    shared_count: calls(shared).size,
  }

  Counted { value, count }
}

test "each error's frames are compared with those of its own enclosing error" {
  cause = Failure { ..refused(), frames: calls("a b c") }
  near = Failure { ..upload(1, cause), frames: calls("b c") }
  far = Failure { ..upload(2, cause), frames: calls("c") }
  expect Report([far, near, near]).groups[1].stacks
    == [counted_stack("a", "b c", 2), counted_stack("a b", "c", 1)]
}

test "stacks that differ only in their shared frames are kept apart, with those frames" {
  failures = ["b", "c", "c"].map(caller => Failure {
    message: "request failed",
    frames: calls(caller),
    causes: [Failure { ..refused(), frames: calls("a {caller}") }],
  })

  expect Report(failures).groups[1].stacks
    == [counted_stack("a", "c", 2), counted_stack("a", "b", 1)]
}

fn expect_same(groups: [Group], expected: [PlainGroup]) {
  expect groups.size == expected.size
  for at, plain in expected {
    group = groups[at]
    expect (group.depth, group.count, group.is_root) == (plain.depth, plain.count, plain.is_root)
    expect group.code == plain.code and group.messages == plain.messages
    expect group.pattern == plain.pattern
    expect group.fields == plain.fields
    expect group.stacks == plain.stacks
    expect group.hints == plain.hints
  }
}

test "grouping agrees with a plain version" (sketches: List<Sketch>, more: List<Sketch>) {
  set_time_limit(120s)
  failures = crowded_forest(sketches, more)
  expect_same(Report(failures).groups, plain_groups(failures))
}

test "grouping by reasons agrees with a plain version" (seed: u64, join_alike: Bool) {
  set_time_limit(120s)
  failures = detailed_forest(seed)
  expect_same(
    Report(failures, join_alike, exempt_codes: ["HTTP"]).groups,
    plain_groups(failures, Options { join_alike, exempt_codes: ["HTTP"] }),
  )
}

test "errors are grouped if they have the same set of reasons" {
  failures = [
    caused_by("sync failed", ["shard 1 lost", "shard 2 lost"]),
    caused_by("copy failed", ["shard 3 lost"]),
    caused_by("move failed", ["shard 4 lost", "disk full"]),
    caused_by("save failed", ["disk full", "shard 5 lost"]),
  ]

  expect Report(failures, join_alike: true).groups.map(group => (group.depth, group.count))
    == [(0, 2), (1, 3), (0, 2), (1, 2), (1, 2)]
}

test "each root cause has a group of its own" (sketches: List<Sketch>) {
  failures = forest(sketches)
  roots = Report(failures).groups.filter(group => group.is_root)
  expect roots.all(group => group.messages.size == 1)
  for error in errors_in(failures).filter(error => error.causes.is_empty()) {
    expect roots.any(group => group.code == error.code and group.messages[0].value == error.message)
  }
}

fn joined(take causes: List<Failure>) -> Failure { Failure { message: "gave up", causes } }

fn outermost_counts(failures: [Failure]) -> List<Size> {
  Report(failures).groups.filter(group => group.depth == 0).map(group => group.count)
}

test "tasks that join each retry's error to the last are grouped, whichever root cause came when" {
  failures = List.filled_by(200, task => {
    var error = joined([refused(), too_large()])
    for retry in 0..8 {
      error = joined([error, if ((task >> retry) & 1) == 0 { refused() } else { too_large() }])
    }

    error
  })

  expect outermost_counts(failures) == [200]
}

// An error with just these root causes, which are repeated, shuffled and nested at random.
fn tangled(roots: [Int], edit rng: random.Rng) -> Failure {
  var errors = List<Failure>()
  for root in roots {
    errors.grow_by(1 + rng.below(2), Failure { message: "{root}" })
  }

  while errors.size > 1 {
    rng.shuffle(edit errors)
    causes = errors.split_off(max(errors.size - 1 - rng.below(4), 0))
    errors.push(joined(causes))
  }

  joined(errors)
}

test "errors are grouped exactly if they have the same root causes" (seed: u64) {
  var rng = random.new(seed), failures = List<Failure>()
  common = List.filled_by(rng.below(12), _ => rng.below(40))
  for _ in 0..12 {
    roots = Set.of(common + [rng.below(4), rng.below(4)]).keys().sorted()
    failures.push(Failure { ..tangled(roots, edit rng), message: "{roots}" })
  }

  // Each failure's message lists its root causes, so there's one group for each message.
  groups = Report(failures).groups.filter(group => group.depth == 0)
  expect groups.all(group => group.messages.size == 1)
  expect groups.size == Set.of(failures.map(failure => failure.message)).size
}
