import ./causereport { Report }
import ./samples { Sketch, call_trees, chain, crowded_forest, detailed_forest }

test "a later line is bare if it can't be taken for one of the report's" {
  words = each(
    "",
    "^",
    "late  ",
    `"id": "C:\tmp",`,
    "[db] down",
    "\u{3000}spaced",
    "error[E0308]: bad type",
    "error:0A000086:SSL routines",
    "errors: 3",
    "root cause unknown",
    "caused by a full disk",
    "Caused by: java.io.IOException",
    "message = f(x)",
    "message: denied",
    "attempt 3",
    "with open(path):",
    "stack overflow",
    "hints are off",
    "... 12 more",
    "... (cut short)",
    "3 | let x = 1",
    "3 failures so far",
    "3 frames dropped",
  )

  expect later_words(words) == words
}

test "a later line is quoted if it's unsafe to print" {
  expect later_words("\tat main") == `"\tat main"`
  expect later_words("50%\rdone") == `"50%\rdone"`
  expect later_words("\u{1b}[2J\u{85}\u{2028}\u{202e}") == `"\u{1b}[2J\u{85}\u{2028}\u{202e}"`
}

test "spaces of any kind don't hide a forged line" {
  words = each("\u{a0}at main", "\u{3000} error: forged", "stack 1 (x2): ", "no failures\u{a0}")
  expect later_words(words) == "\"{words}\""
}

fn expect_all_quoted(report: Report) {
  for line in report.full(examples: 1).lines() {
    words = line.trim_start()
    expect words.is_empty() or later_words(words) == "\"{words}\""
  }
}

test "a later line that copies any line of a report is quoted" (
  sketches: List<Sketch>,
  more: List<Sketch>,
  seed: u64,
) {
  set_time_limit(120s)
  expect_all_quoted(Report(crowded_forest(sketches, more)))
  expect_all_quoted(Report(call_trees(seed)))
  expect_all_quoted(Report(detailed_forest(seed), join_alike: true))
}

test "so is one that copies a line of an empty, a deep or a large report" {
  expect_all_quoted(Report([]))
  expect_all_quoted(Report([chain(20)]))
  expect_all_quoted(Report(List.filled(1200, chain(20))))
}
