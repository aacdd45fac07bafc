// Lays out long messages in a built program, and checks that none of them is slow.

import causereport { Failure, Report }
import ./timing { multiline_limit, timed }

const many = 100_000

fn check_lines(name: Str, failures: [Failure], line_count: Int, fourth: Str, last: Str) {
  report = timed(name, () => Report(failures).full(examples: many, multiline: true))
  report.check_time(multiline_limit)

  lines = report.text.lines()
  report.check(
    lines.size == line_count and lines[3] == fourth and lines.last() == last,
    "has the wrong lines",
  )
}

fn with_lines(line: fn(Int) -> Text) -> Failure {
  Failure { message: List.filled_by(many, line).join("\n") }
}

fn main() {
  check_lines("many rows", [with_lines(at => "row {at}")], 100_003, "error: row 0", "  | row 99999")
  check_lines(
    "many quoted lines",
    [with_lines(at => "at\rf{at}")],
    100_003,
    `error: "at\rf0"`,
    `  | "at\rf99999"`,
  )

  tabs = Failure { message: "bad\n{"é\t".repeat(many * 10)}^" }
  check_lines("many tabs", [tabs], 5, "error: bad", "  | {"é       ".repeat(many * 10)}^")

  caret = " ".repeat(many * 10) + "^"
  check_lines(
    "a distant caret",
    [Failure { message: "bad\n{caret}" }],
    5,
    "error: bad",
    "  | {caret}",
  )

  check_lines(
    "many messages",
    List.filled_by(many, at => Failure {
      message: "failed\njob {at}",
      causes: [Failure { message: "a\nb" }],
    }),
    200_006,
    "error (x100,000): 100,000 different messages",
    "    | b",
  )
}
