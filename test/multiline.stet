// Lays out long messages in a built program, and checks that none of them is slow.

import causereport { Failure, Report }
import error

const many = 100_000

fn check(name: Str, failures: [Failure], line_count: Int, fourth: Str, last: Str) {
  start = Clock.monotonic()
  text = Report(failures).full(examples: many, multiline: true)
  time = Clock.monotonic() - start
  Console.print("{name}: {time.ms()} ms")
  if time > 2s { fail error.other("{name} took {time.ms()} ms") }

  lines = text.lines()
  if lines.size != line_count or lines[3] != fourth or lines.last() != last {
    fail error.other("{name}: the report is wrong")
  }
}

fn with_lines(line: fn(Int) -> Text) -> Failure {
  Failure { message: List.filled_by(many, line).join("\n") }
}

fn main() {
  check("many rows", [with_lines(at => "row {at}")], 100_003, "error: row 0", "  | row 99999")
  check(
    "many quoted lines",
    [with_lines(at => "at\rf{at}")],
    100_003,
    `error: "at\rf0"`,
    `  | "at\rf99999"`,
  )

  tabs = Failure { message: "bad\n{"é\t".repeat(many * 10)}^" }
  check("many tabs", [tabs], 5, "error: bad", "  | {"é       ".repeat(many * 10)}^")

  caret = " ".repeat(many * 10) + "^"
  check("a distant caret", [Failure { message: "bad\n{caret}" }], 5, "error: bad", "  | {caret}")

  check(
    "many messages",
    List.filled_by(many, at => Failure {
      message: "failed\njob {at}",
      causes: [Failure { message: "a\nb" }],
    }),
    200_006,
    "error (x100,000): 100,000 different messages",
    "    | b",
  )
}
