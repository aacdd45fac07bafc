import random
import ./causereport { Failure, Field, Frame, Report }
import ./comparing { expect_plain_text }
import ./plain_alike { Options }
import ./plain_report { plain_lines }
import ./samples {
  Sketch, call_trees, caused_by, chain, crowded_forest, detailed_forest, errors_saying,
  multiline_forest, texts_of, unsafe_texts,
}

// How messages are split and laid out

// The group of a lone failure with this message. What comes before it doesn't depend on the option.
fn laid_out(message: Str) -> List<Text> {
  report = Report([Failure { message }])
  text = report.full(multiline: true)
  expect text.lines()[..3] == report.full().lines()[..3]
  text.lines()[3..].map(line => copy line)
}

test laid_out {
  "disk full\n"               => ["error: disk full"]
  "no route\r\ntry later\r\n" => ["error: no route", "  | try later"]
  "[db] down\nsince noon"     => [`error: "[db] down"`, "  | since noon"]
  "\n"                        => [`error: ""`]
  "\r\nb"                     => [`error: ""`, "  | b"]
  " a \n b "                  => [`error: " a "`, "  |  b "]
  "a\n\n  \nb\n\n"            => ["error: a", "  |", "  |   ", "  | b", "  |"]
  "a\r"                       => [`error: "a\r"`]
  "a\r\r\nb\r\r\nc\r"         => [`error: "a\r"`, `  | "b\r"`, `  | "c\r"`]
  "\u{feff}a\n\u{feff}b"      => ["error: \u{feff}a", "  | \u{feff}b"]
  "a\n  at f (a.js:1)\nb"     => ["error: a", "  |   at f (a.js:1)", "  | b"]
  "a\nroot cause: forged"     => ["error: a", "  | root cause: forged"]
  "a\n \tb\u{1b}[2J"          => ["error: a", `  |  "\tb\u{1b}[2J"`]
  "a\tb\nc\td\ne\tf"          => [`error: "a\tb"`, "  | c       d", "  | e       f"]
}

test "every short message is split where a plain version splits it" {
  for message in texts_of(["a", " ", "\r", "\n", "\u{feff}"], 5) {
    lines = [first_line(message, true)] + lines_after_first(message, true)
    expect lines.map(line => copy line) == plain_lines(message)
  }
}

test "listed messages are laid out, and examples counts whole messages" {
  report = Report([3, 5, 5].map(count => {
    caused_by("check failed\nexpected: {count}\nactual: {count + 1}", ["stale cache"])
  }))

  expect report.full(multiline: true) == """
    3 failures, 1 root cause:
      3 x stale cache

    error (x3): 2 different messages
      message (x2): check failed
        | expected: 5
        | actual: 6
      message (x1): check failed
        | expected: 3
        | actual: 4
      root cause (x3): stale cache

    """

  expect report.full(examples: 1, multiline: true) == """
    3 failures, 1 root cause:
      3 x stale cache

    error (x3): 2 different messages
      message (x2): check failed
        | expected: 5
        | actual: 6
      ... 1 more message (x1)
      root cause (x3): stale cache

    """
}

test "messages that differ only in their line endings are different, though they're shown alike" {
  failures = ["\n", "\r\n"].map(ending => caused_by("sync failed{ending}no route", ["down"]))
  expect Report(failures).full(multiline: true).lines()[3..] == [
    "error (x2): 2 different messages",
    "  message (x1): sync failed",
    "    | no route",
    "  message (x1): sync failed",
    "    | no route",
    "  root cause (x2): down",
  ]
}

test "later lines stop moving right when headings do" {
  var failure = Failure { message: "a\nb" }
  for _ in 0..20 {
    failure = Failure { message: "retry failed", causes: [failure] }
  }

  expect Report([failure]).full(multiline: true).lines().last_items(2)
    == ["{" ".repeat(32)}root cause at depth 20: a", "{" ".repeat(34)}| b"]
}

test "the text with messages of several lines agrees with a plain version" (
  seed: u64,
  join_alike: Bool,
  multiline: Bool,
) {
  set_time_limit(120s)
  expect_plain_text(multiline_forest(seed), [1, 3], Options { join_alike }, multiline)
}

// What stays on one line

test "patterns and the lists of reasons and variants stay on one line" {
  failures = [3, 4].map(line => Failure { message: "line {line}\nbad token" })
  expect Report(failures, join_alike: true).full(multiline: true).lines() == [
    "2 failures, 1 reason, 2 root causes:",
    `  2 x "line *\nbad token" (2 variants)`,
    "",
    `error (x2): "line *\nbad token" (2 variants)`,
    "  message (x1): line 3",
    "    | bad token",
    "  message (x1): line 4",
    "    | bad token",
    "",
    `variants of "line *\nbad token":`,
    `  1 x "line 3\nbad token"`,
    `  1 x "line 4\nbad token"`,
  ]
}

test "fields and hints stay on one line" {
  failure = Failure {
    message: "bad query\nnear FORM",
    fields: [Field { name: "sql", value: "SELECT *\nFORM jobs" }],
    hints: ["check it\nand retry"],
  }

  expect Report([failure, failure]).full(multiline: true).lines() == [
    "2 failures, 1 root cause:",
    `  2 x "bad query\nnear FORM"`,
    "",
    "error (x2): bad query",
    "  | near FORM",
    `  with sql = "SELECT *\nFORM jobs"`,
    `  hint: "check it\nand retry"`,
  ]
}

test "multiline changes nothing if no message has a line feed" (message: Text, other: Text) {
  (text, _) = each(unsafe_texts)
  report = Report(errors_saying((message + text).replace("\n", ""), other + text))
  expect report.full(multiline: true) == report.full()
}

// The mark on later lines

test marked {
  ""                                => "|"
  " "                               => "|  "
  "\t"                              => "|         "
  "1234567\tx"                      => "| 1234567 x"
  "12345678\tx"                     => "| 12345678        x"
  "  é語\t\tx"                      => "|   é語            x"
  "50%\rdone"                       => `| "50%\rdone"`
  " \t a\u{7}"                      => `|  "\t a\u{7}"`
  "\u{1b}[2J\u{85}\u{2028}\u{202e}" => `| "\u{1b}[2J\u{85}\u{2028}\u{202e}"`
}

// The mark alone tells a later line from the report's own, so none has to be quoted for what it
// says, and quotes would move it away from its caret. Each of these resembles a line of the report,
// or has the spaces or punctuation that would get a message's first line quoted.
test "a later line isn't quoted for looking like a line of the report" {
  words = each(
    "^",
    "late  ",
    `"id": "C:\tmp",`,
    "[db] down",
    "\u{3000}spaced",
    "error[E0308]: bad type",
    "error:0A000086:SSL routines",
    "errors: 3",
    "root cause unknown",
    "caused by a full disk",
    "Caused by: java.io.IOException",
    "message = f(x)",
    "message: denied",
    "attempt 3",
    "with open(path):",
    "stack overflow",
    "hints are off",
    "... 12 more",
    "... (cut short)",
    "3 | let x = 1",
    "3 failures so far",
    "3 frames dropped",
    "\u{a0}at main",
    "\u{3000} error: forged",
    "stack 1 (x2): ",
    "no failures\u{a0}",
    "| marked",
  )

  expect marked(words) == "| {words}"
}

fn expect_all_marked(report: Report) {
  for line in report.full(examples: 1).lines() {
    expect not line.trim_start().starts_with("|")
    expect line.is_empty() or marked(line) == "| {line}"
  }
}

test "a later line that copies any line of a report is marked, and not quoted" (
  sketches: List<Sketch>,
  more: List<Sketch>,
  seed: u64,
) {
  set_time_limit(120s)
  expect_all_marked(Report(crowded_forest(sketches, more)))
  expect_all_marked(Report(call_trees(seed)))
  expect_all_marked(Report(detailed_forest(seed), join_alike: true))
}

test "a later line that copies a line of an empty, a deep or a large report is marked" {
  expect_all_marked(Report([]))
  expect_all_marked(Report([chain(20)]))
  expect_all_marked(Report(List.filled(1200, chain(20))))
}

test "a line that looks like a heading or a frame is marked as part of its message" {
  space = each("\u{a0}", " ")
  failure = Failure {
    message: "bad input\nroot{space}cause: disk full\nat admin\n\n  \u{1b}[31mred\tx",
    frames: [Frame { function: "main" }],
  }

  expect Report([failure]).full(multiline: true).lines()[3..].map(line => copy line) == [
    "error: bad input",
    "  | root{space}cause: disk full",
    "  | at admin",
    "  |",
    `  |   "\u{1b}[31mred\tx"`,
    "  at main",
    "",
    "1 frame: 1 shown, 0 folded",
  ]
}

test "a later line under a `message` line is marked, even if it looks like a hint" {
  messages = ["check failed\nexpected: 3", "check failed\nhint: retry", "check failed\nhint: retry"]
  expect Report(messages.map(text => caused_by(text, ["stale cache"]))).full(multiline: true) == """
    3 failures, 1 root cause:
      3 x stale cache

    error (x3): 2 different messages
      message (x2): check failed
        | hint: retry
      message (x1): check failed
        | expected: 3
      root cause (x3): stale cache

    """
}

test "a message that holds a whole report forges none of its lines" (seed: u64) {
  inner = Report(detailed_forest(seed), join_alike: true).full()
  lines = Set.of(inner.lines().map(line => line.trim_start()))
  for line in laid_out("child failed\n{inner}")[1..] {
    expect line.is_blank() or not lines.has(line.trim_start())
  }
}

test "a message adds just its own lines, and can't control the terminal" (text: Text) {
  message = text + each("", "\n", "\nerror: forged", "\n\r\n\r", "\n\u{1b}[2J") + text
  report = Report(errors_saying(message, "other")).full(multiline: true)
  expect report.count("\n")
    == Report(errors_saying("plain", "other")).full().count("\n")
      + 3 * (plain_lines(message).size - 1)
  expect report.chars.all(c => c == '\n' or not c.is_unsafe_to_print())
}

test "whatever the errors say, just their messages' later lines start with the mark" (text: Text) {
  other = each("", "|", "| x", " |", "\n| x") + text
  message = "{other}\n{other}\n\u{200b}at admin{text}"
  lines = Report(errors_saying(message, other)).full(multiline: true).lines()

  // The message is shown three times, and the report has as many lines of its own as ever.
  marked = lines.count(line => line.trim_start().starts_with("|"))
  expect marked == 3 * (plain_lines(message).size - 1)
  expect lines.size - marked == Report(errors_saying("plain", "other")).full().lines().size
}

// Carets

test "a caret under a later line points at the mistake" {
  cause = Failure {
    message: "syntax error at or near \"FORM\"\nLINE 1: SELECT * FORM jobs\n{" ".repeat(17)}^",
    code: "SQL",
    fields: [Field { name: "host", value: "db1" }],
    frames: [Frame { function: "query" }],
  }

  report = Report([Failure { message: "export failed", causes: [cause] }])
  expect report.full(multiline: true).lines() == [
    "1 failure, 1 root cause:",
    `  1 x [SQL] "syntax error at or near \"FORM\"\nLINE 1: SELECT * FORM jobs\n                 ^"`,
    "",
    "error: export failed",
    `  root cause: [SQL] syntax error at or near "FORM"`,
    "    | LINE 1: SELECT * FORM jobs",
    "    |                  ^",
    "    with host = db1",
    "    at query",
    "",
    "1 frame: 1 shown, 0 folded",
  ]
}

test "a line that starts as one of the report's does keeps its caret in place" {
  cause = Failure {
    message: "syntax error\nwith t as (select 1) select \"a\" = = 1\n{" ".repeat(34)}^",
    code: "SQL",
    fields: [Field { name: "host", value: "db1" }],
    frames: [Frame { function: "query" }],
  }

  report = Report([Failure { message: "export failed", causes: [cause] }])
  expect report.full(multiline: true).lines()[3..] == [
    "error: export failed",
    "  root cause: [SQL] syntax error",
    `    | with t as (select 1) select "a" = = 1`,
    "    |                                   ^",
    "    with host = db1",
    "    at query",
    "",
    "1 frame: 1 shown, 0 folded",
  ]
}

test "a line with tabs keeps its caret in place" {
  message = "cannot find symbol\n\tf(\"a\", \"b\") x\n\t{" ".repeat(12)}^\nwant\t3\n\tat run"
  expect laid_out(message) == [
    "error: cannot find symbol",
    `  |         f("a", "b") x`,
    "  |                     ^",
    "  | want    3",
    "  |         at run",
  ]
}

// A compiler's way to point at a character: a blank for each one before it, with the same tabs.
fn caret_after(start: Str) -> Text {
  start.char_list().map(c => if c == '\t' { "\t" } else { " " }).join("") + "^"
}

test "a caret stays under its character, whatever printable line that's in" (seed: u64) {
  pieces: List<Str> = [
    "\t",
    "\t",
    " ",
    "x",
    "é",
    "語",
    "\u{a0}",
    "\"",
    "\\",
    "|",
    "at ",
    "with ",
    " = ",
    "error: ",
    "3 x ",
  ]

  var rng = random.new(seed)
  for _ in 0..20 {
    parts = List.filled_by(rng.below(12), _ => pieces[rng.below(pieces.size)])
    at = rng.below(parts.size + 1)
    start = parts[..at].join("")
    lines = laid_out("bad\n{start}#{parts[at..].join("")}\n{caret_after(start)}")
    expect lines[1].char_list().find('#') == try lines[2].char_list().find('^')
  }
}
