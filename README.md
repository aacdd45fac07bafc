# causereport
When two hundred parallel tasks fail for one reason, their raw errors hide that reason. This Stet
package turns those errors into a one-line summary and a short report. It groups the failures that
share a root cause, leaves out the stack frames that an error shares with the one that encloses it, and
folds recursion into a count. It only makes text, and your program decides where to print it.

## Try it
You convert your errors into `Failure` records, and make a `Report` of them. To try that, run these
commands in this folder. They create a project beside it, and add the package to that project.

```sh
package=$PWD
stet new ../photos tool empty
cd ../photos
stet add "$package" my/causereport
```

Replace the new project's src/main.stet with this program, in which 200 uploads fail.

```stet
import my/causereport { Failure, Field, Frame, Report }

fn upload_failure(photo: Int) -> Failure {
  caller = Frame { function: "upload", file: "photos.stet", line: 31 }
  retry = Frame { function: "retry", file: "net.stet", line: 52 }
  refused = Failure {
    message: "connection refused",
    code: "ECONNREFUSED",
    fields: [Field { name: "host", value: "store.example" }],
    frames: [retry, retry, retry, retry, caller],
    hints: ["check that the store is running"],
  }

  Failure { message: "can't upload photo {photo}", frames: [caller], causes: [refused] }
}

fn main() {
  report = Report(List.filled_by(200, upload_failure))
  Console.print(report.summary())
  Console.print(report.full().trim_end())
}
```

Then run it.

```sh
stet run src/main.stet
```

The first line that it prints is the summary, and the rest is the full report.

```text
200 failures, caused by 200 x [ECONNREFUSED] connection refused
200 failures, 1 root cause:
  200 x [ECONNREFUSED] connection refused

error (x200): 200 different messages
  message (x1): can't upload photo 0
  message (x1): can't upload photo 1
  message (x1): can't upload photo 2
  ... 197 more messages (x197)
  at upload (photos.stet:31)
  ... the same stack in 199 more errors (199 frames folded)
  root cause (x200): [ECONNREFUSED] connection refused
    with host = store.example
    at retry (net.stet:52)
    ... the last frame repeats 3 more times (3 frames folded)
    ... shared with the enclosing error (1 frame folded)
    ... the same stack in 199 more errors (995 frames folded)
    hint: check that the store is running

1,200 frames: 2 shown, 1,198 folded
```

demo/main.stet is a longer program, which converts the errors of real parallel tasks. To run it, use
`stet run demo/main.stet` in this folder.

## What you can call
| Name | What it is |
|-|-|
| `Failure` | A `message`, and optionally a `code`, `fields`, `frames` (innermost first), `hints` and `causes`. One with no causes is a root cause. |
| `Report(failures)` | Groups a list of failures. For a single error, pass `[error]`. |
| `Report(failures, join_alike: true, exempt_codes: ["HTTP"])` | Also [joins alike messages](#joining-alike-messages). The exempt codes are optional. |
| `report.summary()` | One line that names the root cause found in the most failures. `"{report}"` gives the same. |
| `report.full(examples: 3)` | Every root cause, commonest first, and then the indented groups. `examples` may be any whole number, and one below 1 gives the same report as 1. |
| `report.full(multiline: true)` | Also [shows a message of several lines](#messages-of-several-lines) on several lines. |
| `report.root_causes`, `report.main_cause`, `report.groups` | The same as data, with nothing abbreviated, for a format of your own. |
| `report.reasons`, `report.main_reason` | With `join_alike`, each `Reason`'s `code`, `pattern`, `count` and `root_causes`, and the one that the summary names. Without it they're empty and none. |
| `Stack` | One of a group's `stacks`. It has an error's own `frames`, and then the `shared_frames` that its enclosing error has too, of which there are `shared_count`. `all_frames()` joins the two. |

## How it groups and folds
- A root cause is its code and its message. So put what varies from task to task, such as an id or a
  time, in a field. If the messages aren't yours, see `join_alike` below.
- The summary counts each failure in your list once, however often it has a root cause. Tasks that
  are wrapped in one error count as one failure, so supply them separately if each should count.
- Sibling errors are grouped if they have the same code and lead to the same root causes, whatever
  their own messages are. A root cause is never grouped with an error that has causes. Each group's
  causes are then grouped in the same way, and indented beneath it, as far as 16 levels. The largest
  group is first.
- Where a group's errors differ in their messages, their stacks or a field's value, the report shows
  the commonest `examples` of those and counts the rest, even in a group of root causes. It always
  shows every root cause and every field's name.
- Even a lone error's field can have its values abbreviated. An error that has the field `column` five
  times gives `with column = id, name, email, and 2 more values`. To see them all, raise `examples`.
- The hints that all of a group's errors have are always shown. Of the others, the commonest `examples`
  are shown, and the rest are counted.
- A cause leaves out the frames that it shares with its enclosing error, as far as they can be read
  from a stack that's shown above it. Where that group's stacks are numbered, it says which one, as in
  `... shared with stack 2 of the enclosing error (2 frames folded)`.
- A recursive run is shown once, with a count. Its cycle may have any number of frames, and start and
  end with any. Where runs overlap, they're folded so that the fewest frames are shown. Only whole,
  exact copies are folded, so part of one is shown again if the stack leaves the cycle partway through.
  The same happens if a cause's shared frames start partway through a copy, since the shared frames are
  left out first, and the rest is folded.
- Text with a control character is quoted and escaped, and so is text with a line break, unless
  `multiline` lays it out. Text that only looks like something else isn't. So a zero-width character
  can make two root causes look the same, a function named `f (a.stet:1)` can pass for a function and
  its place, and a message can copy the report's own words, such as "3 different messages".

There's no limit on the number of failures, the depth of causes or the size of a stack. A report of
100,000 failures with 30 frames each takes under a second if they have few root causes, and about two
if each has its own. A stack of 1,000,000 frames takes about a second, whatever its shape, and twice
the frames take little more than twice as long.

## Joining alike messages
Libraries put ids, ports and paths in their messages, so one problem can show up as hundreds of root
causes. `Report(failures, join_alike: true)` joins those into one *reason*. Reasons then take the
place of root causes in the grouping, and the summary names the reason found in the most failures.
Without the option nothing is joined, and a report has no reasons or patterns.

```text
2 failures, caused by 3 x shard * lost (2 variants)
2 failures, 1 reason, 2 root causes:
  3 x shard * lost (2 variants)

error (x2): 2 different messages
  message (x1): sync failed
  message (x1): copy failed
  root cause (x3): shard * lost (2 variants)
    message (x2): shard 2 lost
    message (x1): shard 1 lost

variants of shard * lost:
  2 x shard 2 lost
  1 x shard 1 lost
```

- A word is a *detail* if it has an ASCII digit, `/` or `\`, or if it starts with `'`, `"` or a
  backtick that's closed later. A quoted word may have spaces in it.
- Two messages are alike if they have the same code, details in the same places, and all else equal,
  spacing included. A message with no word but details, or with one of the `exempt_codes`, is alike
  only to an equal one.
- A pattern has a `*` in each word that differs. It keeps what those words share at either end, as
  far as a punctuation mark, as in `no space: /out/part-*.csv`.
- Any group whose messages differ but are all alike has their pattern in its heading, and in
  `group.pattern`. That includes groups of wrappers.
- Each reason with several root causes has a section that lists them all, whatever `examples` is.
- `root_causes` is the same as without the option. `main_cause` is the main reason's first listed root
  cause, so it may not be the root cause that's in the most failures.

This is a guess from the text, and it has limits:
- Bare names aren't details, so `user ann not found` and `user bob not found` stay apart.
- It can't tell which numbers matter. `status 404` joins `status 500` unless their code is exempt.
- A detail can swallow the part of a message that says what went wrong, so that unrelated problems are
  joined. The full report still lists each message, but the summary shows only the pattern. That
  happens in four ways:
  - The reason is in quotes. `query failed: 'permission denied'` joins `query failed: 'disk is full'`.
  - The reason is in compact JSON, which is all one word. `api: {"error":"denied","id":1}` joins
    `api: {"error":"disk_full","id":2}`.
  - A quote opens with a backtick and closes with `'`, so the detail runs on to the next backtick.
    ``can't stat `a': not found, see `help'`` joins ``can't stat `b': denied, see `help'``.
  - The text has no spaces between its words, so one digit makes a whole phrase a detail.
    `错误: 用户1不存在` (no such user) joins `错误: 磁盘2已满` (disk full).
- A message's own `*` isn't escaped, so in a pattern it looks like one that stands for a detail.

Joining 100,000 failures that each have a root cause of their own takes under a second.

## Messages of several lines
Compilers and databases give messages of several lines, often with a caret under the mistake.
`report.full(multiline: true)` lays those out in the groups' headings and on their `message` lines.
The option changes nothing else, so it makes no difference if no message has a line feed.

```text
1 failure, 1 root cause:
  1 x [SQL] "syntax error at or near \"FORM\"\nLINE 1: SELECT * FORM jobs\n                 ^"

error: export failed
  root cause: [SQL] syntax error at or near "FORM"
    | LINE 1: SELECT * FORM jobs
    |                  ^
    with host = db1
    at query

1 frame: 1 shown, 0 folded
```

- A line ends with a line feed, or a carriage return and a line feed. An ending at the very end of
  the message starts no further line.
- The first line is shown as a message of just that line would be.
- Each later line is indented two spaces more than the heading or `message` line. It then has `|`, a
  space, and the line with its leading spaces. An empty one has just the `|`. No other line of the
  report starts with that mark, so a message can't pass for a heading, a frame or a hint.
- A tab in a later line becomes one to eight spaces, up to the next multiple of eight columns. Each
  character counts as one column, from the start of that line of the message.
- A later line with any other character that's unsafe to print is quoted and escaped, tabs included,
  after its mark and its leading spaces.
- A caret is out under a message's first line, which the heading shifts, and under a line that's
  quoted. Whatever wrote the caret has to allow for a character that's wider or narrower than one
  column, such as a Chinese one.
- `examples` counts messages, and never shortens one.
- The summary, the lists of root causes, reasons and variants, patterns, fields and hints stay on one
  line each.

A message of 100,000 lines takes under a second.

## What's proved
Stet's prover has checked these promises for every input and every option.

**Reporting an error won't crash your program.** Making a report, its summary or its full text never
panics, overflows the call stack or loops forever. That doesn't cover running out of memory, or how
long it takes.

**No root cause is lost.** Each one has its own line in the full report, with its whole code and
message and the number of times that it occurs. Two different root causes are never written the same
way, though invisible characters can make them look the same.

**The summary names what the most failures have.** No root cause is found in more of your failures than
the one that it names. With `join_alike` it names a reason, and no reason is found in more.

**The counts add up.** Those in the outermost headings add up to your failures, and those in all the
headings add up to your failures and all their causes. Where a group lists its messages, their counts
add up to the group's.

**Failures with one cause are together, and different codes never are.** Failures that have the same
code and the same single root cause get a group to themselves, however they're worded, except that
those with causes are kept apart from those without. With `join_alike`, the same goes for a single
reason. Causes are grouped in the same way, beneath the group of the errors that they caused, and the
text has a heading for each group, in order.

**Every frame is accounted for.** The frames that are printed, plus those that the text says are
folded, equal the frames that you supplied, and the last line has both totals if there are any. Frames
are folded as recursion only if they repeat exactly. Each stack that's chosen to be shown unfolds to
just the frames of the errors that it counts. Printing that stack is only tested.

**An error's text can't forge a line or control the terminal.** The summary is one line. No error can
put a control character or a change of direction in it or in the full report. The only lines that an
error's text can add are a message's later lines, with `multiline`. Each of those starts with `|` after
its indent, and no other line does.

**`multiline` keeps a shown message's later lines.** They're all there, in order. Each is as it was
written, with spaces for its tabs, unless it has to be quoted for a character that's unsafe to print.

**`join_alike` loses no root cause.** Each one is in exactly one reason, has that reason's code, and
fits its pattern. A reason's count is the sum of its root causes' counts.

The proofs assume that Stet's own library does what it says. proved.stet and causereport.stet state
these promises exactly.

## What's only tested
The rest is checked by examples, and by comparing the reports of generated errors with those of a slow,
plain version of the package.

**How short the report gets is only tested.** That includes finding the recursion in a stack, showing
as few frames as possible, and pointing a cause to the right stack of its own enclosing error. It also
includes which messages, values and hints are shown, and that `examples` below 1 acts as 1.

**Some of the grouping is only tested.** The proofs don't say which errors with several root causes go
together, which sibling group comes first, or who wins a tie. Nor do they say which messages
`join_alike` finds alike, that it leaves exempt codes alone, or how much of a message a pattern keeps.

**Most of the wording is only tested.** That covers the words in a heading, a message's first line,
the fields and hints, and the frames' names, places and order. It also covers the rest of the summary,
the lines for joined reasons and the order of their variants, numbers such as those in "stack 2 (x3)"
and "repeats 3 more times", and when safe text is quoted. That `multiline` changes nothing but the
messages is tested too.

**Speed is only tested.** The scripts in test/ run large and deep inputs through a built program, and
test/timing.stet has their time limits. test/importer.sh checks that a project with `must not panic`
and `must terminate` can add the package and use it with any options.

## Working on it
These commands check the proofs, and run the tests and the scripts. They take several minutes.

```sh
stet prove --thorough
stet test --thorough --scripts
```

Start reading at causereport.stet, which has all that a caller sees. NOTES.md has the rules that must
always hold, and the finer ones that this page leaves out.

| To change | Read |
|-|-|
| Which errors are grouped | walk.stet, matching.stet and groups.stet |
| Which messages are joined | alike.stet, patterns.stet and reasons.stet |
| What the summary names | candidates.stet and blame.stet |
| Shared frames | stacks.stet and enclosing.stet |
| Recursion | folding.stet, which uses runs.stet and sweep.stet |
| The lists of root causes, reasons and variants | cause_lists.stet |
| The groups' text, and the totals after it | layout.stet, group_text.stet, stack_lines.stet, multiline.stet and totals.stet |
| Quoting, and how a line is written | wording.stet and page.stet |
| What the claims about the text mean | reading.stet, outline.stet and paths.stet |

The plain version is in the plain_*.tests files, and the errors that tests share are in samples.tests.
