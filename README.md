# causereport
A Stet package that renders trees of errors. When two hundred parallel tasks fail for one reason, it
says so: it groups the failures that share a root cause, leaves out the frames that an error shares
with the one that encloses it, and folds recursion into a count. It does no input or output.

## Using it
Add this folder to your project with `stet add DIR my/causereport`. Then convert your errors into
`Failure` records, and make a `Report` of them.

```stet
import my/causereport { Failure, Field, Frame, Report }

fn upload_failure(photo: Int) -> Failure {
  caller = Frame { function: "upload", file: "photos.stet", line: 31 }
  retry = Frame { function: "retry", file: "net.stet", line: 52 }
  refused = Failure {
    message: "connection refused",
    code: "ECONNREFUSED",
    fields: [Field { name: "host", value: "store.example" }],
    frames: [retry, retry, retry, retry, caller],
    hints: ["check that the store is running"],
  }

  Failure { message: "can't upload photo {photo}", frames: [caller], causes: [refused] }
}

fn main() {
  report = Report(List.filled_by(200, upload_failure))
  Console.print(report.summary())
  Console.print(report.full())
}
```

The first line that it prints is the summary, and the rest is the full report.

```text
200 failures, caused by 200 x [ECONNREFUSED] connection refused
200 failures, 1 root cause:
  200 x [ECONNREFUSED] connection refused

error (x200): 200 different messages
  message (x1): can't upload photo 0
  message (x1): can't upload photo 1
  message (x1): can't upload photo 2
  ... 197 more messages (x197)
  at upload (photos.stet:31)
  ... the same stack in 199 more errors (199 frames folded)
  root cause (x200): [ECONNREFUSED] connection refused
    with host = store.example
    at retry (net.stet:52)
    ... the last frame repeats 3 more times (3 frames folded)
    ... shared with the enclosing error (1 frame folded)
    ... the same stack in 199 more errors (995 frames folded)
    hint: check that the store is running

1,200 frames: 2 shown, 1,198 folded
```

demo/main.stet is a longer program, which converts the errors of real parallel tasks.

| Name | What it is |
|-|-|
| `Failure` | A `message`, and optionally a `code`, `fields`, `frames` (innermost first), `hints` and `causes`. One with no causes is a root cause. |
| `Report(failures)` | Groups a list of failures. For a single error, pass `[error]`. |
| `Report(failures, join_alike: true, exempt_codes: ["HTTP"])` | Also [joins alike messages](#joining-alike-messages). The exempt codes are optional. |
| `report.summary()` | One line that names the root cause found in the most failures. `"{report}"` gives the same. |
| `report.full(examples: 3)` | Every root cause, and then the indented groups. `examples` may be any whole number, and one below 1 gives the same report as 1. |
| `report.full(multiline: true)` | Also [shows a message of several lines](#messages-of-several-lines) on several lines. |
| `report.root_causes`, `report.main_cause`, `report.groups` | The same as data, with nothing abbreviated, for a format of your own. |
| `report.reasons`, `report.main_reason` | With `join_alike`, each `Reason`'s `code`, `pattern`, `count` and `root_causes`, and the one that the summary names. Without it they're empty and none. |
| `Stack` | One of a group's `stacks`. It has an error's own `frames`, and then the `shared_frames` that its enclosing error has too, of which there are `shared_count`. `all_frames()` joins the two. |

## How it groups and folds
- A root cause is its code and its message. So put what varies from task to task, such as an id or a
  time, in a field. If the messages aren't yours, see `join_alike` below.
- The summary counts each failure in your list once, however often it has a root cause. Tasks that
  are wrapped in one error count as one failure, so supply them separately if each should count.
- Sibling errors are grouped if they have the same code and lead to the same root causes, whatever
  their own messages are. Then their causes are grouped in the same way. The largest group is first.
- Where a group's errors differ in their messages, their stacks or a field's value, the report shows
  the commonest `examples` of those and counts the rest. The same goes for hints, apart from those that
  all of the group's errors have. It always shows those, every root cause and every field's name.
- A cause leaves out the frames that it shares with its enclosing error, as far as they can be read
  from a stack that's shown above it. Where that group's stacks are numbered, it says which one, as in
  `... shared with stack 2 of the enclosing error (2 frames folded)`.
- A recursive run is shown once, with a count. Its cycle may have any number of frames, and start and
  end with any. Where runs overlap, they're folded so that the fewest frames are shown. Only whole
  copies are folded, so part of one is shown again if the stack leaves the cycle partway through, or
  if a cause's shared frames start there.
- Text with a control character is quoted and escaped, and so is text with a line break, unless
  `multiline` lays it out. Text that only looks like something else isn't. So a zero-width character
  can make two root causes look the same, a function named `f (a.stet:1)` can pass for a function and
  its place, and a message can copy the report's own words, such as "3 different messages".

There's no limit on the number of failures, the depth of causes or the size of a stack. A report of
100,000 failures with 30 frames each takes under a second if they have few root causes, and about two
if each has its own. A stack of 1,000,000 frames takes about a second, whatever its shape, and twice
the frames take little more than twice as long.

## Joining alike messages
Libraries put ids, ports and paths in their messages, so one problem can show up as hundreds of root
causes. `Report(failures, join_alike: true)` joins those into one *reason*. It then groups errors by
their reasons, and its summary names the reason found in the most failures.

```text
2 failures, caused by 3 x shard * lost (2 variants)
2 failures, 1 reason, 2 root causes:
  3 x shard * lost (2 variants)

error (x2): 2 different messages
  message (x1): sync failed
  message (x1): copy failed
  root cause (x3): shard * lost (2 variants)
    message (x2): shard 2 lost
    message (x1): shard 1 lost

variants of shard * lost:
  2 x shard 2 lost
  1 x shard 1 lost
```

- A word is a *detail* if it has an ASCII digit, `/` or `\`, or if it starts with `'`, `"` or a
  backtick that's closed later. A quoted word may have spaces in it.
- Two messages are alike if they have the same code, details in the same places, and all else equal,
  spacing included. A message with no word but details, or with one of the `exempt_codes`, is alike
  only to an equal one.
- A pattern has a `*` in each word that differs. It keeps what those words share at either end, as
  far as a punctuation mark, as in `no space: /out/part-*.csv`.
- Any group whose messages differ but are all alike has their pattern in its heading, and in
  `group.pattern`. That includes groups of wrappers.
- Each reason with several root causes has a section that lists them all, whatever `examples` is.
- `root_causes` is the same as without the option. `main_cause` is the main reason's first listed root
  cause, so it may not be the root cause that's in the most failures.

This is a guess from the text, and it has limits:
- Bare names aren't details, so `user ann not found` and `user bob not found` stay apart.
- It can't tell which numbers matter. `status 404` joins `status 500` unless their code is exempt.
- A message's own `*` isn't escaped, so in a pattern it looks like one that stands for a detail.

Joining 100,000 failures that each have a root cause of their own takes under a second.

## Messages of several lines
Compilers and databases give messages of several lines, often with a caret under the mistake.
`report.full(multiline: true)` lays those out in the groups' headings and on their `message` lines.

```text
1 failure, 1 root cause:
  1 x [SQL] "syntax error at or near \"FORM\"\nLINE 1: SELECT * FORM jobs\n                 ^"

error: export failed
  root cause: [SQL] syntax error at or near "FORM"
    | LINE 1: SELECT * FORM jobs
    |                  ^
    with host = db1
    at query

1 frame: 1 shown, 0 folded
```

- A line ends with a line feed, or a carriage return and a line feed. An ending at the very end of
  the message starts no further line.
- The first line is shown as a message of just that line would be.
- Each later line is indented two spaces more than the heading or `message` line. It then has `|`, a
  space, and the line with its leading spaces. An empty one has just the `|`. No other line of the
  report starts with that mark, so a message can't pass for a heading, a frame or a hint.
- A tab in a later line becomes one to eight spaces, up to the next multiple of eight columns. Each
  character counts as one column, from the start of that line of the message.
- A later line with any other character that's unsafe to print is quoted and escaped, tabs included,
  after its mark and its leading spaces.
- A caret is out under a message's first line, which the heading shifts, and under a line that's
  quoted. Whatever wrote the caret has to allow for a character that's wider or narrower than one
  column, such as a Chinese one.
- `examples` counts messages, and never shortens one.
- The summary, the lists of root causes, reasons and variants, patterns, fields and hints stay on one
  line each.

A message of 100,000 lines takes under a second.

## What's proved
These hold for any input, with or without `join_alike` and `multiline`, unless they say otherwise.
proved.stet and causereport.stet have the main claims, and reading.stet says what they mean by
reading the text.
- **No crash.** Making a report, its summary and its full text never panics, overflows the call stack
  or loops forever, whatever the options are. Running out of memory isn't covered, and nor is the time
  that it takes.
- **Root causes.** Each has its own line in the full report, with the number of times that it occurs,
  and all of its code and message, as they are or quoted. Different root causes are never written the
  same way. `root_causes` has the same counts.
- **Reasons.** With `join_alike`, every root cause is in exactly one of `reasons`, has that reason's
  code, and fits its pattern, with some text or none for each `*`. A reason's count is the sum of its
  root causes' counts. Which root causes are joined, and how much a pattern keeps, are only tested.
  Without the option there are no reasons.
- **Grouping.** In `groups`, failures with the same code and the same single root cause have a group
  to themselves, however they're worded. Those with no causes are kept apart from those with causes.
  The causes of each group's errors are grouped in the same way, and no group mixes codes. With
  `join_alike`, all the root causes of one reason count as the same here.
- **Nesting.** In `groups`, an error's group is beneath the group of the error that it caused. The
  text has a heading for each group, in that order, with its count and indented by its depth (up to
  16 levels).
- **Counts.** The counts in the outermost headings add up to the failures supplied. Those in all the
  headings add up to the failures and all their causes. Where a group lists its messages, their counts
  add up to the group's. In `groups`, so do the counts of its stacks.
- **Frames.** The `at` lines in the text, plus the numbers that it says are folded, equal the frames
  supplied, and if there are any, the last line has those totals. A run is only folded if its frames
  repeat exactly. It isn't proved that every such run is folded.
- **Call paths.** In `groups`, each error's exact frames are one of its group's stacks, and a stack
  counts only errors with those frames. A stack that's chosen to be shown gives back those frames and
  that count, once you unfold its repeats and follow it into the enclosing stack. That's proved before
  it's put into text (paths.stet). The printed lines, and that they point into the right enclosing
  group, are only tested.
- **Unsafe text.** The summary is one line. No error's text can put a control character or a change
  of direction in it or in the full report. Nor can it add a line to the full report, apart from the
  later lines that `multiline` lays out. Each of those starts with `|` after its indent, and no other
  line does.
- **Later lines.** With `multiline`, each message that a group shows keeps all its lines after the
  first, in order, with the right indent and the mark. Each is as it was written, with spaces for its
  tabs, or is quoted just if it has another character that's unsafe to print. Every other line is the
  report's own, and without the option they all are. That the first line is shown, directly above the
  rest, is only tested.
- **The summary.** Without `join_alike`, it names `main_cause`, and no root cause is found in more of
  the failures than that one. With several failures and root causes, it also gives the number of times
  that it occurs. With the option, the same goes for `main_reason` among the reasons, and `main_cause`
  is that reason's first listed root cause.

These rules are about bytes, and not about how text looks. With a zero-width character or a no-break
space, two root causes can look the same.

The proofs assume that Stet's own library does what it says.

## What's only tested
Generated trees are compared with a plain version, both as groups and as the exact text of the
summary and the report. That and the examples cover:
- Which errors with several root causes are grouped with each other, and the order of sibling groups.
- That recursive runs are found, that a cycle is shown at most once, and that no other way to fold
  would show fewer frames.
- That each error's frames are compared with those of its own enclosing error.
- That a cause points to the stack that ends in the most of its shared frames, and the first on a tie.
  call_paths.tests also follows each stack in the printed text back to the errors that it counts.
- Which hints are shown.
- Which messages are alike, that exempt codes are left alone, the exact text of a pattern, and which
  groups have one in their heading.
- The order of the reasons and of their variants, the lines for reasons with several root causes, and
  which section a variant's line is in.
- What a line says, apart from the above. That includes the words in a heading, each message's own
  count, the fields, the hints, the frames' names, places and order, and the numbers in "stack 2
  (x3)", "3 more messages", "3 more stacks", "3 more hints" and "repeats 3 more times".
- The rest of the summary, including which root cause or reason wins a tie.
- Which text is quoted when it would be safe without, apart from a message's later lines.
- That `examples` below 1 gives exactly the same report as 1.
- That `multiline` changes nothing else, and nothing at all if no message has a line feed.

The scripts in test/ run large and deep inputs through a built program, and test/timing.stet has their
time limits. test/importer.sh checks that a project with `must not panic` and `must terminate` can add
the package and use it with any options. `stet test --scripts` runs them all.
