# causereport
A Stet package that renders trees of errors. When two hundred parallel tasks fail for one reason, it
says so: it groups the failures that share a root cause, leaves out the frames that an error shares
with the one that encloses it, and folds recursion into a count. It does no input or output.

## Using it
Add this folder to your project with `stet add DIR my/causereport`. Then convert your errors into
`Failure` records, and make a `Report` of them.

```stet
import my/causereport { Failure, Field, Frame, Report }

fn upload_failure(photo: Int) -> Failure {
  caller = Frame { function: "upload", file: "photos.stet", line: 31 }
  retry = Frame { function: "retry", file: "net.stet", line: 52 }
  refused = Failure {
    message: "connection refused",
    code: "ECONNREFUSED",
    fields: [Field { name: "host", value: "store.example" }],
    frames: [retry, retry, retry, retry, caller],
    hints: ["check that the store is running"],
  }

  Failure { message: "can't upload photo {photo}", frames: [caller], causes: [refused] }
}

fn main() {
  report = Report(List.filled_by(200, upload_failure))
  Console.print(report.summary())
  Console.print(report.full())
}
```

The first line that it prints is the summary, and the rest is the full report.

```text
200 failures, caused by 200 x [ECONNREFUSED] connection refused
200 failures, 1 root cause:
  200 x [ECONNREFUSED] connection refused

error (x200): 200 different messages
  message (x1): can't upload photo 0
  message (x1): can't upload photo 1
  message (x1): can't upload photo 2
  ... 197 more messages (x197)
  at upload (photos.stet:31)
  ... the same stack in 199 more errors (199 frames folded)
  root cause (x200): [ECONNREFUSED] connection refused
    with host = store.example
    at retry (net.stet:52)
    ... the last frame repeats 3 more times (3 frames folded)
    ... shared with the enclosing error (1 frame folded)
    ... the same stack in 199 more errors (995 frames folded)
    hint: check that the store is running

1,200 frames: 2 shown, 1,198 folded
```

demo/main.stet is a longer program, which converts the errors of real parallel tasks.

| Name | What it is |
|-|-|
| `Failure` | A `message`, and optionally a `code`, `fields`, `frames` (innermost first), `hints` and `causes`. One with no causes is a root cause. |
| `Report(failures)` | Groups a list of failures. For a single error, pass `[error]`. |
| `report.summary()` | One line that names the commonest root cause. `"{report}"` gives the same. |
| `report.full(examples: 3)` | Every root cause, and then the indented groups. |
| `report.root_causes`, `report.groups` | The same as data, with nothing abbreviated, for a format of your own. |

## How it groups and folds
- A root cause is its code and its message. So put what varies from task to task, such as an id or a
  time, in a field.
- Sibling errors are grouped if they have the same code and lead to the same root cause, whatever
  their own messages are. Then their causes are grouped in the same way. The largest group is first.
- Where a group's errors differ in their messages, their stacks or a field's value, the report shows
  the commonest `examples` of those and counts the rest. It always shows every root cause and hint.
- A recursive run is shown once, with a count. Its cycle may have any number of frames.
- Text with a line break or a control character is quoted and escaped.

There's no limit on the number of failures, the depth of causes or the size of a stack. A report of
100,000 failures with 30 frames each takes under a second.

## What's proved
These hold for any input, whenever the call returns.
- The full report's text has the label of every root cause. That a label spells out the code and the
  message, and differs for different causes, is only tested.
- `root_causes` has every root cause, with the number of times that it occurs.
- The counts of the outermost groups add up to the failures supplied. In every group, the counts of
  the messages add up to the group's, and so do those of the stacks.
- No group holds errors with different codes, and the groups with a code count exactly the errors
  that have it.
- The frames on the report's lines, shown or folded, add up to the frames supplied. Writing out a
  folded run gives the original frames back. Turning those lines and counts into text is only tested.
- The summary has no line feed.

## What's only tested
- That errors which match do end up together, beneath the right group and in the right order. This
  is compared with a plain version on generated trees.
- That recursive runs are found, also against a plain version, and that each error's frames are
  compared with those of its own enclosing error.
- The wording, the fields and the hints, and that no text can add a line or control the terminal.
- That nothing crashes on large or deep input (test/large.stet). Some indexes and sums are checked at
  run time.
