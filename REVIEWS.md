# Reviews

## 2027-01-07, at 3614e50
I found two small bugs. Neither loses a root cause or a frame, or gives a wrong count.

### What I tried
- 24,000 generated reports, with every option, against a separate model of the written rules. They
  had ties, nested recursion, chains over 16 deep, and odd quotes, spaces and line endings. Each
  summary and full report matched. The model picks folds as the code does, so bug 1 was found by hand.
- 30 large inputs, such as a chain of 1,000,000 causes, a stack of 1,000,000 frames, 3,000,000 line
  feeds, and a 1 MB message among 100,000 short ones. None panicked, and the slowest took 2.2 s.
- Messages in the style of SQL, Python and Java errors, and one report as a message inside another.
- Three importers with `must not panic` and `must terminate`: README.md's example, one that only
  prints a summary, and one that sets every option at run time and reads the data. All are proved.

### Bugs
1. **A recursive cycle can be shown twice, or not folded at all.**
   - Input: one failure whose frames are `eval, apply, call, invoke, eval, eval` 50 times, then `main`.
   - Right answer: the cycle once, and a count of 49 more, so 7 frames are shown. README.md says "A
     recursive run is shown once, with a count", and these are exact, adjacent repeats.
   - What it did: it showed 11 frames, with `apply`, `call` and `invoke` twice each.
     ```text
       at eval
       at apply
       at call
       at invoke
       at eval
       ... the last frame repeats 2 more times (2 frames folded)
       ... the last 6 frames repeat 48 more times (288 frames folded)
       at apply
       at call
       at invoke
       at eval
       at eval
       at main
     ```
   - With two copies of the cycle, both are printed and it gets no count. Two copies of `eval`, 100
     different frames, `eval`, `eval` give `206 frames: 204 shown, 2 folded`, where 103 could be folded.
2. **README.md's time doesn't hold when the root causes differ.**
   - Input: 100,000 failures, `x 0` to `x 99999`, each with the 30 frames `f0` to `f29` in app.stet.
   - Right answer: "A report of 100,000 failures with 30 frames each takes under a second."
   - What it did: 1.4 s in each of three runs, or 2.1 s with Java-length names. With one root cause
     it takes 0.2 to 0.4 s. No user waits long, so narrowing that sentence may be enough.

### For the owner to decide
These follow README.md or NOTES.md, but could mislead someone. `\n` and `\t` are real characters here.
- **A caret can point at the wrong word.** The ticket asks that it "still points at the right place".
  With `multiline`, the later line `with open("a", encoding = "utf8") as f g:` is taken for a field's
  line and quoted. A caret under `g` then lands five columns to its left, under `as`. Any line with
  a tab is quoted too, so a caret under the `x` of `\tf("a", "b") x` is four columns out. The open
  question in NOTES.md doesn't cover tabs. Ordinary prose, such as `at least one item is required`,
  is also quoted. Should these lines be bare, or the caret move with them?
- **A caret under a message's first line is always out,** since the heading shifts that line. In
  `SELECT * FORM jobs\n         ^` it lands three columns to the left of `FORM`. That's the ticket's
  layout, but README.md doesn't warn of it.
- **With `multiline`, a message can fake a whole line to the eye.** A later line
  `root cause: [DISK] disk full` with a no-break space after `root` is printed bare. So is
  `at admin (auth.stet:1)` after a zero-width space. Look-alike text was accepted when it couldn't
  start a line. Now that it can, is that still enough for rule 6?
- **`join_alike` joins unrelated problems in text that has no spaces between words.** One digit makes
  a whole Chinese phrase a detail. So `错误: 用户1不存在` (no such user) and `错误: 磁盘2已满` (disk full) become
  `2 x 错误: * (2 variants)`. The same goes for a quoted reason, as in `query failed: 'permission denied'`
  and `query failed: 'disk is full'`. The variants are listed, but the summary names neither problem,
  and README.md's limits don't give these cases.
- **The summary can blame the noisy task.** One error that wraps 20 refused tasks, and one task with
  50 timeouts, gives `batch, caused by 50 x timeout, and 1 other root cause`. README.md says so and
  the owner chose it, but wrapping is a common way to supply parallel failures.

## 2027-01-07, at a608885
A second look at the same code. I found one more bug, which only costs time, and only on a very deep
stack. The two above are still there to fix.

### What I tried
- Stacks shaped to make the search for recursion slow, and 30 with stretches of random lengths.
- 20,000 stacks built from a known cycle of up to 40 frames. None showed more than two cycles' worth
  of frames, so bug 1 above got no worse than that.
- A chain of 1,000,000 causes that the caller copies, reuses, or passes out of a task, and eight tasks
  that print one report at once. None crashed, and the eight texts were equal.
- One error with 100,000 causes and as many frames, fields or hints, messages with 100,000 details or
  quotes, and 100,000 stacks that differ only in one line number. The slowest took 2.3 s.
- The tests as JavaScript and as Wasm, with a chain 30,000 deep and a stack of 100,000 frames added.
  They passed. So did `stet release`, of the package and of an importer with `must not panic` that
  prints `"{report}"` and indexes the data.
- By hand: patterns in non-ASCII text, empty names and extreme line numbers in frames, wrappers with
  no frames, and recursion that runs on into the shared frames.

### Bugs
1. **Deep mutual recursion can take quadratic time: half a minute for a million frames.**
   - Input: one failure, whose frames are `load`, then `eval, apply` N times, `load`, `eval, apply` 3N
     times, `eval`, and `main`, all in app.stet. Call `full()` in a program made by `stet build`.
   - Right answer: the same text, in about the time that it takes without the last `eval`. README.md
     puts no limit on the size of a stack, and says that a test checks "that recurring frames don't
     make a deep stack slow". That test allows ten times the usual time.
   - What it did: the text is right, but twice the frames take four times as long.

     | N | Frames | Time | Without the last `eval` |
     |-|-|-|-|
     | 12,500 | 100,004 | 0.2 s | |
     | 50,000 | 400,004 | 3.7 s | 0.2 s |
     | 125,000 | 1,000,004 | 27 s | 0.3 s |
     | 250,000 | 2,000,004 | 114 s | 0.7 s |

   - It needs no exact sizes. I tried 30 stacks with three stretches of a three-frame cycle, each of a
     random length and followed by `load`. Four took over 2 s, where most took under 0.5 s. Stretches
     of 318,716, 143,656 and 384,105 frames, each starting at `f0` of `f0, f1, f2`, took 5.4 s.

### For the owner to decide
These follow NOTES.md or the code's types, but README.md wouldn't lead a user to expect them.
- **`examples: 0` ends the caller's program,** if the number is only known at run time, as from a
  setting. The type `Examples` starts at 1, so it panics at the call, and the errors go unreported.
  README.md doesn't give that limit, and says that "No crash" holds for any input. Should 0 be
  allowed, or the limit be stated?
- **A lone error can lose some of a field's values.** One that has the field `column` five times gives
  `with column = id, name, email, and 2 more values`. README.md says that values are abbreviated where
  a group's errors differ, and a lone error's five hints are all shown. Should the values that all of
  a group's errors have always be shown too?
- **With `join_alike`, a word can swallow the reason in English too.** A GNU-style quote opens with a
  backtick and closes with `'`, so a detail runs on to the next backtick. That joins
  ``cannot stat `a': No such file, see `help'`` with ``cannot stat `b': Permission denied, see `help'``.
  Compact JSON is one word, so `api: {"error":"denied","id":1}` joins
  `api: {"error":"disk_full","id":2}`, as `api: {"error":"*} (2 variants)`. The variants are listed,
  but the summary names neither problem.
- **A deep stack takes about 600 bytes of memory for each frame,** counting the frame itself. A program
  that reported `eval, apply` repeated to 1,000,000 frames peaked at 0.6 GB, and at 2.6 GB for
  4,000,000. README.md leaves running out of memory uncovered, but gives no figure.
