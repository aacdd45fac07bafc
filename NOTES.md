# Notes

## Open questions about the spec
- Should a cycle be shown only once even if a cause's shared frames start partway through a copy of it?
  The shared frames are left out first, and the rest is folded. So with the frames `a, b, c` 50 times,
  under an error that has just the last `c`, a cause shows `a, b, c`, a count of 48 more, and `a, b`.
  Counting that `c` as a repeat would avoid this, but change the number of frames said to be shared.

## Rules that must always hold
1. Every distinct root cause has its own line in the full report, with its count.
2. The counts in the groups add up to the failures that I supplied.
3. Frames shown plus frames reported as folded equal the frames that I supplied.
4. Errors with different codes are never in one group.
5. Parallel failures with the same code, caused by the same root cause, are in one group, however
   they're worded.
6. The summary is one line, and nothing in an error's text can forge a line of the report.
7. Reporting an error never crashes my program, whatever options I pass, and however deep its causes
   or its stack go.
8. No root cause is found in more failures than the one that the summary names. With `join_alike`,
   it names a reason, and no reason is found in more failures than that one.
9. A program with `must not panic` and `must terminate` can use the package.
10. Following any shown stack through the stacks that it points to gives exactly the frames of the
    errors that it counts.
11. With `join_alike`, every root cause is in exactly one reason, has that reason's code, and fits
    its pattern, with some text or none for each `*`.
12. Without `join_alike`, no root causes are joined, and no answer has a pattern or a reason.
13. With `multiline`, a message that's laid out loses none of its lines, and keeps them in order.
14. Without `multiline`, every message is on one line. The option makes no difference to a report in
    which no message has a line feed.
15. With `multiline`, every later line that's shown starts with the mark `|` after its indent, and no
    other line of the report does.

## Other rules
- Root causes are distinct if their codes or their messages differ. Fields and frames don't count.
- Failures with different codes stay in separate groups, even if they have one root cause. The count
  for that root cause covers them all.
- The full report may abbreviate a group's messages, stacks, hints and each field's values, even a
  root cause's. It shows every field's name.
- The summary counts each supplied failure once for each of its root causes. A tie goes to the root
  cause that occurs most, and then to the first seen. The number before `x` is its occurrences.
- The hints that all of a group's errors have are always shown, and don't use up any `examples`. Of
  the others, the commonest `examples` are shown, and the rest are counted, as in "197 more hints".
- An empty code means none, and is never grouped with any other code.
- A root cause is never grouped with an error that has causes.
- Errors with several root causes are grouped if they have the same set of root causes. Order,
  repeats and wrappers along the way don't matter. Sharing just some of them isn't enough.
- A root cause's count is how often it occurs, so it can be more than the number of failures. So can
  the count of a group of causes.
- Ties keep the order in which they were first seen.
- A field or a hint that one error repeats counts once.
- The shared frames are the outermost ones that equal the enclosing error's in function, file and
  line. Their line points to the enclosing group's shown stack that ends in the most of them, the
  first on a tie. Those that it lacks are printed after the cause's own, and recursion is folded
  across both. If no shown stack ends in any, they're all printed, and there's no such line.
- A group's stacks have headings, numbered from 1, unless all its errors have the same stack. Errors
  with no frames have no heading, and don't use up a number or an example.
- Only exact, adjacent repeats are folded, and only if that hides at least two frames. In "the last 5
  frames repeat", those five include any that were just folded.
- If several ways to fold a stack show equally few frames, each count comes as early as it can, and
  then folds as many as it can.
- A stack that several errors in a group have is shown once, and the other copies count as folded.
  Stacks are the same only if all their frames are equal, shared ones included, and they share the
  same number with their enclosing errors.
- A chain of wrappers isn't folded, even if they're alike. Indenting stops at 16 levels, and deeper
  groups state their depth.
- Text is also quoted if it's empty, has spaces of any kind around it, or could be mistaken for the
  report's own punctuation, as a message that starts with `[` could be for a code.
- Round brackets in a function's name or a message aren't a reason to quote it, since they're common
  there. In a field's value they are.
- Text that only looks like something else isn't quoted. That covers zero-width characters, a function
  named `f (a.stet:1)`, and the report's own words, such as a message "3 different messages".

## Other rules with `join_alike`
- Reasons take the place of root causes in the rules above for grouping and for the summary.
- Spaces, tabs and line feeds separate words. A carriage return or any other space is part of a word.
- A word that starts with `'`, `"` or a backtick runs through the next copy of that same mark, and on
  to the next separator. A backslash doesn't escape the mark. With no second copy, it's an ordinary
  word, which is still a detail if it has a digit, `/` or `\`.
- Exempt codes are matched exactly, and apply to wrappers' messages too. An empty one exempts the
  errors that have no code. Without the option they have no effect.
- Where words differ, a pattern has their longest common start that ends in ASCII punctuation, then
  `*`, then the longest common ending of what remains that starts with ASCII punctuation. That's any
  visible ASCII character but a letter or a digit, so `_` counts.
- Reasons are listed commonest first. On a tie, a reason was first seen when any of its root causes was.
- The pattern in a group's heading is of that group's own messages, so it can be narrower than their
  reason's.
- The counts in a section of variants are aligned with each other, and not with other sections'.
- The pattern of a reason with one root cause is that root cause's message.

## Other rules with `multiline`
- A carriage return that isn't just before a line feed is unsafe to print.
- A quoted line's leading spaces stop at its first tab, which goes inside the quotes.
- A later line isn't quoted for starting with `"` or `[`, or for ending in spaces. So a line that has
  quotes of its own can look like one that was quoted.
- A later line that has only spaces isn't empty, so it keeps them after its mark.
- A byte order mark is kept, on any line.
- Messages that differ only in their line endings are still different, though they're shown alike.
