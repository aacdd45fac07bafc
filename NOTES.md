# Notes

## Rules that must always hold
1. Every distinct root cause has its own line in the full report, with its count.
2. The counts in the groups add up to the failures that I supplied.
3. Frames shown plus frames reported as folded equal the frames that I supplied. Following any shown
   stack through the stacks that it points to gives exactly the frames of the errors that it counts.
4. Errors with different codes are never in one group, even if they have one root cause. An empty code
   means none, and is different from every other code.
5. Parallel failures with the same code, caused by the same root cause, are in one group, however
   they're worded.
6. No root cause is found in more failures than the one that the summary names. With `join_alike`,
   it names a reason, and no reason is found in more failures than that one.
7. With `join_alike`, every root cause is in exactly one reason, has that reason's code, and fits
   its pattern, with some text or none for each `*`.
8. The summary is one line, and nothing in an error's text can forge a line of the report. Each
   message is on one line too, unless `multiline` lays it out. Then it keeps all its lines in order,
   and each later one starts with the mark `|` after its indent, as no other line of the report does.
9. Reporting an error never crashes my program, whatever options I pass, and however deep its causes
   or its stack go. A program with `must not panic` and `must terminate` can use the package.

## Other rules
- A root cause's count is how often it occurs, in all groups together, so it can be more than the
  number of failures. So can the count of a group of causes. In the summary, that count is the number
  before `x`.
- Ties keep the order in which they were first seen. In the summary, a tie goes first to the root cause
  that occurs most.
- Errors with several root causes are grouped if they have the same set of root causes. Order,
  repeats and wrappers along the way don't matter. Sharing just some of them isn't enough.
- A field or a hint that one error repeats counts once.
- A stack that several errors in a group have is shown once, and the other copies count as folded.
  Stacks are the same only if all their frames are equal, shared ones included, and they share the
  same number with their enclosing errors.
- A group's stacks have headings, numbered from 1, unless all its errors have the same stack. Errors
  with no frames have no heading, and don't use up a number or an example.
- The shared frames are the outermost ones that equal the enclosing error's in function, file and
  line. Their line points to the enclosing group's shown stack that ends in the most of them, the
  first on a tie. Those that it lacks are printed after the cause's own, and recursion is folded
  across both. If no shown stack ends in any, they're all printed, and there's no such line.
- Repeats are folded only if they're adjacent, and only if that hides at least two frames. In "the last
  5 frames repeat", those five include any that were just folded.
- If several ways to fold a stack show equally few frames, each count comes as early as it can, and
  then folds as many as it can.
- A chain of wrappers isn't folded, even if they're alike. A group that's too deep to be indented any
  further states its depth.
- Safe text is quoted if it's empty, has spaces of any kind around it, or could be mistaken for the
  report's own punctuation, as a message that starts with `[` could be for a code. Round brackets count
  as that in a field's value, but not in a function's name or a message, where they're common.

## Other rules with `join_alike`
- Reasons are ordered, and their ties settled, as root causes are. A reason was first seen when any of
  its root causes was.
- Spaces, tabs and line feeds separate words. A carriage return or any other space is part of a word.
- A word that starts with `'`, `"` or a backtick runs through the next copy of that same mark, and on
  to the next separator. A backslash doesn't escape the mark. With no second copy, it's an ordinary
  word, which is still a detail if it has a digit, `/` or `\`.
- Exempt codes are matched exactly, and apply to wrappers' messages too. An empty one exempts the
  errors that have no code. Without the option they have no effect.
- Where words differ, a pattern has their longest common start that ends in ASCII punctuation, then
  `*`, then the longest common ending of what remains that starts with ASCII punctuation. That's any
  visible ASCII character but a letter or a digit, so `_` counts.
- The pattern of a reason with one root cause is that root cause's message.
- The pattern in a group's heading is of that group's own messages, so it can be narrower than their
  reason's.
- The counts in a section of variants are aligned with each other, and not with other sections'.

## Other rules with `multiline`
- A carriage return that isn't just before a line feed is unsafe to print.
- A later line isn't quoted for starting with `"` or `[`, or for ending in spaces. So a line that has
  quotes of its own can look like one that was quoted, and a line of only spaces keeps them.
- A quoted line's leading spaces stop at its first tab, which goes inside the quotes.
- A byte order mark is kept, on any line.
- Messages that differ only in their line endings are still different, though they're shown alike.
