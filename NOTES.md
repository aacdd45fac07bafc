# Notes

## Open questions about the spec
- **When are two root causes distinct?** Here, when their codes or their messages differ. Fields and
  frames don't count, since a task's number or a port would split 200 failures into 200 causes. So
  a detail that should set causes apart belongs in the message, and one that shouldn't in a field.
- **What if two failures share a root cause, but have different codes?** They stay in separate
  groups, since codes are never joined. The count for that root cause still covers both.
- **May the full report abbreviate?** Here it shows three of a group's messages, stacks and values of
  each field, and counts the rest, or 200 tasks would bury their reason again. That includes a root
  cause's fields. The caller can ask for them all.
- **Should a cause's stack say which enclosing stack it continues?** Here it doesn't, in the text or in
  `groups`. If the enclosing group has several, "shared with the enclosing error" may mean any of
  them, even one that isn't shown, so a reader could piece together a path that never ran. And "the
  same stack" may cover errors whose shared frames differ. Numbering the stacks would settle both,
  but would print a cause's frames again for each of its callers.
- **Should the summary name the root cause that occurs most, or that hit the most failures?** Here the
  first, so one task with five timeouts outweighs three tasks that were refused.
- **Should hints and the names of fields be abbreviated?** Here they aren't, so 200 different hints
  take 200 lines.
- **How much text that only looks like something else should be quoted?** These aren't: a zero-width
  character, which can make two root causes look the same; a function named `f (a.stet:1)` or a file
  named `a.stet:1`; and the report's own words, such as a message "3 different messages" or "x,
  caused by y". Quoting them would also quote ordinary emoji, signatures and sentences.

## Rules that must always hold
1. Every distinct root cause appears in the full report.
2. The counts in the groups add up to the failures that I supplied.
3. Frames shown plus frames reported as folded equal the frames that I supplied.
4. Errors with different codes are never in one group.
5. Parallel failures with the same code, caused by the same root cause, are in one group, however
   they're worded.
6. The summary is one line, and nothing in an error's text can forge a line of the report.
7. Reporting an error never crashes my program, however deep its causes or its stack go.

## Other rules
- An empty code means none, and is never grouped with any other code.
- A root cause is never grouped with an error that has causes.
- Errors with several root causes are grouped if they have the same set of root causes. Order,
  repeats and wrappers along the way don't matter. Sharing just some of them isn't enough.
- A root cause's count is how often it occurs, so it can be more than the number of failures. So can
  the count of a group of causes.
- Ties keep the order in which they were first seen.
- A field or a hint that one error repeats counts once.
- The shared frames are the outermost ones that equal the enclosing error's in function, file and
  line. If that error's stack isn't among the examples shown, they don't appear in the text.
- Only exact, adjacent repeats are folded, and only if that hides at least two frames. In "the last 5
  frames repeat", those five include any that were just folded.
- A stack that several errors in a group have is shown once, and the other copies count as folded.
  Stacks are the same if they have the same frames of their own, and share the same number with
  their enclosing errors.
- A chain of wrappers isn't folded, even if they're alike. Indenting stops at 16 levels, and deeper
  groups state their depth.
- Text is also quoted if it's empty, has spaces of any kind around it, or could be mistaken for the
  report's own punctuation, as a message that starts with `[` could be for a code.
- Round brackets in a function's name or a message aren't a reason to quote it, since they're common
  there. In a field's value they are.
