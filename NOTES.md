# Notes

## Open questions about the spec
- **When are two root causes distinct?** Here, when their codes or their messages differ. Fields and
  frames don't count, since a task's number or a port would split 200 failures into 200 causes. So
  a detail that should set causes apart belongs in the message, and one that shouldn't in a field.
- **What if two failures share a root cause, but have different codes?** They stay in separate
  groups, since codes are never joined. The count for that root cause still covers both.

## Rules that must always hold
1. Every distinct root cause appears in the full report.
2. The counts in the groups add up to the failures that I supplied.
3. Frames shown plus frames reported as folded equal the frames that I supplied.
4. Errors with different codes are never in one group.
5. Failures with the same code and the same root cause are in one group, however they're worded.
6. The summary is one line, and nothing in an error's text can forge a line of the report.
7. Reporting an error never crashes my program, however deep its causes or its stack go.
