// Lays out the full report.

import ./groups { FieldValues, Group, frames_in, most_frames }
import ./records { RootCause }
import ./stack_lines { StackLine, stack_lines }
import ./tally { Counted }
import ./wording { code_tag, frames_text, label, printable, times, wide_with_commas }

// How many of a group's messages, stacks, or values of one field to show. The rest are counted.
pub type Examples = Int where it >= 1

// Deeper groups give their depth as a number, or a long chain of causes would be mostly spaces.
const deepest_indent = 16

// The top of the report, which lists every root cause.
pub fn overview(failure_count: Size, roots: [Counted<RootCause>]) -> Text {
  claim every root in roots { result.contains(label(root.value.code, root.value.message)) }

  var out = "{failure_count.with_noun("failure")}, {roots.size.with_noun("root cause")}:\n"
  for at, root in roots {
    invariant every done in roots[..at] { out.contains(label(done.value.code, done.value.message)) }

    width = roots[0].count.with_commas().size
    out.add("  {root.count.with_commas().pad_start(width)} x ")
    out.add(label(root.value.code, root.value.message))
    out.add("\n")
  }

  out
}

// The middle of the report, and the number of frames that it shows and folds.
pub data Details { text: Text = "", frames_shown: i128 = 0, frames_folded: i128 = 0 }

// Puts each group beneath the one that it caused.
pub fn details(groups: [Group], examples: Examples) -> Details {
  proved require groups.sum(group => frames_in(group.stacks)) <= most_frames
  claim result.frames_shown >= 0 and result.frames_folded >= 0
  claim result.frames_shown + result.frames_folded == groups.sum(group => frames_in(group.stacks))

  var out = Details {}
  for at, group in groups {
    invariant out.frames_shown >= 0 and out.frames_folded >= 0
    invariant out.frames_shown + out.frames_folded
      == groups[..at].sum(done => frames_in(done.stacks))

    stacks = stack_lines(group, examples)
    prove frames_in(group.stacks) <= most_frames
    prove every line in stacks {
      if line is :folded(_, frames) { frames >= 0 }
    }

    prove stacks.sum(line => if line is :folded(_, frames) { frames } else { 0 })
      <= frames_in(group.stacks)
    out.frames_shown += stacks.count(line => line is :shown(_))
    out.frames_folded += stacks.sum(line => if line is :folded(_, frames) { frames } else { 0 })
    out.text.add(group_text(group, stacks, examples))
  }

  out
}

// The end of the report, which is empty if no error had frames.
pub fn Details.footer(self) -> Text {
  proved require @frames_shown >= 0,
    @frames_folded >= 0,
    @frames_shown + @frames_folded <= most_frames

  total = @frames_shown + @frames_folded
  if total == 0 { return "" }

  "\n{frames_text(total)}: {wide_with_commas(@frames_shown)} shown, {wide_with_commas(@frames_folded)} folded\n"
}

fn group_text(group: Group, stacks: [StackLine], examples: Examples) -> Text {
  lines = message_lines(group, examples)
    + group.fields.map(field => field_line(field, group.count, examples))
    + stacks.map(line => line.text())
    + group.hints.map(hint => "hint{share(hint.count, group.count)}: {printable(hint.value)}")

  indent = "  ".repeat(min(group.depth, deepest_indent))
  var out: Text = if group.depth == 0 { "\n" } else { "" }
  out.add("{indent}{heading(group)}\n")
  for line in lines { out.add("{indent}  {line}\n") }
  out
}

fn heading(group: Group) -> Text {
  var out: Text = if group.depth == 0 {
    "error"
  } else if group.is_root {
    "root cause"
  } else {
    "caused by"
  }

  if group.depth > deepest_indent { out.add(" at depth {group.depth.with_commas()}") }
  if group.count > 1 { out.add(" {times(group.count)}") }

  if group.messages is [only] { return "{out}: {label(group.code, only.value)}" }

  tag = if group.code.is_empty() { "" } else { "{code_tag(group.code)} " }
  "{out}: {tag}{group.messages.size.with_commas()} different messages"
}

// A group with only one message has it in its heading.
fn message_lines(group: Group, examples: Examples) -> List<Text> {
  if group.messages.size == 1 { return [] }

  var lines = group.messages.first_items(examples)
    .map(message => "message {times(message.count)}: {printable(message.value)}")
  if group.messages.size > examples {
    rest = group.messages[examples..]

    // With `sum`, a program that imports this one can't prove that the total fits.
    var errors = 0
    for at, message in rest {
      invariant errors + rest[at..].sum(left => left.count)
        == rest.sum(left => left.count)
        <= group.count
      invariant errors >= 0

      errors += message.count
    }

    lines.push("... {rest.size.with_noun("more message")} {times(errors)}")
  }

  lines
}

fn field_line(field: FieldValues, group_count: Size, examples: Examples) -> Text {
  var values = field.values.first_items(examples)
    .map(value => "{printable(value.value, ",(")}{share(value.count, group_count)}")
  if field.values.size > examples {
    values.push("and {(field.values.size - examples).with_noun("more value")}")
  }

  "with {printable(field.name, "=")} = {values.join(", ")}"
}

// Says how many of a group's errors have something, unless they all do.
fn share(count: Size, group_count: Size) -> Text {
  if count == group_count { "" } else { " {times(count)}" }
}
