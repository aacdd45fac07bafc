// Lays out the full report.

import ./groups { FieldValues, Group }
import ./records { RootCause }
import ./tally { Counted }
import ./wording { code_tag, label, printable }

// How many of a group's messages, stacks, or values of one field to show. The rest are counted.
pub type Examples = Int where it >= 1

// Deeper groups give their depth as a number, or a long chain of causes would be mostly spaces.
const deepest_indent = 16

// The top of the report, which lists every root cause.
pub fn overview(failure_count: Size, roots: [Counted<RootCause>]) -> Text {
  claim every root in roots { result.contains(label(root.value.code, root.value.message)) }

  var out = "{failure_count.with_noun("failure")}, {roots.size.with_noun("root cause")}:\n"
  for at, root in roots {
    invariant every done in roots[..at] { out.contains(label(done.value.code, done.value.message)) }

    width = roots[0].count.with_commas().size
    out.add("  {root.count.with_commas().pad_start(width)} x ")
    out.add(label(root.value.code, root.value.message))
    out.add("\n")
  }

  out
}

// The rest of the report, which has each group beneath the one that it caused.
pub fn details(groups: [Group], examples: Examples) -> Text {
  var out = ""
  for group in groups {
    if group.depth == 0 { out.add("\n") }

    indent = "  ".repeat(min(group.depth, deepest_indent))
    out.add("{indent}{heading(group)}\n")
    for line in body(group, examples) { out.add("{indent}  {line}\n") }
  }

  out
}

fn heading(group: Group) -> Text {
  var out: Text = if group.depth == 0 {
    "error"
  } else if group.is_root {
    "root cause"
  } else {
    "caused by"
  }

  if group.depth > deepest_indent { out.add(" at depth {group.depth.with_commas()}") }
  if group.count > 1 { out.add(" {times(group.count)}") }

  if group.messages is [only] { return "{out}: {label(group.code, only.value)}" }

  tag = if group.code.is_empty() { "" } else { "{code_tag(group.code)} " }
  "{out}: {tag}{group.messages.size.with_commas()} different messages"
}

fn body(group: Group, examples: Examples) -> List<Text> {
  var lines = List<Text>()
  if group.messages.size > 1 {
    for message in group.messages.first_items(examples) {
      lines.push("message {times(message.count)}: {printable(message.value)}")
    }

    if group.messages.size > examples {
      rest = group.messages[examples..]
      lines.push(
        "... {rest.size.with_noun("more message")} {times(rest.sum(message => message.count))}"
      )
    }
  }

  for field in group.fields { lines.push(field_line(field, group.count, examples)) }
  for hint in group.hints {
    lines.push("hint{share(hint.count, group.count)}: {printable(hint.value)}")
  }

  lines
}

fn field_line(field: FieldValues, group_count: Size, examples: Examples) -> Text {
  var values = field.values.first_items(examples)
    .map(value => "{printable(value.value, ",(")}{share(value.count, group_count)}")
  if field.values.size > examples {
    values.push("and {(field.values.size - examples).with_noun("more value")}")
  }

  "with {printable(field.name, "=")} = {values.join(", ")}"
}

// Says how many of a group's errors have something, unless they all do.
fn share(count: Size, group_count: Size) -> Text {
  if count == group_count { "" } else { " {times(count)}" }
}

fn times(count: Int) -> Text { "(x{count.with_commas()})" }
