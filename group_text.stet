// Writes one group: its heading, and then its messages, fields, stacks and hints.

import ./groups { FieldValues, Group }
import ./multiline { first_line, lines_after_first, marked }
import ./outline {
  heading_for, later_lines_of_group, later_lines_of_message, later_lines_of_shown, listed_count,
}
import ./page { add_line }
import ./reading {
  Counts, Line, are_words, count_reads_back, counts_in, is_page, is_safe, meaning, numeral,
}
import ./stack_lines { StackLine }
import ./tally { Counted }
import ./wording { code_tag, label, pattern_label, quoted_if_needed, times }

// How many of a group's messages, stacks, values of one field, or hints that only some of its
// errors have, to show. The rest are counted. It's the caller's `examples`, or 1 if that's less.
pub type ExampleLimit = Int where it >= 1

// Deeper groups give their depth as a number, or a long chain of causes would be mostly spaces.
const deepest_indent = 16

pub fn group_text(
  group: Group,
  stacks: [StackLine],
  examples: ExampleLimit,
  multiline: Bool,
) -> Text {
  proved require every line in stacks { line.frame_count() >= 0 }
  claim is_page(result)
  claim counts_in(result) == Counts {
    headings: [heading_for(group)],
    messages: listed_count(group),
    shown: stacks.count(line => line is :shown(_)),
    folded: stacks.sum(line => if line is :folded(_, frames) { frames } else { 0 }),
    foreign: later_lines_of_group(group, examples, multiline),
  }

  indent = 2 * min(group.depth, deepest_indent)
  var out = ""
  if group.depth == 0 { add_line(edit out, 0, "") }
  add_line(edit out, indent, heading(group, multiline))

  // A group with only one message has it in its heading.
  if group.messages is [only] {
    add_later_lines(edit out, indent, only.value, multiline)
    prove group.messages[..min(examples, group.messages.size)] == [only]
    prove later_lines_of_group(group, examples, multiline)
      == if multiline { later_lines_of_message(only.value, indent + 2) } else { [] }
  } else {
    add_messages(edit out, indent + 2, group, examples, multiline)
  }

  spec listed = counts_in(out)
  prove listed.foreign == later_lines_of_group(group, examples, multiline)
  for field in group.fields {
    invariant counts_in(out) == listed

    add_line(edit out, indent + 2, field_line(field, group.count, examples))
  }

  for at, line in stacks {
    invariant counts_in(out) == Counts {
      ..listed,
      shown: stacks[..at].count(done => done is :shown(_)),
      folded: stacks[..at].sum(done => if done is :folded(_, frames) { frames } else { 0 }),
    }

    add_line(edit out, indent + 2, line.text())
  }

  spec counted = counts_in(out)
  for line in hint_lines(group, examples) {
    invariant counts_in(out) == counted

    add_line(edit out, indent + 2, line)
  }

  out
}

fn heading(group: Group, multiline: Bool) -> Text {
  claim are_words(result) and meaning(result) == :heading(group.count)

  var title: Text = if group.depth == 0 {
    "error"
  } else if group.is_root {
    "root cause"
  } else {
    "caused by"
  }

  if group.depth > deepest_indent { title.add(" at depth {group.depth.with_commas()}") }

  spec kind = title
  if group.count > 1 { title.add(" {times(group.count)}") }

  subject = subject_of(group, multiline)
  proof reading.heading_reads_back(kind, group.count, title, subject)
  "{title}: {subject}"
}

fn subject_of(group: Group, multiline: Bool) -> Text {
  claim is_safe(result)
  claim if group.messages is [only] {
    reading.is_label(result, group.code, first_line(only.value, multiline))
  }

  if group.messages is [only] { return label(group.code, first_line(only.value, multiline)) }
  if group.pattern is some(pattern) {
    return pattern_label(group.code, pattern, group.messages.size)
  }

  tag = if group.code.is_empty() { "" } else { "{code_tag(group.code)} " }
  "{tag}{group.messages.size.with_commas()} different messages"
}

// The page has an earlier one's counts, and also messages for this many errors, with these later
// lines.
spec fn adds_messages(page: [u8], earlier: [u8], errors: Int, later: [Line]) -> Bool {
  before = counts_in(earlier)
  is_page(page)
    and counts_in(page)
      == Counts { ..before, messages: before.messages + errors, foreign: before.foreign + later }
}

fn add_messages(
  edit page: Text,
  indent: Int,
  group: Group,
  examples: ExampleLimit,
  multiline: Bool,
) {
  proved require is_page(page), 0 <= indent <= 2 * deepest_indent + 2
  spec listed = group.messages[..min(examples, group.messages.size)]
  claim adds_messages(
    page,
    old page,
    group.count,
    later_lines_of_shown(listed, indent + 2, multiline),
  )

  shown = group.messages.first_items(examples)
  for at, message in shown {
    invariant adds_messages(
      page,
      old page,
      shown[..at].sum(done => done.count),
      later_lines_of_shown(shown[..at], indent + 2, multiline),
    )

    add_line(edit page, indent, message_line(message.count, first_line(message.value, multiline)))
    add_later_lines(edit page, indent, message.value, multiline)
  }

  rest = group.messages[shown.size..]
  if rest.is_empty() { return }

  // With `sum`, a program that imports this one can't prove that the total fits.
  var errors = 0
  for at, message in rest {
    invariant errors + rest[at..].sum(left => left.count)
      == rest.sum(left => left.count)
      <= group.count

    errors += message.count
  }

  add_line(edit page, indent, more_messages_line(rest.size, errors))
}

// Adds the rest of a message, whose first line was added with this indent.
fn add_later_lines(edit page: Text, indent: Int, message: Str, multiline: Bool) {
  proved require is_page(page), 0 <= indent <= 2 * deepest_indent + 2
  spec wanted = if multiline { later_lines_of_message(message, indent + 2) } else { [] }
  claim adds_messages(page, old page, 0, wanted)

  for at, line in lines_after_first(message, multiline) {
    invariant adds_messages(page, old page, 0, wanted[..at])

    add_line(edit page, indent + 2, marked(line))
  }
}

fn message_line(count: Size, message: Str) -> Text {
  claim are_words(result) and meaning(result) == :messages(count)

  // All of the message follows its count, and none of it reads as a code.
  spec start = "message (x" + numeral(count) + "): "
  claim result.starts_with(start) and reading.is_label(result.bytes[start.size..], "", message)

  text = label("", message)  // The code is in the group's heading.
  proof count_reads_back("message ", "x", count, "", ": " + text)
  "message {times(count)}: {text}"
}

fn more_messages_line(messages: Size, errors: Size) -> Text {
  claim are_words(result) and meaning(result) == :messages(errors)

  more = messages.with_noun("more message")
  proof count_reads_back("... " + more + " ", "x", errors, "", "")
  words = "... {more} {times(errors)}"
  proof reading.holds_its_middle(
    "... " + numeral(messages),
    " more message",
    (if messages == 1 { "" } else { "s" }) + " " + times(errors),
  )
  prove words.contains(" more message")
  prove words[words.size - 2] == numeral(errors)[numeral(errors).size - 1]
  words
}

fn field_line(field: FieldValues, group_count: Size, examples: ExampleLimit) -> Text {
  claim are_words(result) and meaning(result) is :no_count

  var out = "with {quoted_if_needed(field.name, "=")} = "
  for at, value in field.values.first_items(examples) {
    if at > 0 { out.add(", ") }
    out.add("{quoted_if_needed(value.value, ",(")}{share(value.count, group_count)}")
  }

  if field.values.size > examples {
    out.add(", and {(field.values.size - examples).with_noun("more value")}")
  }

  out
}

// The hints that all the group's errors have come first, and don't use up any examples.
fn hint_lines(group: Group, examples: ExampleLimit) -> List<Text> {
  claim every line in result { are_words(line) and meaning(line) is :no_count }

  others = group.hints.count(hint => hint.count < group.count)
  left_out = max(others - examples, 0)
  var lines = group.hints[..group.hints.size - left_out].map(hint => hint_line(hint, group.count))
  if left_out > 0 { lines.push(more_hints_line(left_out)) }
  lines
}

fn more_hints_line(hints: Size) -> Text {
  claim are_words(result) and meaning(result) is :no_count

  words = "... {hints.with_noun("more hint")}"
  proof reading.holds_its_middle(
    "... " + numeral(hints),
    " more hint",
    if hints == 1 { "" } else { "s" },
  )
  words
}

fn hint_line(hint: Counted<Text>, group_count: Size) -> Text {
  claim are_words(result) and meaning(result) is :no_count

  "hint{share(hint.count, group_count)}: {quoted_if_needed(hint.value)}"
}

// Says how many of a group's errors have something, unless they all do.
fn share(count: Size, group_count: Size) -> Text {
  claim is_safe(result)

  if count == group_count { "" } else { " {times(count)}" }
}
