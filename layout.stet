// Lays out the full report.

import ./enclosing { Enclosing }
import ./groups { FieldValues, Group, frames_in, most_frames }
import ./multiline { first_line, lines_after_first, marked }
import ./outline {
  heading_for, later_lines_of_group, later_lines_of_message, later_lines_of_report,
  later_lines_of_shown, listed_count,
}
import ./page { add_line }
import ./reading {
  Counts, Line, are_words, count_reads_back, counts_in, is_page, is_safe, meaning, no_counts,
  numeral,
}
import ./stack_lines { StackLine, StackLines, stack_lines }
import ./tally { Counted }
import ./wording { code_tag, frames_text, label, pattern_label, printable, times, wide_with_commas }

// How many of a group's messages, stacks, values of one field, or hints that only some of its
// errors have, to show. The rest are counted.
pub type Examples = Int where it >= 1

// Deeper groups give their depth as a number, or a long chain of causes would be mostly spaces.
const deepest_indent = 16

pub fn empty_report() -> Text {
  claim is_page(result) and counts_in(result) == no_counts()

  var out = ""
  add_line(edit out, 0, "no failures")
  out
}

// The middle of the report, and the number of frames that it shows and folds.
pub data Details { text: Text = "", frames_shown: i128 = 0, frames_folded: i128 = 0 }

// The text has a heading for each group, and its lines add up to the two totals.
pub spec fn Details.accounts_for(self, groups: [Group]) -> Bool {
  is_page(@text)
    and counts_in(@text) == Counts {
      headings: groups.map(group => heading_for(group)),
      messages: groups.sum(group => listed_count(group)),
      shown: @frames_shown,
      folded: @frames_folded,
      foreign: counts_in(@text).foreign,
    }
}

// Puts each group beneath the one that it caused.
pub fn details(groups: [Group], examples: Examples, multiline: Bool) -> Details {
  proved require groups.sum(group => frames_in(group.stacks)) <= most_frames
  claim result.accounts_for(groups)
  claim counts_in(result.text).foreign == later_lines_of_report(groups, examples, multiline)
  claim multiline or counts_in(result.text).foreign.is_empty()
  claim every line in counts_in(result.text).foreign { line.words.starts_with("|") }
  claim result.frames_shown >= 0 and result.frames_folded >= 0
  claim result.frames_shown + result.frames_folded == groups.sum(group => frames_in(group.stacks))

  var out = Details {}

  // What was shown for the groups that enclose the next one, by depth.
  var above = List<Enclosing>()
  nothing_above = Enclosing([])
  proof reading.empty_page()
  for at, group in groups {
    invariant out.accounts_for(groups[..at])
    invariant counts_in(out.text).foreign
      == later_lines_of_report(groups[..at], examples, multiline)
    invariant every line in counts_in(out.text).foreign {
      multiline and line.words.starts_with("|")
    }

    invariant out.frames_shown >= 0 and out.frames_folded >= 0
    invariant out.frames_shown + out.frames_folded
      == groups[..at].sum(done => frames_in(done.stacks))

    above.truncate(group.depth)
    StackLines { lines: stacks, shown } =
      take stack_lines(group, examples, above.last() else nothing_above)
    if not group.is_root { above.push(Enclosing(shown)) }

    prove frames_in(group.stacks) <= most_frames
    prove every line in stacks {
      if line is :folded(_, frames) { frames >= 0 }
    }

    prove stacks.sum(line => if line is :folded(_, frames) { frames } else { 0 })
      <= frames_in(group.stacks)
    out.frames_shown += stacks.count(line => line is :shown(_))
    out.frames_folded += stacks.sum(line => if line is :folded(_, frames) { frames } else { 0 })
    text = group_text(group, stacks, examples, multiline)
    proof reading.pages_join(out.text, text)
    out.text.add(text)
  }

  out
}

// The end of the report, which is empty if no error had frames.
pub fn Details.footer(self) -> Text {
  proved require @frames_shown >= 0,
    @frames_folded >= 0,
    @frames_shown + @frames_folded <= most_frames
  claim is_page(result) and counts_in(result) == no_counts()
  claim if @frames_shown + @frames_folded > 0 {
    reading.ends_with_totals(result, @frames_shown, @frames_folded)
  }

  var out = ""
  total = @frames_shown + @frames_folded
  if total == 0 { return out }

  shown = wide_with_commas(@frames_shown)
  folded = wide_with_commas(@frames_folded)
  add_line(edit out, 0, "")
  proof reading.numbers_are_not_counts(
    total,
    frames_text(total) + ": " + shown + " shown, " + folded + " folded",
  )
  add_line(edit out, 0, "{frames_text(total)}: {shown} shown, {folded} folded")
  out
}

fn group_text(group: Group, stacks: [StackLine], examples: Examples, multiline: Bool) -> Text {
  proved require every line in stacks { line.frame_count() >= 0 }
  claim is_page(result)
  claim counts_in(result) == Counts {
    headings: [heading_for(group)],
    messages: listed_count(group),
    shown: stacks.count(line => line is :shown(_)),
    folded: stacks.sum(line => if line is :folded(_, frames) { frames } else { 0 }),
    foreign: later_lines_of_group(group, examples, multiline),
  }

  indent = 2 * min(group.depth, deepest_indent)
  var out = ""
  if group.depth == 0 { add_line(edit out, 0, "") }
  add_line(edit out, indent, heading(group, multiline))

  // A group with only one message has it in its heading.
  if group.messages is [only] {
    add_later_lines(edit out, indent, only.value, multiline)
    prove group.messages[..min(examples, group.messages.size)] == [only]
    prove later_lines_of_group(group, examples, multiline)
      == if multiline { later_lines_of_message(only.value, indent + 2) } else { [] }
  } else {
    add_messages(edit out, indent + 2, group, examples, multiline)
  }

  spec listed = counts_in(out)
  prove listed.foreign == later_lines_of_group(group, examples, multiline)
  for field in group.fields {
    invariant counts_in(out) == listed

    add_line(edit out, indent + 2, field_line(field, group.count, examples))
  }

  for at, line in stacks {
    invariant counts_in(out) == Counts {
      ..listed,
      shown: stacks[..at].count(done => done is :shown(_)),
      folded: stacks[..at].sum(done => if done is :folded(_, frames) { frames } else { 0 }),
    }

    add_line(edit out, indent + 2, line.text())
  }

  spec counted = counts_in(out)
  for line in hint_lines(group, examples) {
    invariant counts_in(out) == counted

    add_line(edit out, indent + 2, line)
  }

  out
}

fn heading(group: Group, multiline: Bool) -> Text {
  claim are_words(result) and meaning(result) == :heading(group.count)

  var title: Text = if group.depth == 0 {
    "error"
  } else if group.is_root {
    "root cause"
  } else {
    "caused by"
  }

  if group.depth > deepest_indent { title.add(" at depth {group.depth.with_commas()}") }

  spec kind = title
  if group.count > 1 { title.add(" {times(group.count)}") }

  subject = subject_of(group, multiline)
  proof reading.heading_reads_back(kind, group.count, title, subject)
  "{title}: {subject}"
}

fn subject_of(group: Group, multiline: Bool) -> Text {
  claim is_safe(result)
  claim if group.messages is [only] {
    reading.is_label(result, group.code, first_line(only.value, multiline))
  }

  if group.messages is [only] { return label(group.code, first_line(only.value, multiline)) }
  if group.pattern is some(pattern) {
    return pattern_label(group.code, pattern, group.messages.size)
  }

  tag = if group.code.is_empty() { "" } else { "{code_tag(group.code)} " }
  "{tag}{group.messages.size.with_commas()} different messages"
}

// The page has an earlier one's counts, and also messages for this many errors, with these later
// lines.
spec fn adds_messages(page: [u8], earlier: [u8], errors: Int, later: [Line]) -> Bool {
  before = counts_in(earlier)
  is_page(page)
    and counts_in(page)
      == Counts { ..before, messages: before.messages + errors, foreign: before.foreign + later }
}

fn add_messages(edit page: Text, indent: Int, group: Group, examples: Examples, multiline: Bool) {
  proved require is_page(page), 0 <= indent <= 2 * deepest_indent + 2
  spec listed = group.messages[..min(examples, group.messages.size)]
  claim adds_messages(
    page,
    old page,
    group.count,
    later_lines_of_shown(listed, indent + 2, multiline),
  )

  shown = group.messages.first_items(examples)
  for at, message in shown {
    invariant adds_messages(
      page,
      old page,
      shown[..at].sum(done => done.count),
      later_lines_of_shown(shown[..at], indent + 2, multiline),
    )

    add_line(edit page, indent, message_line(message.count, first_line(message.value, multiline)))
    add_later_lines(edit page, indent, message.value, multiline)
  }

  rest = group.messages[shown.size..]
  if rest.is_empty() { return }

  // With `sum`, a program that imports this one can't prove that the total fits.
  var errors = 0
  for at, message in rest {
    invariant errors + rest[at..].sum(left => left.count)
      == rest.sum(left => left.count)
      <= group.count

    errors += message.count
  }

  add_line(edit page, indent, more_messages_line(rest.size, errors))
}

// Adds the rest of a message, whose first line was added with this indent.
fn add_later_lines(edit page: Text, indent: Int, message: Str, multiline: Bool) {
  proved require is_page(page), 0 <= indent <= 2 * deepest_indent + 2
  spec wanted = if multiline { later_lines_of_message(message, indent + 2) } else { [] }
  claim adds_messages(page, old page, 0, wanted)

  for at, line in lines_after_first(message, multiline) {
    invariant adds_messages(page, old page, 0, wanted[..at])

    add_line(edit page, indent + 2, marked(line))
  }
}

fn message_line(count: Size, message: Str) -> Text {
  claim are_words(result) and meaning(result) == :messages(count)

  // All of the message follows its count, and none of it reads as a code.
  spec start = "message (x" + numeral(count) + "): "
  claim result.starts_with(start) and reading.is_label(result.bytes[start.size..], "", message)

  text = label("", message)  // The code is in the group's heading.
  proof count_reads_back("message ", "x", count, "", ": " + text)
  "message {times(count)}: {text}"
}

fn more_messages_line(messages: Size, errors: Size) -> Text {
  claim are_words(result) and meaning(result) == :messages(errors)

  more = messages.with_noun("more message")
  proof count_reads_back("... " + more + " ", "x", errors, "", "")
  words = "... {more} {times(errors)}"
  proof reading.holds_its_middle(
    "... " + numeral(messages),
    " more message",
    (if messages == 1 { "" } else { "s" }) + " " + times(errors),
  )
  prove words.contains(" more message")
  prove words[words.size - 2] == numeral(errors)[numeral(errors).size - 1]
  words
}

fn field_line(field: FieldValues, group_count: Size, examples: Examples) -> Text {
  claim are_words(result) and meaning(result) is :no_count

  var out = "with {printable(field.name, "=")} = "
  for at, value in field.values.first_items(examples) {
    if at > 0 { out.add(", ") }
    out.add("{printable(value.value, ",(")}{share(value.count, group_count)}")
  }

  if field.values.size > examples {
    out.add(", and {(field.values.size - examples).with_noun("more value")}")
  }

  out
}

// The hints that all the group's errors have come first, and don't use up any examples.
fn hint_lines(group: Group, examples: Examples) -> List<Text> {
  claim every line in result { are_words(line) and meaning(line) is :no_count }

  others = group.hints.count(hint => hint.count < group.count)
  left_out = max(others - examples, 0)
  var lines = group.hints[..group.hints.size - left_out].map(hint => hint_line(hint, group.count))
  if left_out > 0 { lines.push(more_hints_line(left_out)) }
  lines
}

fn more_hints_line(hints: Size) -> Text {
  claim are_words(result) and meaning(result) is :no_count

  words = "... {hints.with_noun("more hint")}"
  proof reading.holds_its_middle(
    "... " + numeral(hints),
    " more hint",
    if hints == 1 { "" } else { "s" },
  )
  words
}

fn hint_line(hint: Counted<Text>, group_count: Size) -> Text {
  claim are_words(result) and meaning(result) is :no_count

  "hint{share(hint.count, group_count)}: {printable(hint.value)}"
}

// Says how many of a group's errors have something, unless they all do.
fn share(count: Size, group_count: Size) -> Text {
  claim is_safe(result)

  if count == group_count { "" } else { " {times(count)}" }
}
