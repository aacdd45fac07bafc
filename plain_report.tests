// A slow, obvious version of the report's text, for errors whose words need no quotes, unless a
// message has line breaks.

import ./folding { Piece, Repeat }
import ./plain_alike { Options, plain_pattern, plain_reasons }
import ./plain_groups { PlainGroup, counted, plain_groups }
import ./records { Failure, Frame }
import ./samples { errors_in, roots_in }
import ./stacks { Stack }
import ./tally { Counted }

pub fn plain_summary(failures: [Failure], options: Options = Options {}) -> Text {
  // Without the option, each root cause is a reason by itself.
  reasons = plain_reasons(roots_in(failures), options)
  if reasons.is_empty() { return "no failures" }

  subject = if failures is [only] { name_of(only) } else { failures.size.with_noun("failure") }
  match reasons {
    _ if errors_in(failures).size == 1 => subject
    [only] if only.size == 1 => "{subject}, caused by {name_of_all(only)}"
    [only] => "{subject}, caused by {only.size.with_commas()} x {name_of_all(only)}"
    else => {
      noun = if options.join_alike { "other reason" } else { "other root cause" }
      others = (reasons.size - 1).with_noun(noun)
      main = reasons.sorted_by(reason => (-failures_with(reason, failures), -reason.size))[0]
      "{subject}, caused by {main.size.with_commas()} x {name_of_all(main)}, and {others}"
    }
  }
}

fn failures_with(reason: [Failure], failures: [Failure]) -> Int {
  failures.count(failure => roots_in([failure]).any(root => reason.has(root)))
}

// What some alike errors are called.
fn name_of_all(errors: [Failure]) -> Text {
  messages = Set.of(errors.map(error => error.message)).keys()
  if messages.size == 1 { return name_of(errors[0]) }
  "{tag(errors[0].code)}{on_one_line(plain_pattern(messages))} ({messages.size.with_commas()} variants)"
}

pub fn plain_full(
  failures: [Failure],
  examples: Int,
  options: Options = Options {},
  multiline: Bool = false,
) -> List<Text> {
  roots = root_causes(failures)
  if roots.is_empty() { return ["no failures"] }

  reasons = plain_reasons(roots_in(failures), options)
  joined = if options.join_alike { "{reasons.size.with_noun("reason")}, " } else { "" }
  var lines: List<Text> = [
    "{failures.size.with_noun("failure")}, {joined}{roots.size.with_noun("root cause")}:",
  ]
  lines.append(listed(reasons.map(reason => Counted {
    value: name_of_all(reason),
    count: reason.size,
  })))

  groups = plain_groups(failures, options)
  for at, group in groups {
    enclosing = groups[..at].last_where(above => above.depth < group.depth)
    targets = enclosing.map(above => shown_stacks(above, examples)) else []
    indent = "  ".repeat(min(group.depth, 16))
    if group.depth == 0 { lines.push("") }
    for line in heading(group, multiline) { lines.push("{indent}{line}") }
    for line in body(group, examples, targets, multiline) { lines.push("{indent}  {line}") }
  }

  for reason in reasons {
    variants = root_causes(reason)
    if variants.size > 1 {
      lines.push("")
      pattern = plain_pattern(reason.map(root => root.message))
      lines.push("variants of {tag(reason[0].code)}{on_one_line(pattern)}:")
      lines.append(listed(variants))
    }
  }

  total = errors_in(failures).sum(error => error.frames.size)
  shown = lines.count(line => line.trim().starts_with("at "))
  if total > 0 {
    lines.push("")
    lines.push(
      "{total.with_noun("frame")}: {shown.with_commas()} shown, {(total - shown).with_commas()} folded"
    )
  }

  lines
}

fn listed(rows: [Counted<Text>]) -> List<Text> {
  width = rows[0].count.with_commas().size
  rows.map(row => "  {row.count.with_commas().pad_start(width)} x {row.value}")
}

fn root_causes(failures: [Failure]) -> List<Counted<Text>> {
  counted(errors_in(failures).filter(error => error.causes.is_empty()).map(name_of))
}

fn name_of(error: Failure) -> Text { "{tag(error.code)}{on_one_line(error.message)}" }

fn on_one_line(message: Str) -> Text {
  if not message.has('\n') { return message }
  "\"" + message.replace("\r", `\r`).replace("\n", `\n`).replace("\t", `\t`) + "\""
}

// A line feed ends a line, along with a carriage return just before it.
pub fn plain_lines(message: Str) -> List<Text> {
  var lines: List<Text> = [""]
  for c in message.replace("\r\n", "\n").chars {
    if c == '\n' { lines.push("") } else { lines[lines.size - 1].push_char(c) }
  }

  if message.ends_with("\n") { _ = lines.pop() }
  lines
}

// The lines for a message that follows `start`.
fn laid_out(start: Str, message: Str, multiline: Bool) -> List<Text> {
  if not multiline { return ["{start}{on_one_line(message)}"] }

  lines = plain_lines(message)
  List.filled_by(lines.size, at => if at == 0 { "{start}{lines[at]}" } else { later(lines[at]) })
}

fn later(line: Str) -> Text {
  var shown = ""
  for c in line.chars {
    if c == '\t' {
      shown.push(' ')
      while shown.char_count() % 8 != 0 { shown.push(' ') }
    } else {
      shown.push_char(c)
    }
  }

  if line.is_empty() { "  |" } else { "  | {shown}" }
}

fn tag(code: Str) -> Text {
  if code.is_empty() { "" } else { "[{code}] " }
}

// A count is left out if it's the usual one.
fn count_unless(usual: Int, count: Int) -> Text {
  if count == usual { "" } else { " (x{count.with_commas()})" }
}

fn heading(group: PlainGroup, multiline: Bool) -> List<Text> {
  kind = if group.depth == 0 { "error" } else if group.is_root { "root cause" } else { "caused by" }
  depth = if group.depth > 16 { " at depth {group.depth.with_commas()}" } else { "" }
  start = "{kind}{depth}{count_unless(1, group.count)}: {tag(group.code)}"
  match group.messages {
    [only] => laid_out(start, only.value, multiline)
    _ if group.pattern is some(pattern) => [
      "{start}{on_one_line(pattern)} ({group.messages.size.with_commas()} variants)",
    ]
    else => ["{start}{group.messages.size.with_commas()} different messages"]
  }
}

// A stack that's shown, and what its heading calls it, if it has one.
data Named { name: Text?, stack: Stack, errors: Int }

fn shown_stacks(group: PlainGroup, examples: Int) -> List<Named> {
  stacks = group.stacks.filter(stack => size_of(stack.value) > 0).first_items(examples)
  List.filled_by(stacks.size, at => Named {
    name: if stacks[at].count == group.count { none } else { "stack {(at + 1).with_commas()}" },
    stack: stacks[at].value,
    errors: stacks[at].count,
  })
}

fn body(group: PlainGroup, examples: Int, enclosing: [Named], multiline: Bool) -> List<Text> {
  var lines = List<Text>()
  if group.messages.size > 1 {
    shown = group.messages.first_items(examples)
    for message in shown {
      lines.append(laid_out("message (x{message.count.with_commas()}): ", message.value, multiline))
    }

    more = group.messages.size - shown.size
    errors = group.count - shown.sum(message => message.count)
    if more > 0 {
      lines.push("... {more.with_noun("more message")} (x{errors.with_commas()})")
    }
  }

  for field in group.fields {
    shown = field.values.first_items(examples)
    more = field.values.size - shown.size
    values = shown.map(value => "{value.value}{count_unless(group.count, value.count)}").join(", ")
    rest = if more > 0 { ", and {more.with_noun("more value")}" } else { "" }
    lines.push("with {field.name} = {values}{rest}")
  }

  for shown in shown_stacks(group, examples) {
    if shown.name is some(name) { lines.push("{name} (x{shown.errors.with_commas()}):") }
    lines.append(lines_of(shown.stack, shown.errors, enclosing))
  }

  stacks = group.stacks.filter(stack => size_of(stack.value) > 0)
  if stacks.size > examples {
    frames = stacks[examples..].sum(stack => stack.count * size_of(stack.value))
    lines.push(folded((stacks.size - examples).with_noun("more stack"), frames))
  }

  for hint in group.hints {
    if hint.count == group.count { lines.push("hint: {hint.value}") }
  }

  others = group.hints.filter(hint => hint.count != group.count)
  for hint in others.first_items(examples) {
    lines.push("hint (x{hint.count.with_commas()}): {hint.value}")
  }

  if others.size > examples {
    lines.push("... {(others.size - examples).with_noun("more hint")}")
  }

  lines
}

fn size_of(stack: Stack) -> Int { stack.frames.size + stack.shared_count }

// Tries every stack with every number of the shared frames, starting with them all.
fn closest(shared: [Frame], enclosing: [Named]) -> (Text, Int)? {
  for count in reverse 1..=shared.size {
    for shown in enclosing {
      frames = shown.stack.frames + shown.stack.shared_frames
      if frames.last_items(count) == shared.last_items(count) {
        return (if shown.name is some(name) { "{name} of " } else { "" }, count)
      }
    }
  }

  none
}

fn lines_of(stack: Stack, errors: Int, enclosing: [Named]) -> List<Text> {
  (which, shared) = closest(stack.shared_frames, enclosing) else ("", 0)
  frames = stack.frames + stack.shared_frames
  var lines = plain_fold(frames[..frames.size - shared]).map(piece => match piece {
    :frame(frame) => frame_line(frame)
    :repeat(repeat) => {
      cycle = if repeat.length == 1 {
        "frame repeats"
      } else {
        "{repeat.length.with_commas()} frames repeat"
      }

      folded("the last {cycle} {repeat.times.with_noun("more time")}", repeat.length * repeat.times)
    }
  })

  if shared > 0 {
    lines.push(folded("shared with {which}the enclosing error", shared))
  }

  if errors > 1 {
    others = errors - 1
    lines.push(
      folded("the same stack in {others.with_noun("more error")}", others * size_of(stack))
    )
  }

  lines
}

fn folded(reason: Str, frames: Int) -> Text { "... {reason} ({frames.with_noun("frame")} folded)" }

pub fn frame_line(frame: Frame) -> Text {
  place: Text = if frame.line is some(line) {
    if frame.file.is_empty() { "line {line}" } else { "{frame.file}:{line}" }
  } else {
    frame.file
  }

  if place.is_empty() { "at {frame.function}" } else { "at {frame.function} ({place})" }
}

// Tries every length of cycle and every count at every position, starting from the last. It shows
// the fewest frames, and on a tie folds the most at once, with the shortest cycle.
pub fn plain_fold(frames: [Frame]) -> List<Piece> {
  var shown = List.filled(frames.size + 1, 0), choices = frames.map(frame => Piece.frame(frame))
  for at in reverse 0..frames.size {
    shown[at] = 1 + shown[at + 1]
    var covered = 1
    for length in 1..=at {
      var times = 0
      while frames[at + times * length..].first_items(length) == frames[at - length..at] {
        times += 1
        folded = length * times
        if folded >= 2 and (shown[at + folded], -folded) < (shown[at], -covered) {
          choices[at] = :repeat(Repeat { length, times })
          shown[at] = shown[at + folded]
          covered = folded
        }
      }
    }
  }

  var pieces = List<Piece>(), at = 0
  while at < frames.size {
    pieces.push(choices[at])
    at += if choices[at] is :repeat(repeat) { repeat.length * repeat.times } else { 1 }
  }

  pieces
}
