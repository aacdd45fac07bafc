// Turns a group's stacks into lines, each of which shows a frame or says how many it folds.

import ./groups { Group, frames_in, most_frames }
import ./reading { Meaning, are_words, count_reads_back, is_safe, meaning }
import ./records { Frame }
import ./stacks { Repeat, Stack, fold }
import ./tally { Counted }
import ./wording { frames_text, printable, times }

pub type StackLine = heading(Size) | shown(Frame) | folded(Reason, i128)

// Why frames were folded. `duplicates` counts errors, and `other_stacks` counts distinct stacks.
pub type Reason = recursion(Repeat) | enclosing_error | duplicates(Int) | other_stacks(Size)

pub spec fn StackLine.frame_count(self) -> Int {
  match self {
    :heading(_) => 0
    :shown(_) => 1
    :folded(_, frames) => frames
  }
}

pub spec fn StackLine.stacks_left_out(self) -> Int {
  if self is :folded(:other_stacks(count), _) { count } else { 0 }
}

// Shows the group's commonest stacks, and counts the frames in the rest.
pub fn stack_lines(group: Group, examples: Int) -> List<StackLine> {
  proved require frames_in(group.stacks) <= most_frames
  claim every line in result { line.frame_count() >= 0 }

  // Frames shown plus frames reported as folded equal the frames of all the group's errors.
  claim result.sum(line => line.frame_count()) == frames_in(group.stacks)

  // The stacks that aren't shown are counted once each, however many errors have them.
  claim result.sum(line => line.stacks_left_out())
    == max(group.stacks.count(stack => stack.value.size() > 0) - max(examples, 0), 0)

  var lines = List<StackLine>(), stacks_shown = 0, other_stacks = 0, other_frames: i128 = 0
  for at, stack in group.stacks {
    invariant lines.sum(line => line.frame_count()) + other_frames == frames_in(group.stacks[..at])
    invariant other_stacks > 0 or other_frames == 0
    invariant lines.sum(line => line.stacks_left_out()) == 0
    invariant stacks_shown + other_stacks == group.stacks[..at].count(done => done.value.size() > 0)
    invariant 0 <= stacks_shown <= max(examples, 0)
      and (other_stacks == 0 or stacks_shown >= examples)
    invariant other_frames >= 0 and every line in lines { line.frame_count() >= 0 }

    // An error without frames has nothing to show, so it doesn't use up an example.
    if stack.value.size() == 0 { continue }

    if stacks_shown < examples {
      if stack.count < group.count { lines.push(:heading(stack.count)) }
      lines.append(lines_of(stack))
      stacks_shown += 1
    } else {
      other_stacks += 1
      prove frames_in(group.stacks[..at + 1]) <= frames_in(group.stacks)
      prove 0 <= lines.sum(line => line.frame_count())
      other_frames += i128(stack.count) * stack.value.size()
    }
  }

  if other_stacks > 0 {
    lines.push(:folded(:other_stacks(other_stacks), other_frames))
  }

  lines
}

fn lines_of(counted: Counted<Stack>) -> List<StackLine> {
  proved require counted.count > 0
  claim every line in result { line.frame_count() >= 0 and line.stacks_left_out() == 0 }
  claim result.sum(line => line.frame_count())
    == counted.count * (counted.value.frames.size + counted.value.shared_count)

  stack = counted.value
  var lines: List<StackLine> = fold(stack.frames).map(piece => match piece {
    :frame(frame) => StackLine.shown(frame)
    :repeat(run) => StackLine.folded(:recursion(run), i128(run.length) * run.times)
  })

  if stack.shared_count > 0 { lines.push(:folded(:enclosing_error, stack.shared_count)) }

  duplicates = counted.count - 1
  if duplicates != 0 {
    lines.push(:folded(:duplicates(duplicates), i128(duplicates) * stack.size()))
  }

  lines
}

pub fn StackLine.text(self) -> Text {
  proved require @frame_count() >= 0
  claim are_words(result)
  claim meaning(result) == match self {
    :heading(_) => Meaning.no_count
    :shown(_) => Meaning.frame
    :folded(_, frames) => Meaning.folded(frames)
  }

  match self {
    :heading(count) => "stack {times(count)}:"
    :shown(frame) => "at {printable(frame.function)}{location(frame)}"
    :folded(reason, frames) => folded_text(reason.text(), frames)
  }
}

fn folded_text(reason: Str, frames: i128) -> Text {
  proved require is_safe(reason), not reason.has('('), frames >= 0
  claim are_words(result) and meaning(result) == :folded(frames)

  spec suffix: [u8] = if frames == 1 { " frame folded" } else { " frames folded" }
  proof count_reads_back("... " + reason + " ", "", frames, suffix, "")
  words = "... {reason} ({frames_text(frames)} folded)"
  prove words == "... " + reason + " " + "(" + "" + reading.numeral(frames) + suffix + ")" + ""
  words
}

fn Reason.text(self) -> Text {
  claim is_safe(result) and not result.has('(')

  match self {
    :recursion(run) if run.length == 1 =>
      "the last frame repeats {run.times.with_noun("more time")}"
    :recursion(run) =>
      "the last {run.length.with_commas()} frames repeat {run.times.with_noun("more time")}"
    :enclosing_error => "shared with the enclosing error"
    :duplicates(errors) => "the same stack in {errors.with_noun("more error")}"
    :other_stacks(count) => count.with_noun("more stack")
  }
}

fn location(frame: Frame) -> Text {
  claim is_safe(result)

  match frame.line {
    some(line) if frame.file.is_empty() => " (line {line})"
    some(line) => " ({printable(frame.file)}:{line})"
    none if frame.file.is_empty() => ""
    none => " ({printable(frame.file)})"
  }
}
