// Turns a group's stacks into lines, each of which shows a frame or says how many it folds.

part proofs/stack_lines

import ./enclosing { Enclosing, ShownStack, are_numbered }
import ./folding { Piece, Repeat, fold }
import ./groups { Group, frames_in, most_frames }
import ./paths { CallPath, is_in_a_stack, new_path, paths_in }
import ./reading { Meaning, are_words, count_reads_back, is_safe, meaning }
import ./records { Frame }
import ./stacks { Stack }
import ./tally { Counted }
import ./wording { frames_text, quoted_if_needed, times }

// A heading has the stack's number, and then how many errors have that stack.
pub type StackLine = heading(Size, Size) | shown(Frame) | folded(FoldKind, i128)

// Why frames were folded. `shared` has the number of the enclosing group's stack, if that has a
// heading. `duplicates` counts errors, and `other_stacks` counts distinct stacks.
pub type FoldKind = recursion(Repeat) | shared(Size?) | duplicates(Int) | other_stacks(Size)

// A group's lines, and the stacks that they show, which its causes' lines can point to.
pub data StackLines { lines: List<StackLine>, shown: List<ShownStack> }

pub spec fn StackLine.frame_count(self) -> Int {
  match self {
    :heading(_, _) => 0
    :shown(_) => 1
    :folded(_, frames) => frames
  }
}

pub spec fn StackLine.stacks_left_out(self) -> Int {
  if self is :folded(:other_stacks(count), _) { count } else { 0 }
}

// The paths are the first of these stacks, with all their frames and their counts, and are just
// what `shown` has for later lines to point to.
pub spec fn are_paths_of(paths: [CallPath], stacks: [Counted<Stack>], shown: [ShownStack]) -> Bool {
  paths.size == shown.size <= stacks.size and every at, path in paths {
    stacks[at].value.is_made_of(path.frames)
      and path.errors == stacks[at].count
      and path.frames == shown[at].frames
      and path.number == shown[at].number
  }
}

// Shows the group's commonest stacks, and counts the frames in the rest.
pub fn stack_lines(group: Group, examples: Int, enclosing: Enclosing) -> StackLines {
  proved require frames_in(group.stacks) <= most_frames
  claim every line in result.lines { line.frame_count() >= 0 }

  // Frames shown plus frames reported as folded equal the frames of all the group's errors.
  claim result.lines.sum(line => line.frame_count()) == frames_in(group.stacks)

  // The stacks that aren't shown are counted once each, however many errors have them.
  claim result.lines.sum(line => line.stacks_left_out())
    == max(group.stacks.count(stack => stack.value.size() > 0) - max(examples, 0), 0)

  // Following the lines through the enclosing group's stacks gives just the frames that ran.
  spec with_frames = group.stacks.filter(stack => stack.value.size() > 0)
  claim are_paths_of(paths_in(result.lines, enclosing.stacks), with_frames, result.shown)
  claim result.shown.size == min(with_frames.size, max(examples, 0)) and are_numbered(result.shown)

  var lines = List<StackLine>(), shown = List<ShownStack>()
  var other_stacks = 0, other_frames: i128 = 0
  for at, stack in group.stacks {
    invariant lines.sum(line => line.frame_count()) + other_frames == frames_in(group.stacks[..at])
    invariant other_stacks > 0 or other_frames == 0
    invariant lines.sum(line => line.stacks_left_out()) == 0
    invariant shown.size + other_stacks == group.stacks[..at].count(done => done.value.size() > 0)
    invariant shown.size <= max(examples, 0) and (other_stacks == 0 or shown.size >= examples)
    invariant other_frames >= 0 and every line in lines { line.frame_count() >= 0 }
    invariant are_paths_of(
      paths_in(lines, enclosing.stacks),
      group.stacks[..at].filter(done => done.value.size() > 0),
      shown,
    )
    invariant every done, path in shown {
      path.number == if group.stacks.size > 1 { done + 1 } else { none }
    }

    invariant at > 0 or lines.is_empty()

    // An error without frames has nothing to show, so it doesn't use up an example.
    if stack.value.size() == 0 { continue }

    if shown.size < examples {
      spec earlier = paths_in(lines, enclosing.stacks)
      var number: Size? = none
      if group.stacks.size > 1 {
        number = shown.size + 1
        lines.push(:heading(shown.size + 1, stack.count))
      }

      body = lines_of(stack, enclosing)
      proof adds_a_path(lines, earlier, number, body, enclosing.stacks)
      lines.append(body)
      shown.push(ShownStack { number, frames: stack.value.all_frames() })
    } else {
      other_stacks += 1
      prove frames_in(group.stacks[..at + 1]) <= frames_in(group.stacks)
      prove 0 <= lines.sum(line => line.frame_count())
      other_frames += i128(stack.count) * stack.value.size()
    }
  }

  if other_stacks > 0 {
    lines.push(:folded(:other_stacks(other_stacks), other_frames))
  }

  StackLines { lines, shown }
}

fn lines_of(counted: Counted<Stack>, enclosing: Enclosing) -> List<StackLine> {
  proved require counted.count > 0
  claim every line in result { line.frame_count() >= 0 and line.stacks_left_out() == 0 }
  claim result.sum(line => line.frame_count())
    == counted.count * (counted.value.frames.size + counted.value.shared_count)
  claim every line in result { is_in_a_stack(line) }
  claim new_path(none).after(result, enclosing.stacks) == CallPath {
    number: none,
    frames: counted.value.frames + counted.value.shared_frames,
    errors: counted.count,
  }

  stack = counted.value
  link = enclosing.link(stack.shared_frames)

  // Shared frames that can't be read from the enclosing group's stacks are shown here.
  printed = stack.frames + stack.shared_frames[..stack.shared_count - (link?.frame_count else 0)]
  pieces = fold(printed)
  var lines: List<StackLine> = pieces.map(piece => match piece {
    :frame(frame) => StackLine.shown(frame)
    :repeat(repeat) => StackLine.folded(:recursion(repeat), i128(repeat.length) * repeat.times)
  })

  proof pieces_read_back(pieces, lines, enclosing.stacks)
  if link is some(to) { lines.push(:folded(:shared(to.number), to.frame_count)) }

  duplicates = counted.count - 1
  if duplicates != 0 {
    lines.push(:folded(:duplicates(duplicates), i128(duplicates) * stack.size()))
  }

  lines
}

pub fn StackLine.text(self) -> Text {
  proved require @frame_count() >= 0
  claim are_words(result)
  claim meaning(result) == match self {
    :heading(_, _) => Meaning.no_count
    :shown(_) => Meaning.frame
    :folded(_, frames) => Meaning.folded(frames)
  }

  match self {
    :heading(number, count) => "stack {number.with_commas()} {times(count)}:"
    :shown(frame) => "at {quoted_if_needed(frame.function)}{location(frame)}"
    :folded(kind, frames) => folded_text(kind.text(), frames)
  }
}

fn folded_text(explanation: Str, frames: i128) -> Text {
  proved require is_safe(explanation), not explanation.has('('), frames >= 0
  claim are_words(result) and meaning(result) == :folded(frames)

  spec suffix: [u8] = if frames == 1 { " frame folded" } else { " frames folded" }
  proof count_reads_back("... " + explanation + " ", "", frames, suffix, "")
  words = "... {explanation} ({frames_text(frames)} folded)"
  prove words == "... " + explanation + " " + "(" + "" + reading.numeral(frames) + suffix + ")" + ""
  words
}

fn FoldKind.text(self) -> Text {
  claim is_safe(result) and not result.has('(')

  match self {
    :recursion(repeat) if repeat.length == 1 =>
      "the last frame repeats {repeat.times.with_noun("more time")}"
    :recursion(repeat) =>
      "the last {repeat.length.with_commas()} frames repeat {repeat.times.with_noun("more time")}"
    :shared(some(number)) => "shared with stack {number.with_commas()} of the enclosing error"
    :shared(none) => "shared with the enclosing error"
    :duplicates(errors) => "the same stack in {errors.with_noun("more error")}"
    :other_stacks(count) => count.with_noun("more stack")
  }
}

fn location(frame: Frame) -> Text {
  claim is_safe(result)

  match frame.line {
    some(line) if frame.file.is_empty() => " (line {line})"
    some(line) => " ({quoted_if_needed(frame.file)}:{line})"
    none if frame.file.is_empty() => ""
    none => " ({quoted_if_needed(frame.file)})"
  }
}
