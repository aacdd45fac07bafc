// How someone follows a group's lines to get whole stacks. The claims about those lines are in
// these terms, and nothing here uses the code that chooses them.

import ./enclosing { ShownStack, frames_numbered }
import ./folding { continued }
import ./records { Frame }
import ./stack_lines { StackLine }

// What's read of one stack: its heading's number, its frames, and how many errors have them.
pub spec data CallPath { number: Int?, frames: List<Frame>, errors: Int }

pub spec fn new_path(number: Int?) -> CallPath { CallPath { number, frames: [], errors: 1 } }

// A heading starts a stack, and so does the first line if there's no heading.
pub spec fn paths_in(lines: [StackLine], enclosing: [ShownStack]) -> [CallPath] {
  line = lines.last() else return []
  before = paths_in(lines[..lines.size - 1], enclosing)
  if line is :heading(number, _) { return before + [new_path(number)] }
  if line is :folded(:other_stacks(_), _) { return before }

  path = before.last() else return [new_path(none).then(line, enclosing)]
  before[..before.size - 1] + [path.then(line, enclosing)]
}

pub spec fn CallPath.then(self, line: StackLine, enclosing: [ShownStack]) -> CallPath {
  match line {
    :shown(frame) => CallPath { ..self, frames: @frames + [frame] }
    :folded(:recursion(repeat), _) => CallPath {
      ..self,
      frames: continued(@frames, repeat.length, repeat.length * repeat.times),
    }
    :folded(:shared(number), count) => CallPath {
      ..self,
      frames: @frames + outermost(frames_numbered(enclosing, number), count),
    }
    :folded(:duplicates(errors), _) => CallPath { ..self, errors: @errors + errors }
    else => self
  }
}

spec fn outermost(frames: [Frame], count: Int) -> [Frame] {
  if 0 <= count <= frames.size { frames[frames.size - count..] } else { [] }
}

// What's read from the lines beneath one heading.
pub spec fn CallPath.after(self, lines: [StackLine], enclosing: [ShownStack]) -> CallPath {
  line = lines.last() else return self
  @after(lines[..lines.size - 1], enclosing).then(line, enclosing)
}

pub spec fn is_in_a_stack(line: StackLine) -> Bool {
  line is not :heading(_, _) and line is not :folded(:other_stacks(_), _)
}
