// Why a group's lines can be followed back to its stacks.

part of stack_lines

// The lines for a stack's pieces read as the frames that those stand for.
proof fn pieces_read_back(pieces: [Piece], lines: [StackLine], enclosing: [ShownStack]) {
  require lines.size == pieces.size
  require every at, piece in pieces {
    match piece {
      :frame(frame) => lines[at] is :shown(same) and same == frame
      :repeat(repeat) => lines[at] is :folded(:recursion(same), _) and same == repeat
    }
  }

  claim new_path(none).after(lines, enclosing)
    == CallPath { number: none, frames: folding.unfolded(pieces), errors: 1 }
  decreases pieces.size

  if pieces.size > 0 {
    pieces_read_back(pieces[..pieces.size - 1], lines[..lines.size - 1], enclosing)
  }
}

// A stack's lines add one path, if they follow its heading or are the group's first.
proof fn adds_a_path(
  before: [StackLine],
  earlier: [CallPath],
  number: Int?,
  lines: [StackLine],
  enclosing: [ShownStack],
) {
  require every line in lines { is_in_a_stack(line) }
  require paths_in(before, enclosing) == earlier + [new_path(number)]
    or before.is_empty() and earlier.is_empty() and number is none and not lines.is_empty()
  claim paths_in(before + lines, enclosing)
    == earlier + [CallPath { ..new_path(none).after(lines, enclosing), number }]
  decreases lines.size

  if lines.size > 1 or lines.size == 1 and not before.is_empty() {
    adds_a_path(before, earlier, number, lines[..lines.size - 1], enclosing)
  }
}
