// Finds the stack of an enclosing group that a cause's stack should point to.

import ./records { Frame }
import ./stacks { common_ending }

// All the frames of a stack that the report shows, and the number in its heading, if it has one.
pub data ShownStack { number: Size?, frames: List<Frame> }

// The stacks are numbered from 1, unless there's just one and it has no heading.
pub spec fn are_numbered(stacks: [ShownStack]) -> Bool {
  every at, stack in stacks {
    if stack.number is some(number) { number == at + 1 } else { stacks.size == 1 }
  }
}

// The frames of the stack that a reader finds by looking for this number, or for no heading.
pub spec fn frames_numbered(stacks: [ShownStack], number: Int?) -> [Frame] {
  if stacks.find_where(stack => stack.number == number) is some(at) {
    stacks[at].frames
  } else {
    []
  }
}

// The stacks that are shown for a group, as its causes see them.
pub type Enclosing { pub readonly stacks: List<ShownStack>, first_with: Map<Ending, Size> }
  claim are_numbered(@stacks)

// The outermost frames of a stack, as the innermost of them and where the rest are in `first_with`.
// That holds each ending once, with the position of the first stack that has it.
data Ending { frame: Frame, rest: Size? }

// Stands for the outermost `frame_count` frames of the enclosing group's stack with this number.
pub data Link { number: Size?, frame_count: Size }

pub fn Enclosing.new(take stacks: List<ShownStack>) -> Enclosing {
  proved require are_numbered(stacks)

  var first_with = Map<Ending, Size>()

  // With one stack there's nothing to search, and it may be very deep.
  if stacks.size > 1 {
    for at, stack in stacks {
      var rest: Size? = none
      for frame in reverse stack.frames {
        rest = first_with.position_or_insert(Ending { frame, rest }, at)
      }
    }
  }

  Enclosing { stacks, first_with }
}

// Points to the stack that ends in the most of these frames, or to the first on a tie. Returns none
// if no stack ends in any.
pub fn Enclosing.link(self, shared: [Frame]) -> Link? {
  claim if result is some(link) {
    0 < link.frame_count <= shared.size
      and frames_numbered(@stacks, link.number).ends_with(shared[shared.size - link.frame_count..])
  }

  // The search only proposes a stack, so a slip there couldn't show a path that never ran.
  stack = try @stacks.get(@closest(shared))
  frame_count = common_ending(shared, stack.frames)
  if frame_count == 0 { none } else { Link { number: stack.number, frame_count } }
}

fn Enclosing.closest(self, shared: [Frame]) -> Size {
  var best: Size = 0, rest: Size? = none
  for frame in reverse shared {
    found = @first_with.position(Ending { frame, rest }) else break
    best = @first_with.value_at(found)
    rest = found
  }

  best
}
