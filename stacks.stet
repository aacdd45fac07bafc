// Splits an error's frames into its own and those that it shares with its enclosing error.

import ./records { Frame }

// An error's own frames, and then the outermost ones, which its enclosing error has too.
pub data Stack { frames: List<Frame>, shared_frames: List<Frame>, shared_count: Size }
  where shared_count == shared_frames.size

// The error's frames, as they were supplied.
pub fn Stack.all_frames(self) -> List<Frame> {
  claim @is_made_of(result)

  @frames + @shared_frames
}

pub spec fn Stack.is_made_of(self, frames: [Frame]) -> Bool { @frames + @shared_frames == frames }

// The number of frames that the error had.
pub fn Stack.size(self) -> Int {
  claim result == @frames.size + @shared_frames.size

  @frames.size + @shared_count
}

// A Stack that borrows its frames, so that errors can be compared without copying them.
pub data Trace { frames: [Frame], shared_count: Size } where shared_count <= frames.size

pub fn Trace.new(frames: [Frame], enclosing: [Frame]) -> Trace {
  Trace { frames, shared_count: common_ending(frames, enclosing) }
}

pub fn Trace.stack(self) -> Stack {
  claim result.is_made_of(@frames) and result.shared_count == @shared_count

  own = @frames.size - @shared_count
  Stack {
    frames: copy @frames[..own],
    shared_frames: copy @frames[own..],
    shared_count: @shared_count,
  }
}

// How many of their outermost frames two stacks have in common.
pub fn common_ending(frames: [Frame], other: [Frame]) -> Size {
  // The frames that are left out can all be read from the end of the other stack.
  claim result <= frames.size and result <= other.size
  claim frames[frames.size - result..] == other[other.size - result..]

  // No more could be left out.
  claim if result < frames.size and result < other.size {
    frames[frames.size - result - 1] != other[other.size - result - 1]
  }

  var own = frames.size, outer = other.size
  while own > 0 and outer > 0 and frames[own - 1] == other[outer - 1] {
    own -= 1
    outer -= 1
  }

  frames.size - own
}
