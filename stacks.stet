// Shortens a stack trace, without losing track of any frame.

import ./records { Frame }
import ./runs { Run, runs_in }

// An error's own frames, and then the outermost ones, which its enclosing error has too.
pub data Stack { frames: List<Frame>, shared_frames: List<Frame>, shared_count: Size }
  where shared_count == shared_frames.size

// The error's frames, as they were supplied.
pub fn Stack.all_frames(self) -> List<Frame> {
  claim @is_made_of(result)

  @frames + @shared_frames
}

pub spec fn Stack.is_made_of(self, frames: [Frame]) -> Bool { @frames + @shared_frames == frames }

// The number of frames that the error had.
pub fn Stack.size(self) -> Int {
  claim result == @frames.size + @shared_frames.size

  @frames.size + @shared_count
}

// A Stack that borrows its frames, so that errors can be compared without copying them.
pub data Trace { frames: [Frame], shared_count: Size } where shared_count <= frames.size

pub fn Trace.new(frames: [Frame], enclosing: [Frame]) -> Trace {
  Trace { frames, shared_count: common_ending(frames, enclosing) }
}

pub fn Trace.stack(self) -> Stack {
  claim result.is_made_of(@frames) and result.shared_count == @shared_count

  own = @frames.size - @shared_count
  Stack {
    frames: copy @frames[..own],
    shared_frames: copy @frames[own..],
    shared_count: @shared_count,
  }
}

// How many of their outermost frames two stacks have in common.
pub fn common_ending(frames: [Frame], other: [Frame]) -> Size {
  // The frames that are left out can all be read from the end of the other stack.
  claim result <= frames.size and result <= other.size
  claim frames[frames.size - result..] == other[other.size - result..]

  // No more could be left out.
  claim if result < frames.size and result < other.size {
    frames[frames.size - result - 1] != other[other.size - result - 1]
  }

  var own = frames.size, outer = other.size
  while own > 0 and outer > 0 and frames[own - 1] == other[outer - 1] {
    own -= 1
    outer -= 1
  }

  frames.size - own
}

// A frame, or a count that stands for more copies of the frames just before it.
pub type Piece = frame(Frame) | repeat(Repeat)

// The last `length` frames, including any that were folded, occur `times` more times.
pub data Repeat { length: Size, times: Size }

pub spec fn Piece.frame_count(self) -> Int {
  match self {
    :frame(_) => 1
    :repeat(run) => run.length * run.times
  }
}

// Replaces each recursive run with its first cycle and a count. A cycle may be of any length, and
// may have shorter runs inside it.
pub fn fold(frames: [Frame]) -> List<Piece> {
  claim unfolded(result) == frames
  claim result.sum(piece => piece.frame_count()) == frames.size

  var search = CycleSearch(frames), pieces = List<Piece>(), at = 0
  while at < frames.size {
    // The pieces so far stand for just the frames before `at`.
    invariant 0 <= at <= frames.size and unfolded(pieces) == frames[..at]
    invariant pieces.sum(piece => piece.frame_count()) == at

    // The search only proposes a length, so a slip there couldn't hide a frame.
    run = repeat_at(frames, at, search.best_length(at))
    folded = run.length * run.times

    // A count takes a line too, so there's no point in folding just one frame.
    if folded >= 2 {
      proof continues_as_it_repeats(frames, at, run.length, folded)
      pieces.push(:repeat(run))
      at += folded
    } else {
      pieces.push(:frame(frames[at]))
      at += 1
    }
  }

  pieces
}

// Counts the whole copies of the `length` items before `at` that follow them.
fn repeat_at<T: Equal>(items: [T], at: Size, length: Size) -> Repeat {
  require length <= at <= items.size
  claim result.length == length and at + length * result.times <= items.size
  claim every i in at..at + length * result.times { items[i] == items[i - length] }

  if length == 0 { return Repeat { length, times: 0 } }

  var end = at
  while end < items.size and items[end] == items[end - length] { end += 1 }
  Repeat { length, times: (end - at) / length }
}

// Goes through a stack from its first frame. `open` has the runs that have a copy starting at the
// current frame, and `waiting` has those that are still to come, with the next one last.
type CycleSearch { open: List<Run>, waiting: List<Run> }

fn CycleSearch.new(frames: [Frame]) -> CycleSearch {
  CycleSearch { open: [], waiting: runs_in(frames).sorted_by(run => -run.from) }
}

// Moves on to `at`, and returns the length of the cycle that folds the most frames from there, or 0
// if nothing repeats there.
fn CycleSearch.best_length(edit self, at: Size) -> Size {
  claim result <= at

  while @waiting.last() is some(run) and run.from <= at {
    decreases @waiting.size

    @open.push(run)
    _ = @waiting.pop()
  }

  @open.retain(run => at + run.length <= run.end)
  @open.max_by(run => (run.end - at) / run.length * run.length)?.length else 0
}

// The frames that a reader would get by writing out every repeat.
pub spec fn unfolded(pieces: [Piece]) -> [Frame] {
  last = pieces.last() else return []
  before = unfolded(pieces[..pieces.size - 1])
  match last {
    :frame(frame) => before + [frame]
    :repeat(run) => continued(before, run.length, run.length * run.times)
  }
}

// Adds `count` frames, each a copy of the one that's `length` before it.
pub spec fn continued(frames: [Frame], length: Int, count: Int) -> [Frame] {
  if count <= 0 { return frames }
  before = continued(frames, length, count - 1)
  if 0 < length <= before.size { before + [before[before.size - length]] } else { before }
}

proof fn continues_as_it_repeats(frames: [Frame], at: Int, length: Int, count: Int) {
  require 0 < length <= at, 0 <= count, at + count <= frames.size
  require every i in at..at + count { frames[i] == frames[i - length] }
  claim continued(frames[..at], length, count) == frames[..at + count]

  if count > 0 { continues_as_it_repeats(frames, at, length, count - 1) }
}
