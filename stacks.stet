// Shortens a stack trace, without losing track of any frame.

import ./records { Frame }

// An error's frames, apart from the outermost `shared_count`, which its enclosing error has too.
pub data Stack { frames: List<Frame>, shared_count: Size }

pub fn Stack.new(frames: [Frame], enclosing: [Frame]) -> Stack {
  // The frames that are left out can all be read from the end of the enclosing error's.
  claim result.shared_count <= enclosing.size
  claim result.frames + enclosing[enclosing.size - result.shared_count..] == frames

  // No more could be left out.
  claim if result.frames.last() is some(outermost) and result.shared_count < enclosing.size {
    outermost != enclosing[enclosing.size - result.shared_count - 1]
  }

  var own = frames.size, outer = enclosing.size
  while own > 0 and outer > 0 and frames[own - 1] == enclosing[outer - 1] {
    own -= 1
    outer -= 1
  }

  Stack { frames: copy frames[..own], shared_count: frames.size - own }
}

// The number of frames that the error had.
pub fn Stack.size(self) -> Int { @frames.size + @shared_count }

// A frame, or a count that stands for more copies of the frames just before it.
pub type Piece = frame(Frame) | repeat(Repeat)

// The last `length` frames, including any that were folded, occur `times` more times.
pub data Repeat { length: Size, times: Size }

pub spec fn Piece.frame_count(self) -> Int {
  match self {
    :frame(_) => 1
    :repeat(run) => run.length * run.times
  }
}

// Replaces each recursive run with its first cycle and a count. A cycle may be of any length, and
// may have shorter runs inside it.
pub fn fold(frames: [Frame]) -> List<Piece> {
  claim unfolded(result) == frames
  claim result.sum(piece => piece.frame_count()) == frames.size

  search = CycleSearch(frames)
  var pieces = List<Piece>(), at = 0
  while at < frames.size {
    invariant 0 <= at <= frames.size and unfolded(pieces) == frames[..at]
    invariant pieces.sum(piece => piece.frame_count()) == at

    // The search only proposes a length, so a slip there couldn't hide a frame.
    run = repeat_at(frames, at, search.best_length(at))
    folded = run.length * run.times

    // A count takes a line too, so there's no point in folding just one frame.
    if folded >= 2 {
      proof continues_as_it_repeats(frames, at, run.length, folded)
      pieces.push(:repeat(run))
      at += folded
    } else {
      pieces.push(:frame(frames[at]))
      at += 1
    }
  }

  pieces
}

// Counts the whole copies of the `length` items before `at` that follow them.
fn repeat_at<T: Equal>(items: [T], at: Size, length: Size) -> Repeat {
  require length <= at <= items.size
  claim result.length == length and at + length * result.times <= items.size
  claim every i in at..at + length * result.times { items[i] == items[i - length] }

  if length == 0 { return Repeat { length, times: 0 } }

  var end = at
  while end < items.size and items[end] == items[end - length] { end += 1 }
  Repeat { length, times: (end - at) / length }
}

// Every shorter cycle is tried. A longer one is only tried if this many of its frames are known to
// recur, or an irregular recursion would have a candidate at every few frames of the stack.
const window = 16

// Equal frames get the same number. Each window of frames says how far back the last one like it
// is.
type CycleSearch { numbers: List<Int>, gaps: List<Gap?> }
  claim @gaps.size == @numbers.size
  claim every at, link in @gaps {
    if link is some(gap) { gap <= at }
  }

type Gap = Size where it > 0

fn CycleSearch.new(frames: [Frame]) -> CycleSearch {
  claim result.numbers.size == frames.size

  var known = Map<Frame, Int>(), numbers = List<Int>()
  for at, frame in frames { numbers.push(known.get_or_insert(frame, at)) }

  var gaps = List<Gap?>.filled(frames.size, none), last_seen = Map<List<Int>, Size>()
  for at in 0..frames.size - window + 1 {
    invariant every _, start in last_seen { start < at }

    if last_seen.put(copy numbers[at..at + window], at) is some(start) { gaps[at] = at - start }
  }

  CycleSearch { numbers, gaps }
}

// Returns the length of the cycle that folds the most frames from `at` on, or 0 if nothing repeats
// there. The shortest wins a tie.
fn CycleSearch.best_length(self, at: Size) -> Size {
  require at < @numbers.size
  claim result <= at

  var best = Repeat { length: 0, times: 0 }
  for length in 1..min(window, at + 1) { best = @better(best, at, length) }

  var start: Size = at
  while @gaps[start] is some(gap) and at - start + gap <= @numbers.size - at {
    decreases start

    start -= gap
    best = @better(best, at, at - start)
  }

  best.length
}

// Returns the run with this length of cycle if it folds more than `best` does, and otherwise
// `best`.
fn CycleSearch.better(self, best: Repeat, at: Size, length: Size) -> Repeat {
  require 0 < length <= at <= @numbers.size, best.length * best.times <= @numbers.size
  claim result.length <= max(best.length, length) and result.length * result.times <= @numbers.size

  covered = best.length * best.times

  // A better run has to get this far. Looking here first avoids walking a long run again and again.
  furthest = at + max(covered, length - 1)
  if furthest >= @numbers.size or @numbers[furthest] != @numbers[furthest - length] { return best }

  run = repeat_at(@numbers, at, length)
  if run.length * run.times > covered { run } else { best }
}

// The frames that a reader would get by writing out every repeat.
pub spec fn unfolded(pieces: [Piece]) -> [Frame] {
  last = pieces.last() else return []
  before = unfolded(pieces[..pieces.size - 1])
  match last {
    :frame(frame) => before + [frame]
    :repeat(run) => continued(before, run.length, run.length * run.times)
  }
}

// Adds `count` frames, each a copy of the one that's `length` before it.
spec fn continued(frames: [Frame], length: Int, count: Int) -> [Frame] {
  if count <= 0 { return frames }
  before = continued(frames, length, count - 1)
  if 0 < length <= before.size { before + [before[before.size - length]] } else { before }
}

proof fn continues_as_it_repeats(frames: [Frame], at: Int, length: Int, count: Int) {
  require 0 < length <= at, 0 <= count, at + count <= frames.size
  require every i in at..at + count { frames[i] == frames[i - length] }
  claim continued(frames[..at], length, count) == frames[..at + count]

  if count > 0 { continues_as_it_repeats(frames, at, length, count - 1) }
}
