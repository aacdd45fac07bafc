// Folds the recursion in a stack into counts, without losing track of any frame.

import ./records { Frame }
import ./runs { Run, runs_in }

// A frame, or a count that stands for more copies of the frames just before it.
pub type Piece = frame(Frame) | repeat(Repeat)

// The last `length` frames, including any that were folded, occur `times` more times.
pub data Repeat { length: Size, times: Size }

pub spec fn Piece.frame_count(self) -> Int {
  match self {
    :frame(_) => 1
    :repeat(repeat) => repeat.length * repeat.times
  }
}

// A count takes a line too, so there's no point in folding just one frame.
const least_folded = 2

// Replaces each recursive run with its first cycle and a count. A cycle may be of any length, and
// may have shorter runs inside it. Where runs overlap, it folds them so as to show the fewest
// frames.
pub fn fold(frames: [Frame]) -> List<Piece> {
  claim unfolded(result) == frames
  claim result.sum(piece => piece.frame_count()) == frames.size

  var search = CycleSearch(frames), pieces = List<Piece>(), at = 0
  while at < frames.size {
    // The pieces so far stand for just the frames before `at`.
    invariant 0 <= at <= frames.size and unfolded(pieces) == frames[..at]
    invariant pieces.sum(piece => piece.frame_count()) == at

    // The search only proposes a repeat, so a slip there couldn't hide a frame.
    (length, end) = search.best_repeat(at)
    repeat = repeat_at(frames[..end], at, length)
    folded = repeat.length * repeat.times
    if folded >= least_folded {
      proof continues_as_it_repeats(frames, at, repeat.length, folded)
      pieces.push(:repeat(repeat))
      at += folded
    } else {
      pieces.push(:frame(frames[at]))
      at += 1
    }
  }

  pieces
}

// Counts the whole copies of the `length` frames before `at` that follow them.
fn repeat_at(frames: [Frame], at: Size, length: Size) -> Repeat {
  require length <= at <= frames.size
  claim result.length == length and at + length * result.times <= frames.size
  claim every i in at..at + length * result.times { frames[i] == frames[i - length] }

  if length == 0 { return Repeat { length, times: 0 } }

  var end = at
  while end < frames.size and frames[end] == frames[end - length] { end += 1 }
  Repeat { length, times: (end - at) / length }
}

// For each position, the fewest frames that have to be shown from there on.
fn fewest_shown(runs: [Run], frame_count: Size) -> List<Size> {
  proved require every run in runs { run.end <= frame_count }
  claim result.size == frame_count + 1

  var fewest = List<Size>.filled(frame_count + 1, 0)
  var open = List<Run>(), waiting = runs.sorted_by(run => run.end - run.length)
  for at in reverse 0..frame_count {
    invariant every run in open + waiting { run.end <= frame_count }

    while waiting.last() is some(run) and at + run.length <= run.end {
      invariant every later in open + waiting { later.end <= frame_count }
      decreases waiting.size

      open.push(run)
      _ = waiting.pop()
    }

    open.retain(run => run.repeats_at(at))
    fewest[at] = 1 + fewest[at + 1]
    for run in open {
      // More copies than this can be folded as twos and threes, so they needn't be tried.
      for times in 1..=3 {
        end = at + run.length * times
        if at + least_folded <= end <= run.end { fewest[at] = min(fewest[at], fewest[end]) }
      }
    }
  }

  fewest
}

// Goes through a stack from its first frame. `open` has the runs that have a copy starting at the
// current frame, and `waiting` has those that are still to come, with the next one last.
type CycleSearch { fewest: List<Size>, open: List<Run>, waiting: List<Run> }
  claim every run in @open { run.end < @fewest.size }
  claim every run in @waiting { run.end < @fewest.size }

fn CycleSearch.new(frames: [Frame]) -> CycleSearch {
  claim result.fewest.size == frames.size + 1

  runs = runs_in(frames)
  fewest = fewest_shown(runs, frames.size)
  CycleSearch { fewest, open: [], waiting: runs.sorted_by(run => -run.from) }
}

// Moves on to `at`, and returns the cycle's length and the end of the longest repeat from there
// that still lets the fewest frames be shown. If there's none, the length is 0.
//
// It tries every copy in a run. That stays cheap, because `fold` doesn't keep stopping at one place
// in a run's cycle, when a single repeat would get it to the last of those stops.
fn CycleSearch.best_repeat(edit self, at: Size) -> (Size, Size) {
  require at < @fewest.size
  claim result.0 <= at <= result.1 < @fewest.size and @fewest == old @fewest

  while @waiting.last() is some(run) and run.from <= at {
    decreases @waiting.size

    @open.push(run)
    _ = @waiting.pop()
  }

  @open.retain(run => run.repeats_at(at))
  var best: (Size, Size) = (0, at)
  for run in @open {
    for end in at + run.length..=run.end by run.length {
      if end > best.1 and @fewest[end] == @fewest[at] { best = (run.length, end) }
    }
  }

  best
}

// The frames that a reader would get by writing out every repeat.
pub spec fn unfolded(pieces: [Piece]) -> [Frame] {
  last = pieces.last() else return []
  before = unfolded(pieces[..pieces.size - 1])
  match last {
    :frame(frame) => before + [frame]
    :repeat(repeat) => continued(before, repeat.length, repeat.length * repeat.times)
  }
}

// Adds `count` frames, each a copy of the one that's `length` before it.
pub spec fn continued(frames: [Frame], length: Int, count: Int) -> [Frame] {
  if count <= 0 { return frames }
  before = continued(frames, length, count - 1)
  if 0 < length <= before.size { before + [before[before.size - length]] } else { before }
}

proof fn continues_as_it_repeats(frames: [Frame], at: Int, length: Int, count: Int) {
  require 0 < length <= at, 0 <= count, at + count <= frames.size
  require every i in at..at + count { frames[i] == frames[i - length] }
  claim continued(frames[..at], length, count) == frames[..at + count]

  if count > 0 { continues_as_it_repeats(frames, at, length, count - 1) }
}
