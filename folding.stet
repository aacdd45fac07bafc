// Folds the recursion in a stack into counts, without losing track of any frame.
//
// runs.stet finds the runs, and this chooses which parts of them to fold. Where runs overlap, one
// fold can spoil a better one further on, so it takes two passes:
// 1. `fewest_shown` goes backward, and works out how few frames can be shown from each one onward.
// 2. `fold` goes forward. At each frame it takes the longest repeat that keeps to that number, and
//    skips to its end. If there's none, it shows the frame.
//
// Both passes use a Sweep to find the runs at a frame, and neither folds less than `least_folded`.

import ./records { Frame }
import ./runs { Run, runs_in }
import ./sweep { Sweep }

// A frame, or a count that stands for more copies of the frames just before it.
pub type Piece = frame(Frame) | repeat(Repeat)

// The last `length` frames, including any that were folded, occur `times` more times.
pub data Repeat { length: Size, times: Size }

pub spec fn Piece.frame_count(self) -> Int {
  match self {
    :frame(_) => 1
    :repeat(repeat) => repeat.length * repeat.times
  }
}

// A count takes a line too, so there's no point in folding just one frame.
const least_folded = 2

// Replaces each recursive run with its first cycle and a count. A cycle may be of any length, and
// may have shorter runs inside it. Where runs overlap, it folds them so as to show the fewest
// frames.
pub fn fold(frames: [Frame]) -> List<Piece> {
  claim unfolded(result) == frames
  claim result.sum(piece => piece.frame_count()) == frames.size

  runs = runs_in(frames)
  fewest = fewest_shown(runs, frames.size)
  var sweep = Sweep(runs, frames.size, :forward), pieces = List<Piece>(), at = 0
  while at < frames.size {
    // The pieces so far stand for just the frames before `at`.
    invariant 0 <= at <= frames.size and unfolded(pieces) == frames[..at]
    invariant pieces.sum(piece => piece.frame_count()) == at

    sweep.move_to(at)

    // A proposal is checked against the frames, so a slip in the runs couldn't hide one.
    if longest_proposal(sweep.open, fewest, at) is some(proposal)
        and real_repeat(frames[..proposal.end], at, proposal.length) is some(repeat) {
      folded = repeat.length * repeat.times
      proof continues_as_it_repeats(frames, at, repeat.length, folded)
      pieces.push(:repeat(repeat))
      at += folded
    } else {
      pieces.push(:frame(frames[at]))
      at += 1
    }
  }

  pieces
}

// For each position, the fewest frames that have to be shown from there on.
fn fewest_shown(runs: [Run], frame_count: Size) -> List<Size> {
  proved require every run in runs { run.end <= frame_count }
  claim result.size == frame_count + 1

  var fewest = List<Size>.filled(frame_count + 1, 0), sweep = Sweep(runs, frame_count, :backward)
  for at in reverse 0..frame_count {
    sweep.move_to(at)
    var least: Size = 1 + fewest[at + 1]
    for run in sweep.open {
      // More copies than this can be folded as twos and threes, so they needn't be tried.
      for times in 1..=3 {
        end = at + run.length * times
        if at + least_folded <= end <= run.end { least = min(least, fewest[end]) }
      }
    }

    fewest[at] = least
  }

  fewest
}

// Says that the frames from the current one until `end` are copies of the `length` before it.
data Proposal { length: Size, end: Size }

// Of the repeats from `at` that still let the fewest frames be shown, returns the one that folds
// the most. Returns none if the frame there should be shown.
//
// It tries every copy in a run. That stays cheap, because `fold` doesn't keep stopping at one place
// in a run's cycle, when a single repeat would get it to the last of those stops.
fn longest_proposal(open: [Run], fewest: [Size], at: Size) -> Proposal? {
  proved require at < fewest.size
    and every run in open { run.end < fewest.size and run.length <= at }
  claim if result is some(best) { 0 < best.length <= at <= best.end < fewest.size }

  var best: Proposal? = none
  for run in open {
    for end in at + run.length..=run.end by run.length {
      if fewest[end] == fewest[at] and end >= at + least_folded and end > (best?.end else at) {
        best = Proposal { length: run.length, end }
      }
    }
  }

  best
}

// Counts the whole copies of the `length` frames before `at` that follow them, if there are any.
fn real_repeat(frames: [Frame], at: Size, length: Size) -> Repeat? {
  require 0 < length <= at <= frames.size
  claim if result is some(repeat) {
    repeat.length == length
      and at < at + length * repeat.times <= frames.size
      and every i in at..at + length * repeat.times { frames[i] == frames[i - length] }
  }

  var end = at
  while end < frames.size and frames[end] == frames[end - length] { end += 1 }

  times = (end - at) / length
  if times > 0 { Repeat { length, times } } else { none }
}

// The frames that a reader would get by writing out every repeat.
pub spec fn unfolded(pieces: [Piece]) -> [Frame] {
  last = pieces.last() else return []
  before = unfolded(pieces[..pieces.size - 1])
  match last {
    :frame(frame) => before + [frame]
    :repeat(repeat) => continued(before, repeat.length, repeat.length * repeat.times)
  }
}

// Adds `count` frames, each a copy of the one that's `length` before it.
pub spec fn continued(frames: [Frame], length: Int, count: Int) -> [Frame] {
  if count <= 0 { return frames }
  before = continued(frames, length, count - 1)
  if 0 < length <= before.size { before + [before[before.size - length]] } else { before }
}

proof fn continues_as_it_repeats(frames: [Frame], at: Int, length: Int, count: Int) {
  require 0 < length <= at, 0 <= count, at + count <= frames.size
  require every i in at..at + count { frames[i] == frames[i - length] }
  claim continued(frames[..at], length, count) == frames[..at + count]

  if count > 0 { continues_as_it_repeats(frames, at, length, count - 1) }
}
