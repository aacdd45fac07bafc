// Finds the recursive runs in a stack. For n frames of any shape, that takes about n log n steps.

import ./records { Frame }

// Two or more copies of a cycle, and any part of another. The second copy starts at `from`, and
// from there until `end`, each frame equals the one that's `length` before it.
pub data Run { length: Size, from: Size, end: Size }
  where 0 < length <= from and from + length <= end

// Whether a whole copy of the cycle starts here, and another ends here.
pub fn Run.repeats_at(self, at: Size) -> Bool { @from <= at <= @end - @length }

// Returns each run once, as far as it goes both ways, and with its shortest cycle.
//
// It splits the stack into blocks of 2 frames, then of 4, and so on. A run crosses the middle of
// the smallest block that holds it, and has a whole cycle on one side of that middle.
pub fn runs_in(frames: [Frame]) -> List<Run> {
  claim every run in result { run.end <= frames.size }

  // Equal frames get the same number.
  var seen = Map<Frame, Size>(), numbers = List<Size>()
  for at, frame in frames { numbers.push(seen.get_or_insert(frame, at)) }

  if seen.size == frames.size { return [] }

  var found = Map<Span, Run>(), half: Size = 1
  while half < numbers.size {
    decreases numbers.size - half

    for middle in half..numbers.size by 2 * half {
      add_runs_across(edit found, numbers, middle - half, middle, min(middle + half, numbers.size))
    }

    half *= 2
  }

  found.values()
}

// All the frames of a run, its first cycle included.
data Span { start: Size, end: Size }

// Adds the runs that lie between `low` and `high`, and have a cycle that starts or ends at
// `middle`.
fn add_runs_across(
  edit found: Map<Span, Run>,
  numbers: [Size],
  low: Size,
  middle: Size,
  high: Size,
) {
  require low < middle < high <= numbers.size
  proved require every _, run in found { run.end <= numbers.size }
  claim every _, run in found { run.end <= numbers.size }

  ahead = match_sizes(numbers[low..high], middle - low)
  behind = match_sizes(numbers[low..high].reversed(), high - middle)

  // Shorter cycles come first, so that several copies of one aren't taken for a longer one.
  for length in 1..=middle - low {
    for other in [middle - length, middle + length] {
      if other > high { continue }

      start = min(middle, other) - behind[high - other]
      end = max(middle, other) + ahead[other - low]
      if end - start >= 2 * length and not goes_further(numbers, length, start, end) {
        _ = found.get_or_insert(Span { start, end }, Run { length, from: start + length, end })
      }
    }
  }
}

// A run that goes on outside its block is left for a larger one.
fn goes_further(numbers: [Size], length: Size, start: Size, end: Size) -> Bool {
  require 0 < length, start + length <= end <= numbers.size

  (start > 0 and numbers[start - 1] == numbers[start - 1 + length])
    or (end < numbers.size and numbers[end] == numbers[end - length])
}

// For each position other than `origin`, the number of items from there on that equal those from
// `origin` on. This is the Z algorithm, which takes linear time however long the matches are.
fn match_sizes(items: [Size], origin: Size) -> List<Size> {
  require origin < items.size
  claim result.size == items.size + 1
  claim every at, size in result { max(at, origin) + size <= items.size }

  var sizes = List<Size>.filled(items.size + 1, 0)
  for (first, stop) in [(origin + 1, items.size), (0, origin)] {
    // The match that has reached furthest. Inside it, items match as they do just after `origin`.
    var start = first, end = first
    for at in first..stop {
      invariant start <= at and max(start, origin) + end - start <= items.size

      var size = if at < end { min(sizes[origin + at - start], end - at) } else { 0 }
      while max(at, origin) + size < items.size and items[at + size] == items[origin + size] {
        size += 1
      }

      sizes[at] = size
      if at + size > end {
        start = at
        end = at + size
      }
    }
  }

  sizes
}
