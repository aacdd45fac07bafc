// Chooses the root cause that the summary names.

import ./records { Failure, RootCause }
import ./tally { Counted }
import ./walk

// Returns the root cause that's found in the most failures. The earliest in `roots` wins a tie.
pub fn main_cause(roots: [Counted<RootCause>], failures: [Failure]) -> Counted<RootCause>? {
  counts = failure_counts(failures)
  roots.max_by(root => counts.get(root.value) else 0)
}

// How many of the failures each root cause is found in, however often it occurs in each.
fn failure_counts(failures: [Failure]) -> Map<RootCause, Int> {
  var counts = Map<RootCause, Int>()
  for at in 0..failures.size {
    for cause in Set.of(walk.root_causes(walk.flatten(failures[at..at + 1]))) {
      counts.increment(cause)
    }
  }

  counts
}
