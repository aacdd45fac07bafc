// Chooses the root cause that the summary names.

import ./records { Failure, RootCause, failures_with }
import ./tally { Counted }
import ./walk

// Returns the root cause that's found in the most failures. The earliest in `roots` wins a tie.
pub fn main_cause(roots: [Counted<RootCause>], failures: [Failure]) -> Counted<RootCause>? {
  claim if result is some(main) { roots.has(main) } else { roots.is_empty() }
  claim if result is some(main) {
    every root in roots {
      failures_with(root.value, failures) <= failures_with(main.value, failures)
    }
  }

  counts = failure_counts(failures)
  roots.max_by(root => counts.get(root.value) else 0)
}

// How many of the failures each root cause is found in, however often it occurs in each.
fn failure_counts(failures: [Failure]) -> Map<RootCause, Int> {
  claim every cause: RootCause { (result.get(cause) else 0) == failures_with(cause, failures) }

  var counts = Map<RootCause, Int>()
  for at in 0..failures.size {
    invariant every cause: RootCause {
      (counts.get(cause) else 0) == failures_with(cause, failures[..at])
    }

    found = root_causes_in(failures[at..at + 1])
    for cause in found {
      invariant every other: RootCause {
        (counts.get(other) else 0)
          == failures_with(other, failures[..at])
            + if found.has(other) and not _rest.has(other) { 1 } else { 0 }
      }

      counts.increment(cause)
    }
  }

  counts
}

fn root_causes_in(failures: [Failure]) -> Set<RootCause> {
  claim every cause: RootCause {
    result.has(cause) == any error in records.all_errors(failures) { error.is_instance_of(cause) }
  }

  Set.of(walk.root_causes(walk.flatten(failures)))
}
