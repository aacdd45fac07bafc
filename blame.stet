// Chooses the root cause or the reason that the summary names.

import ./reasons { Reason }
import ./records { Failure, Leaders, RootCause, failures_led_by, failures_with, is_led_by }
import ./tally { Counted }
import ./walk

// Returns the root cause that's found in the most failures. The earliest in `roots` wins a tie.
pub fn main_cause(roots: [Counted<RootCause>], failures: [Failure]) -> Counted<RootCause>? {
  claim if result is some(main) { roots.has(main) } else { roots.is_empty() }
  claim if result is some(main) {
    every root in roots {
      failures_with(root.value, failures) <= failures_with(main.value, failures)
    }
  }

  counts = failure_counts(failures, Leaders {})
  roots.max_by(root => counts.get(root.value) else 0)
}

// Returns the reason that's found in the most failures. The earliest wins a tie.
pub fn main_reason(reasons: [Reason], failures: [Failure], leaders: Leaders) -> Reason? {
  counts = failure_counts(failures, leaders)
  reasons.max_by(reason => counts.get(reason.root_causes[0].value) else 0)
}

// How many of the failures each leader's root causes are found in, however often they occur in
// each.
fn failure_counts(failures: [Failure], leaders: Leaders) -> Map<RootCause, Int> {
  claim every cause: RootCause {
    (result.get(cause) else 0) == failures_led_by(cause, failures, leaders)
  }

  var counts = Map<RootCause, Int>()
  for at in 0..failures.size {
    invariant every cause: RootCause {
      (counts.get(cause) else 0) == failures_led_by(cause, failures[..at], leaders)
    }

    found = leaders_in(failures[at..at + 1], leaders)
    for cause in found {
      invariant every other: RootCause {
        (counts.get(other) else 0)
          == failures_led_by(other, failures[..at], leaders)
            + if found.has(other) and not _rest.has(other) { 1 } else { 0 }
      }

      counts.increment(cause)
    }
  }

  counts
}

fn leaders_in(failures: [Failure], leaders: Leaders) -> Set<RootCause> {
  claim every cause: RootCause {
    result.has(cause)
      == any error in records.all_errors(failures) { is_led_by(error, cause, leaders) }
  }

  var found = Set<RootCause>()
  for entry in walk.flatten(failures) {
    if entry.error.root_cause() is some(cause) { found.add(leaders.of(cause)) }
  }

  found
}
