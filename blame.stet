// Chooses the root cause or the reason that the summary names.

import ./reasons { Reason, are_ids_for, failures_with_reason }
import ./records {
  Failure, ReasonId, ReasonIds, RootCause, failures_for, failures_with, is_in_reason,
}
import ./tally { Counted }
import ./walk

// Returns the root cause that's found in the most failures. The earliest in `roots` wins a tie.
pub fn main_cause(roots: [Counted<RootCause>], failures: [Failure]) -> Counted<RootCause>? {
  claim if result is some(main) { roots.has(main) } else { roots.is_empty() }
  claim if result is some(main) {
    every root in roots {
      failures_with(root.value, failures) <= failures_with(main.value, failures)
    }
  }

  counts = failure_counts(failures, ReasonIds {})
  roots.max_by(root => counts.get(:alone(root.value)) else 0)
}

// Returns the reason that's found in the most failures. The earliest wins a tie.
pub fn main_reason(reasons: [Reason], failures: [Failure], ids: ReasonIds) -> Reason? {
  claim if result is some(main) { reasons.has(main) } else { reasons.is_empty() }

  // As a `proved require`, this condition keeps an importer from proving its own `must not panic`.
  claim if are_ids_for(ids, reasons) and result is some(main) {
    every reason in reasons {
      failures_with_reason(reason, failures) <= failures_with_reason(main, failures)
    }
  }

  counts = failure_counts(failures, ids)
  prove if are_ids_for(ids, reasons) {
    every at, reason in reasons {
      failures_with_reason(reason, failures) == failures_for(:listed(at), failures, ids)
    }
  }

  positions = List<Size>.filled_by(reasons.size, at => at)
  reasons[try positions.max_by(at => counts.get(:listed(at)) else 0)]
}

// How many of the failures each reason is found in, however often it occurs in each.
fn failure_counts(failures: [Failure], ids: ReasonIds) -> Map<ReasonId, Int> {
  claim every reason: ReasonId {
    (result.get(reason) else 0) == failures_for(reason, failures, ids)
  }

  var counts = Map<ReasonId, Int>()
  for at in 0..failures.size {
    invariant every reason: ReasonId {
      (counts.get(reason) else 0) == failures_for(reason, failures[..at], ids)
    }

    found = reasons_in(failures[at..at + 1], ids)
    for reason in found {
      invariant every other: ReasonId {
        (counts.get(other) else 0)
          == failures_for(other, failures[..at], ids)
            + if found.has(other) and not _rest.has(other) { 1 } else { 0 }
      }

      counts.increment(reason)
    }
  }

  counts
}

fn reasons_in(failures: [Failure], ids: ReasonIds) -> Set<ReasonId> {
  claim every reason: ReasonId {
    result.has(reason)
      == any error in records.all_errors(failures) { is_in_reason(error, reason, ids) }
  }

  var found = Set<ReasonId>()
  for entry in walk.flatten(failures) {
    if entry.error.root_cause() is some(cause) { found.add(ids.of(cause)) }
  }

  found
}
