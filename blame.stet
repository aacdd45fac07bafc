// Chooses the root cause or the reason that the summary names.

import ./candidates { Candidates }
import ./reasons { are_ids_for, failures_with_reason }
import ./records { Failure, ReasonId, ReasonIds, failures_for, failures_with, is_in_reason }
import ./walk

// Returns the position of the candidate that's found in the most failures. The earliest wins a tie.
pub fn find_main(candidates: Candidates, failures: [Failure], ids: ReasonIds) -> Size? {
  spec roots = candidates.root_causes
  spec reasons = candidates.reasons
  claim if result is some(main) { main < candidates.size() } else { candidates.size() == 0 }

  // As a `proved require`, the condition on `ids` keeps an importer from proving its own
  // `must not panic`.
  claim if are_ids_for(ids, reasons) and result is some(main) {
    if candidates.are_reasons() {
      every reason in reasons {
        failures_with_reason(reason, failures) <= failures_with_reason(reasons[main], failures)
      }
    } else {
      every root in roots {
        failures_with(root.value, failures) <= failures_with(roots[main].value, failures)
      }
    }
  }

  counts = failure_counts(failures, ids)
  prove if are_ids_for(ids, reasons) {
    every at, reason in reasons {
      failures_with_reason(reason, failures) == failures_for(:listed(at), failures, ids)
    }
  }

  found_in = List<Int>.filled_by(candidates.size(), at => counts.get(candidates.id_at(at)) else 0)
  found_in.find_max_by(count => count)
}

// How many of the failures each reason is found in, however often it occurs in each.
fn failure_counts(failures: [Failure], ids: ReasonIds) -> Map<ReasonId, Int> {
  claim every reason: ReasonId {
    (result.get(reason) else 0) == failures_for(reason, failures, ids)
  }

  var counts = Map<ReasonId, Int>()
  for at in 0..failures.size {
    invariant every reason: ReasonId {
      (counts.get(reason) else 0) == failures_for(reason, failures[..at], ids)
    }

    found = reasons_in(failures[at..at + 1], ids)
    for reason in found {
      invariant every other: ReasonId {
        (counts.get(other) else 0)
          == failures_for(other, failures[..at], ids)
            + if found.has(other) and not _rest.has(other) { 1 } else { 0 }
      }

      counts.increment(reason)
    }
  }

  counts
}

fn reasons_in(failures: [Failure], ids: ReasonIds) -> Set<ReasonId> {
  claim every reason: ReasonId {
    result.has(reason)
      == any error in records.all_errors(failures) { is_in_reason(error, reason, ids) }
  }

  var found = Set<ReasonId>()
  for entry in walk.flatten(failures) {
    if entry.error.root_cause() is some(cause) { found.add(ids.of(cause)) }
  }

  found
}
