// Joins alike root causes into reasons.

part proofs/reasons

import ./alike { Joining, Shape, Split }
import ./patterns { fits, pattern_of }
import ./records { Failure, ReasonIds, RootCause }
import ./tally { Counted, tally }
import ./wording { label, pattern_label }

// A root cause with all those that are alike to it.
pub type Reason {
  pub readonly code: Text,
  pub readonly pattern: Text,  // With only one root cause, this is its message.
  pub readonly count: Size,
  pub readonly root_causes: List<Counted<RootCause>>,  // The commonest comes first.
}
  claim not @root_causes.is_empty() and @count == @root_causes.sum(root => root.count)
  claim every root in @root_causes {
    root.value.code == @code and fits(root.value.message, @pattern)
  }
  claim if @root_causes is [only] { only.value.message == @pattern and only.count == @count }

pub spec fn is_variant_of(reason: Reason, cause: RootCause) -> Bool {
  any root in reason.root_causes { root.value == cause }
}

// How many of these failures have any of the reason's root causes at or beneath them.
pub spec fn failures_with_reason(reason: Reason, failures: [Failure]) -> Int {
  failures.count(failure => any error in failure.with_causes() {
    error.root_cause() is some(cause) and is_variant_of(reason, cause)
  })
}

// No root cause is in two of the reasons.
pub spec fn are_apart(reasons: [Reason]) -> Bool {
  every at, reason in reasons {
    every root in reason.root_causes {
      every other in 0..reasons.size { is_variant_of(reasons[other], root.value) == (other == at) }
    }
  }
}

// Between them, the reasons have just these root causes, with these counts.
pub spec fn are_made_of(reasons: [Reason], roots: [Counted<RootCause>]) -> Bool {
  opaque
  (every root in roots {
    any reason in reasons { reason.root_causes.has(root) }
  })
    and every reason in reasons {
      every root in reason.root_causes { roots.has(root) }
    }
}

pub fn reason_label(reason: Reason) -> Text {
  claim result.starts_with(label(reason.code, reason.pattern))

  pattern_label(reason.code, reason.pattern, reason.root_causes.size)
}

// Takes each root cause as many times as it occurs. The commonest reason comes first, and ties stay
// in the order they were first seen. Without joining there are no reasons.
pub fn reasons_for(occurrences: [RootCause], joining: Joining) -> List<Reason> {
  claim result.is_empty() == (not joining.is_on or occurrences.is_empty())
  claim if joining.is_on {
    every cause in occurrences {
      any reason in result { is_variant_of(reason, cause) }
    }
  }

  claim are_apart(result)
  claim every reason in result {
    every root in reason.root_causes {
      root.count == occurrences.count(cause => cause == root.value) > 0
    }
  }

  if not joining.is_on { return [] }

  // With `map`, a program that imports this one can't prove its own `must not panic`.
  splits = List.filled_by(
    occurrences.size,
    at => joining.split(occurrences[at].code, occurrences[at].message),
  )
  by_shape = splits.group_by(split => split.shape)
  var groups = by_shape.entry_list()
  groups.sort_by_int(group => -group.value.size)
  proof shapes_stay_distinct(by_shape, groups)
  reasons = groups.map(group => Reason.of(group.value))
  proof shapes_make_reasons(occurrences, splits, groups, reasons)
  reasons
}

fn Reason.of(splits: [Split]) -> Reason {
  proved require not splits.is_empty() and every split in splits { split.shape == splits[0].shape }
  claim stands_for(result, splits)

  root_causes = tally(splits.map(split => cause_of(split)))
  Reason {
    code: splits[0].shape.code,
    pattern: if root_causes is [only] { only.value.message } else { pattern_of(splits) },
    count: splits.size,
    root_causes,
  }
}

fn cause_of(split: Split) -> RootCause {
  RootCause { code: split.shape.code, message: split.message }
}

// A root cause's id is the position of the reason that it's in. Any other stands alone.
pub spec fn are_ids_for(ids: ReasonIds, reasons: [Reason]) -> Bool {
  every cause: RootCause {
    match ids.of(cause) {
      :listed(found) => found < reasons.size
        and every at, reason in reasons { is_variant_of(reason, cause) == (at == found) }
      :alone(only) => only == cause and every reason in reasons { not is_variant_of(reason, cause) }
    }
  }
}

pub fn ids_of(reasons: [Reason]) -> ReasonIds {
  proved require are_apart(reasons)
  claim are_ids_for(result, reasons)

  var positions = Map<RootCause, Size>()
  for at, reason in reasons {
    invariant every cause: RootCause {
      if positions.get(cause) is some(found) { found < at and is_variant_of(reasons[found], cause) }
    }

    invariant every done in reasons[..at] {
      every root in done.root_causes { positions.has(root.value) }
    }

    for next, root in reason.root_causes {
      invariant every cause: RootCause {
        if positions.get(cause) is some(found) {
          found <= at and is_variant_of(reasons[found], cause)
        }
      }

      invariant every done in reasons[..at] {
        every other in done.root_causes { positions.has(other.value) }
      }

      invariant every other in reason.root_causes[..next] { positions.has(other.value) }

      positions[root.value] = at
    }
  }

  ReasonIds { positions }
}
