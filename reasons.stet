// Joins alike root causes into reasons.

import ./alike { Joining, Split }
import ./patterns { pattern_of }
import ./records { ReasonIds, RootCause }
import ./tally { Counted, tally }
import ./wording { pattern_label }

// A root cause with all those that are alike to it.
pub type Reason {
  pub readonly code: Text,
  pub readonly pattern: Text,  // With only one root cause, this is its message.
  pub readonly count: Size,
  pub readonly root_causes: List<Counted<RootCause>>,  // The commonest comes first.
}
  claim not @root_causes.is_empty()

pub fn reason_label(reason: Reason) -> Text {
  pattern_label(reason.code, reason.pattern, reason.root_causes.size)
}

// Takes each root cause as many times as it occurs. The commonest reason comes first, and ties stay
// in the order they were first seen. Without joining there are no reasons.
pub fn reasons_for(occurrences: [RootCause], joining: Joining) -> List<Reason> {
  if not joining.is_on { return [] }

  splits = occurrences.map(cause => joining.split(cause.code, cause.message))
  by_shape = splits.group_by(split => split.shape)
  var reasons = by_shape.entry_list().map(group => Reason.of(group.value))
  reasons.sort_by(reason => -reason.count)
  reasons
}

fn Reason.of(splits: [Split]) -> Reason {
  proved require not splits.is_empty() and every split in splits { split.shape == splits[0].shape }

  Reason {
    code: splits[0].shape.code,
    pattern: pattern_of(splits),
    count: splits.size,
    root_causes: tally(splits.map(split => cause_of(split))),
  }
}

fn cause_of(split: Split) -> RootCause {
  RootCause { code: split.shape.code, message: split.message }
}

pub fn ids_of(reasons: [Reason]) -> ReasonIds {
  var positions = Map<RootCause, Size>()
  for at, reason in reasons {
    for root in reason.root_causes { positions[root.value] = at }
  }

  ReasonIds { positions }
}
