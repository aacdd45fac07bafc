// What a report lists at its top, and what its summary chooses one of. Those are its reasons, or if
// it has none, its root causes.

import ./reasons { Reason, reason_label }
import ./records { ReasonId, RootCause }
import ./tally { Counted }
import ./wording { label }

pub data Candidates { root_causes: [Counted<RootCause>], reasons: [Reason] }

// This is the one test for whether a report is joined. It has reasons just if it has failures and
// was made with `join_alike`.
pub fn Candidates.are_reasons(self) -> Bool { not @reasons.is_empty() }

pub fn Candidates.size(self) -> Size {
  if @are_reasons() { @reasons.size } else { @root_causes.size }
}

pub fn Candidates.id_at(self, at: Size) -> ReasonId {
  require at < @size()

  if @are_reasons() { :listed(at) } else { :alone(@root_causes[at].value) }
}

// How often it occurs.
pub fn Candidates.count_at(self, at: Size) -> Size {
  require at < @size()

  if @are_reasons() { @reasons[at].count } else { @root_causes[at].count }
}

pub fn Candidates.label_at(self, at: Size) -> Text {
  require at < @size()

  if @are_reasons() { return reason_label(@reasons[at]) }

  cause = @root_causes[at].value
  label(cause.code, cause.message)
}
