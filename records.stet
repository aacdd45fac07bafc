// The records that callers convert their errors into.

// An error, along with the errors that caused it. One that has no causes is a root cause.
pub data Failure {
  message: Text,
  code: Text = "",  // Such as "ECONNREFUSED", or empty if the error has none.
  fields: List<Field> = [],
  frames: List<Frame> = [],  // The innermost call comes first.
  hints: List<Text> = [],    // What the reader could do about it.
  causes: List<Failure> = [],
}

// A piece of context, such as a host's name or a task's number.
pub data Field { name: Text, value: Text }

// One call in a stack trace. The file is empty, and the line is none, if they aren't known.
pub data Frame { function: Text, file: Text = "", line: Int? = none }

// What tells one root cause from another.
pub data RootCause { code: Text, message: Text }

pub fn Failure.root_cause(self) -> RootCause? {
  if @causes.is_empty() { RootCause { code: @code, message: @message } } else { none }
}

pub spec fn Failure.is_instance_of(self, cause: RootCause) -> Bool {
  @causes.is_empty() and @code == cause.code and @message == cause.message
}

// Stands for a root cause and all those that it's joined with. That's a position in a report's list
// of reasons, or without one, just the root cause.
pub type ReasonId = listed(Size) | alone(RootCause)

// Where each root cause's reason is in the list. It's empty if alike messages aren't joined.
pub data ReasonIds { positions: Map<RootCause, Size> = Map() }

pub fn ReasonIds.of(self, take cause: RootCause) -> ReasonId {
  if @positions.get(cause) is some(at) { :listed(at) } else { :alone(cause) }
}

// Whether the error is a root cause with this reason.
pub spec fn is_in_reason(error: Failure, reason: ReasonId, ids: ReasonIds) -> Bool {
  error.root_cause() is some(cause) and ids.of(cause) == reason
}

// Whether this is the reason of every root cause at or beneath the error.
pub spec fn leads_only_to(error: Failure, reason: ReasonId, ids: ReasonIds) -> Bool {
  if error.causes.is_empty() { return is_in_reason(error, reason, ids) }
  every inner in error.causes { leads_only_to(inner, reason, ids) }
}

// How many of these failures have this root cause anywhere at or beneath them.
pub spec fn failures_with(cause: RootCause, failures: [Failure]) -> Int {
  failures.count(failure => any error in failure.with_causes() { error.is_instance_of(cause) })
}

// The same for a reason, however many of its root causes a failure has.
pub spec fn failures_for(reason: ReasonId, failures: [Failure], ids: ReasonIds) -> Int {
  failures.count(failure => any error in failure.with_causes() { is_in_reason(error, reason, ids) })
}

// An error and everything beneath it, with each error before its causes.
pub spec fn Failure.with_causes(self) -> [Failure] {
  [self] + @causes.flat_map(cause => cause.with_causes())
}

// Every error in these trees.
pub spec fn all_errors(failures: [Failure]) -> [Failure] {
  failures.flat_map(failure => failure.with_causes())
}

pub proof fn found_causes_occur(cause: RootCause, failures: [Failure]) {
  claim if failures_with(cause, failures) > 0 {
    any error in all_errors(failures) { error.is_instance_of(cause) }
  }
}
