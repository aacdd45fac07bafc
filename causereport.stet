// Renders trees of errors, folding repetition and grouping the failures that share a root cause.

pub module

import ./records { all_errors }
import ./tally
import ./walk

pub type Failure = records.Failure
pub type Field = records.Field
pub type Frame = records.Frame
pub type RootCause = records.RootCause
pub type Counted<T: Owned> = tally.Counted<T>

// What's known about some failures, ready to be printed.
pub type Report {
  pub readonly failure_count: Size,
  pub readonly root_causes: List<Counted<RootCause>>,  // The commonest comes first.
}

pub fn Report.new(failures: [Failure]) -> Report {
  claim result.failure_count == failures.size
  claim every error in all_errors(failures) {
    if error.causes.is_empty() {
      any root in result.root_causes {
        root.value.code == error.code and root.value.message == error.message
      }
    }
  }

  claim result.root_causes.sum(root => root.count)
    == all_errors(failures).count(error => error.causes.is_empty())

  entries = walk.flatten(failures)
  Report {
    failure_count: failures.size,
    root_causes: tally.tally(entries.filter_map(entry => entry.error.root_cause())),
  }
}
