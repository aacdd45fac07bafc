// The package's promises, from the errors that a caller supplies to what's printed.

import ./causereport { Examples, Failure, Report }
import ./layout
import ./records { all_errors }
import ./wording { label }

pub fn full_report(failures: [Failure], examples: Examples) -> Text {
  // Every root cause appears in the full report, with its code and its message.
  claim every error in all_errors(failures) {
    if error.causes.is_empty() { result.contains(label(error.code, error.message)) }
  }

  Report(failures).full(examples)
}

pub fn report_details(failures: [Failure], examples: Examples) -> layout.Details {
  // Frames shown plus frames reported as folded equal the original number.
  claim result.frames_shown + result.frames_folded
    == all_errors(failures).sum(error => error.frames.size)

  layout.details(Report(failures).groups, examples)
}
