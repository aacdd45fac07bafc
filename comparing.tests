// Compares the real report with the plain version's, so that neither has to know of the other.

import ./causereport { Failure, Report }
import ./plain_alike { Options }
import ./plain_report { plain_full }

// The full report has exactly the plain version's lines, for each of these numbers of examples.
pub fn expect_plain_text(
  failures: [Failure],
  example_counts: [Int],
  options: Options = Options {},
  multiline: Bool = false,
) {
  report = Report(failures, options.join_alike, options.exempt_codes.map(code => code[..]))
  for examples in example_counts {
    expect report.full(examples, multiline).split('\n').map(line => copy line)
      == plain_full(failures, max(examples, 1), options, multiline) + [""]
  }
}
