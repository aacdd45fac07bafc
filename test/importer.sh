#!/bin/sh
# Adds the package to a new project that may neither panic nor loop forever, and proves that project.
#
# The package's own proof can pass where this one fails, as it does with a claim on a recursive
# function. So this stays with the ordinary scripts, though it's slow until its proofs are cached.
set -eu

package=$(cd "$(dirname "$0")/.." && pwd)
folder=$(mktemp -d)
trap 'rm -rf "$folder"' EXIT

stet new "$folder/app" tool empty > /dev/null
cd "$folder/app"
stet add "$package" my/causereport > ../added.txt 2>&1 || { cat ../added.txt; exit 1; }
if grep -E 'could panic|may not terminate' ../added.txt; then exit 1; fi

cat > src/main.stet <<'END'
must not panic
must terminate

import my/causereport { Failure, Report }

// Nothing is known about these, so no option can have a value that stops the caller.
pub fn print_with(
  failures: [Failure],
  join_alike: Bool,
  exempt_codes: [Str],
  examples: Int,
  multiline: Bool,
) {
  report = Report(failures, join_alike, exempt_codes)
  Console.print(report.summary())
  Console.print(report.full(examples, multiline))
}

fn main() {
  if Env.args() is [setting] and setting.to_int() is some(examples) {
    print_with([Failure { message: "disk full" }], false, [], examples, true)
  }

  report = Report([Failure { message: "can't save", causes: [Failure { message: "disk full" }] }])
  Console.print(report.summary())
  Console.print(report.full())
  Console.print(report.full(multiline: true))
  for group in report.groups {
    for stack in group.stacks { Console.print("{stack.value.all_frames().size} frames") }
  }

  joined = Report([Failure { message: "port 80 refused" }], join_alike: true, exempt_codes: ["HTTP"])
  Console.print(joined.summary())
  Console.print(joined.full())
  if joined.main_reason is some(reason) { Console.print(reason.pattern) }
}
END

stet prove --thorough
