// The package's promises, from the errors that a caller supplies to what's printed.

part proofs/proved

import ./causereport { Examples, Failure, Group, Reason, Report, RootCause }
import ./groups { are_filled }
import ./matching { are_matched }
import ./outline
import ./patterns { fits }
import ./reading { counts_in, lines_in, lists }
import ./reasons { are_ids_for, failures_with_reason, ids_of, is_variant_of, reason_label }
import ./records { ReasonId, ReasonIds, all_errors, failures_with, leads_only_to }
import ./walk { Entry, is_forest, listed_under }
import ./wording { label }

pub fn full_report(
  failures: [Failure],
  join_alike: Bool,
  exempt_codes: [Str],
  examples: Examples,
  multiline: Bool,
) -> Text {
  // Every root cause appears in the full report, with its code and its message.
  claim every error in all_errors(failures) {
    if error.causes.is_empty() { result.contains(label(error.code, error.message)) }
  }

  // It has a whole line to itself, which says how often it occurs.
  claim every error in all_errors(failures) {
    if error.root_cause() is some(cause) {
      any line in lines_in(result) {
        lists(line.words, all_errors(failures).count(other => other.is_instance_of(cause)), cause)
      }
    }
  }

  // The counts in the headings add up to the errors, and those at the margin to the failures.
  spec counts = counts_in(result)
  claim counts.headings.sum(heading => if heading.indent == 0 { heading.count } else { 0 })
    == failures.size
  claim counts.headings.sum(heading => heading.count) == all_errors(failures).size

  // The frames that are printed, plus those that the text says are folded, are the frames supplied.
  claim counts.shown + counts.folded == all_errors(failures).sum(error => error.frames.size)

  // Whatever a message says, its later lines start with the mark, and no other line does.
  claim lines_in(result).filter(line => line.words.starts_with("|")) == counts.foreign

  report = Report(failures, join_alike, exempt_codes)
  prove report.groups.map(group => outline.heading_for(group)).sum(heading => heading.count)
    == report.groups.sum(group => group.count)
  text = report.full(examples, multiline)
  proof reading.just_foreign_lines_are_marked(text)
  text
}

pub fn summary(failures: [Failure]) -> Text {
  // The summary names a root cause, and no other is found in more of the failures.
  claim failures.is_empty() or any named in all_errors(failures) {
    named.root_cause() is some(main)
      and result.contains(label(main.code, main.message))
      and every cause: RootCause {
        failures_with(cause, failures) <= failures_with(main, failures)
      }
  }

  report = Report(failures)
  prove failures.is_empty() or report.main_cause is not none
  if report.main_cause is some(main) {
    proof records.found_causes_occur(main.value, failures)
    prove every cause: RootCause {
      failures_with(cause, failures) <= failures_with(main.value, failures)
    }

    prove any named in all_errors(failures) { named.root_cause() == main.value }
  }

  report.summary()
}

pub fn joined_summary(failures: [Failure], exempt_codes: [Str]) -> Text {
  // The summary names a reason, and no other is found in more of the failures.
  spec reasons = Report(failures, join_alike: true, exempt_codes).reasons
  claim failures.is_empty() or any named in reasons {
    result.contains(reason_label(named)) and every reason in reasons {
      failures_with_reason(reason, failures) <= failures_with_reason(named, failures)
    }
  }

  Report(failures, join_alike: true, exempt_codes).summary()
}

pub fn report_reasons(failures: [Failure], exempt_codes: [Str]) -> List<Reason> {
  // Every root cause is in exactly one reason, has that reason's code, and fits its pattern.
  claim every error in all_errors(failures) {
    if error.root_cause() is some(cause) {
      any at, reason in result {
        reason.code == error.code
          and fits(error.message, reason.pattern)
          and every other in 0..result.size { is_variant_of(result[other], cause) == (other == at) }
      }
    }
  }

  // A reason has only root causes that occur, and its count is the sum of theirs.
  claim every reason in result {
    reason.count == reason.root_causes.sum(root => root.count)
      and every root in reason.root_causes {
        root.count == all_errors(failures).count(error => error.is_instance_of(root.value)) > 0
      }
  }

  Report(failures, join_alike: true, exempt_codes).reasons
}

// Different root causes never have the same label, in the summary or in the report.
pub proof fn labels_differ(a: RootCause, b: RootCause) {
  claim if label(a.code, a.message) == label(b.code, b.message) { a == b }

  if label(a.code, a.message) == label(b.code, b.message) {
    reading.label_has_one_reading(label(a.code, a.message), a, b)
  }
}

pub fn report_groups(failures: [Failure], join_alike: Bool, exempt_codes: [Str]) -> List<Group> {
  // These list the errors in the caller's trees, and say which group each one is in.
  spec entries = walk.flatten(failures)
  spec ids = ids_of(Report(failures, join_alike, exempt_codes).reasons)
  spec places = matching.places(entries, ids)

  claim is_forest(entries) and listed_under(entries, none) == failures
  claim are_filled(result, entries, places)

  // Root causes share an id just if they're in one reason. Without the option, none do.
  claim are_ids_for(ids, Report(failures, join_alike, exempt_codes).reasons)
  claim if not join_alike {
    every cause: RootCause { ids.of(cause) is :alone(only) and only == cause }
  }

  // At every depth, the errors with one code and one reason have a group to themselves.
  claim are_matched(entries, places, ids)

  // An error's group is beneath the group of the error that it caused.
  claim every at, entry in entries {
    if entry.parent is some(parent) { is_beneath(result, places[at], places[parent]) }
  }

  // The same for the failures themselves, without the help of the code's own numbering.
  claim every failure in failures {
    every reason: ReasonId {
      if leads_only_to(failure, reason, ids) {
        any group in result { is_group_of(group, failures, failure, reason, ids) }
      }
    }
  }

  found = Report(failures, join_alike, exempt_codes).groups
  proof groups_are_nested(found, entries, places)
  proof outermost_are_grouped(found, entries, places, failures, ids)
  found
}

// The group is outermost, counts just the failures that are parallel to this one, and has all their
// messages.
pub spec fn is_group_of(
  group: Group,
  failures: [Failure],
  failure: Failure,
  reason: ReasonId,
  ids: ReasonIds,
) -> Bool {
  group.depth == 0
    and group.code == failure.code
    and group.count == failures.count(other => is_parallel(other, failure, reason, ids))
    and every other in failures {
      if is_parallel(other, failure, reason, ids) {
        any message in group.messages { message.value == other.message }
      }
    }
}

// Whether `other` has the failure's code and this reason. If one is itself a root cause, the
// other has to be too.
pub spec fn is_parallel(
  other: Failure,
  failure: Failure,
  reason: ReasonId,
  ids: ReasonIds,
) -> Bool {
  other.code == failure.code
    and other.causes.is_empty() == failure.causes.is_empty()
    and leads_only_to(other, reason, ids)
}

// Whether a reader who looks up from the inner group, for the nearest one that's indented less,
// finds the outer one.
pub spec fn is_beneath(all: [Group], inner: Int, outer: Int) -> Bool {
  0 <= outer < inner < all.size
    and all[inner].depth == all[outer].depth + 1
    and every between in outer + 1..inner { all[between].depth > all[outer].depth }
}
