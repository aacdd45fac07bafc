// Renders trees of errors, folding repetition and grouping the failures that share a root cause.

pub module

// Reporting an error never crashes a program, or keeps it waiting forever.
must not panic
must terminate

import ./alike { Joining }
import ./blame
import ./candidates { Candidates }
import ./cause_lists
import ./groups { frames_in, most_frames }
import ./layout
import ./matching
import ./outline
import ./reading { counts_in, ends_with_totals, is_page, is_safe, lines_in, lists }
import ./reasons {
  are_apart, are_made_of, counts_agree, failures_with_reason, ids_of, reason_label, reasons_for,
}
import ./records { all_errors, failures_with }
import ./stacks
import ./tally
import ./walk
import ./wording { label }

pub type Failure = records.Failure
pub type Field = records.Field
pub type Frame = records.Frame
pub type RootCause = records.RootCause
pub type Reason = reasons.Reason
pub type Group = groups.Group
pub type FieldValues = groups.FieldValues
pub type Stack = stacks.Stack
pub type Examples = Int  // This has no range, since testing one could stop the caller.
pub type Counted<T: Owned> = tally.Counted<T>

// What's known about some failures, ready to be printed.
pub type Report {
  pub readonly failure_count: Size,
  pub readonly root_causes: List<Counted<RootCause>>,  // The commonest comes first.
  pub readonly main_cause: Counted<RootCause>?,        // The summary's, or its reason's first.
  pub readonly reasons: List<Reason>,                  // Empty without `join_alike`.
  pub readonly main_reason: Reason?,                   // The summary's, with `join_alike`.
  pub readonly groups: List<Group>,                    // In the order of the full report.
}
  claim @root_causes.is_empty() == @groups.is_empty()
  claim if @main_cause is some(main) { @root_causes.has(main) } else { @root_causes.is_empty() }
  claim if @main_reason is some(main) {
    @reasons.has(main) and @main_cause == main.root_causes[0]
  } else {
    @reasons.is_empty()
  }
  claim @groups.sum(group => frames_in(group.stacks)) <= most_frames

  // If there are reasons, each root cause is in exactly one, with its whole count.
  claim are_apart(@reasons)
  claim @reasons.is_empty() or are_made_of(@reasons, @root_causes)

// Groups the failures, which may be one error with many causes or the results of many tasks.
//
// With `join_alike`, root causes that differ only in details, such as an id, a port or a path, are
// joined into one reason, unless their code is one of the `exempt_codes`.
pub fn Report.new(
  failures: [Failure],
  join_alike: Bool = false,
  exempt_codes: [Str] = [],
) -> Report {
  claim result.failure_count == failures.size

  // Every root cause is listed, with the number of times that it occurs.
  claim every error in all_errors(failures) {
    if error.causes.is_empty() {
      any root in result.root_causes {
        root.value.code == error.code and root.value.message == error.message
      }
    }
  }

  claim every root in result.root_causes {
    root.count == all_errors(failures).count(error => error.is_instance_of(root.value))
  }

  claim every root in result.root_causes { 0 < root.count <= result.root_causes[0].count }
  claim result.root_causes.sum(root => root.count)
    == all_errors(failures).count(error => error.causes.is_empty())

  claim result.reasons.is_empty() == (not join_alike or failures.is_empty())

  // No root cause is found in more failures than the main one.
  claim if not join_alike and result.main_cause is some(main) {
    every root in result.root_causes {
      failures_with(root.value, failures) <= failures_with(main.value, failures)
    }
  }

  // Nor is any reason found in more failures than the main one.
  claim if result.main_reason is some(main) {
    every reason in result.reasons {
      failures_with_reason(reason, failures) <= failures_with_reason(main, failures)
    }
  }

  // The outermost groups hold each failure once, and no error is counted under another's code.
  claim result.groups.sum(group => if group.depth == 0 { group.count } else { 0 }) == failures.size
  claim result.groups.sum(group => group.count) == all_errors(failures).size
  claim every code: Text {
    result.groups.sum(group => if group.code == code { group.count } else { 0 })
      == all_errors(failures).count(error => error.code == code)
  }

  // The groups' stacks account for every frame.
  claim result.groups.sum(group => frames_in(group.stacks))
    == all_errors(failures).sum(error => error.frames.size)

  // proved.stet says what this means for the groups.
  claim groups.are_filled(
    result.groups,
    walk.flatten(failures),
    matching.places(walk.flatten(failures), ids_of(result.reasons)),
  )

  entries = walk.flatten(failures)
  proof sum_bounds(entries, entry => entry.error.frames.size, 0, Size.max_items())
  proof walk.last_is_a_root_cause(entries)
  prove entries.count(entry => entry.error.causes.is_empty())
    == all_errors(failures).count(error => error.causes.is_empty())
  joining = Joining(join_alike, exempt_codes)
  occurrences = walk.root_causes(entries)
  root_causes = tally.tally(occurrences)
  reasons = reasons_for(occurrences, joining)
  candidates = Candidates { root_causes, reasons }
  if candidates.are_reasons() {
    // The proof in a program that imports this one needs this step.
    proof counts_agree(occurrences, root_causes, reasons)
  }

  ids = ids_of(reasons)
  var main_cause: Counted<RootCause>? = none, main_reason: Reason? = none
  if blame.find_main(candidates, failures, ids) is some(at) {
    if candidates.are_reasons() {
      main_reason = reasons[at]
      main_cause = reasons[at].root_causes[0]
    } else {
      main_cause = root_causes[at]
    }
  }

  Report {
    failure_count: failures.size,
    root_causes,
    main_cause,
    reasons,
    main_reason,
    groups: groups.merge(entries, ids, joining),
  }
}

fn Report.candidates(self) -> Candidates {
  Candidates { root_causes: @root_causes, reasons: @reasons }
}

// One line that says what failed, and names the root cause or the reason in the most failures.
pub fn Report.summary(self) -> Text {
  claim not result.has('\n') and is_safe(result)
  claim if @main_reason is none and @main_cause is some(main) {
    result.contains(label(main.value.code, main.value.message))
  }

  // With several failures and root causes, that's the one it blames, with its number of
  // occurrences.
  claim if @main_reason is none
      and @main_cause is some(main)
      and @failure_count > 1
      and @root_causes.size > 1 {
    result.starts_with(
      decimal_with_commas(@failure_count)
        + " failures, caused by "
        + decimal_with_commas(main.count)
        + " x "
        + label(main.value.code, main.value.message)
        + ", and "
    )
  }

  // With `join_alike`, the same goes for the main reason.
  claim if @main_reason is some(main) { result.contains(reason_label(main)) }
  claim if @main_reason is some(main) and @failure_count > 1 and @reasons.size > 1 {
    result.starts_with(
      decimal_with_commas(@failure_count)
        + " failures, caused by "
        + decimal_with_commas(main.count)
        + " x "
        + reason_label(main)
        + ", and "
    )
  }

  // One failure's summary starts with the first group's words, quoted if they have to be.
  claim if @failure_count == 1 and @groups.first() is some(group) and not group.is_root {
    result.starts_with(label(group.code, group.messages[0].value) + ", caused by ")
  }

  if @candidates().are_reasons() {
    main = @main_reason else never
    return @blaming(reason_label(main), main.count, "other reason")
  }

  root = @main_cause else return "no failures"
  @blaming(label(root.value.code, root.value.message), root.count, "other root cause")
}

// The summary that blames a candidate that occurs `count` times. `noun` is for the other
// candidates.
fn Report.blaming(self, blamed: Str, count: Size, noun: Str) -> Text {
  proved require not @groups.is_empty()

  var line = @failure_count.with_noun("failure")
  if @failure_count == 1 {
    outermost = @groups[0]
    if outermost.is_root { return blamed }
    line = label(outermost.code, outermost.messages[0].value)
  }

  others = @candidates().size() - 1
  line.add(", caused by ")
  if count > 1 or others > 0 { line.add("{count.with_commas()} x ") }
  line.add(blamed)
  if others > 0 { line.add(", and {others.with_noun(noun)}") }
  line
}

// Every root cause, and then the indented groups. Each line ends with a line break. With
// `join_alike`, it lists the reasons first, and the root causes that were joined after the groups.
//
// Where a group's errors differ in their messages, their stacks or a field's value, it shows the
// commonest `examples` of those, and counts the rest. The same goes for hints, apart from those
// that all its errors have. A number below 1 gives the same report as 1.
//
// With `multiline`, a message of several lines is shown on several lines in the groups. Each later
// line is marked with `|`, and has spaces for its tabs, unless it has to be quoted to be safe.
pub fn Report.full(self, examples: Examples = 3, multiline: Bool = false) -> Text {
  claim every root in @root_causes { result.contains(label(root.value.code, root.value.message)) }
  claim is_page(result)

  // Each root cause has a line to itself, with its count. Without reasons, they follow the first.
  claim every root in @root_causes {
    any line in lines_in(result) { lists(line.words, root.count, root.value) }
  }

  claim if @reasons.is_empty() {
    every at, root in @root_causes {
      lines_in(result).get(1 + at) is some(line) and lists(line.words, root.count, root.value)
    }
  }

  // The headings are the groups', in order, and the lines about messages leave no error out.
  spec counts = counts_in(result)
  claim counts.headings == @groups.map(group => outline.heading_for(group))
  claim counts.messages == @groups.sum(group => outline.listed_count(group))

  // The lines that aren't the report's own are the later lines of the messages shown, in order. So
  // none of those is lost or reads as the report's, and without `multiline` there are none.
  claim counts.foreign == outline.later_lines_of_report(@groups, max(examples, 1), multiline)
  claim multiline or counts.foreign.is_empty()
  claim every line in counts.foreign { line.words.starts_with("|") }

  // Every frame is on a line, shown or folded, and the last line has those two totals.
  claim counts.shown + counts.folded == @groups.sum(group => frames_in(group.stacks))
  claim counts.shown + counts.folded == 0 or ends_with_totals(result, counts.shown, counts.folded)

  if @root_causes.is_empty() { return cause_lists.empty_report() }

  details = layout.details(@groups, max(examples, 1), multiline)
  prove multiline or counts_in(details.text).foreign.is_empty()
  prove every line in counts_in(details.text).foreign { line.words.starts_with("|") }
  overview = cause_lists.overview(@failure_count, @candidates())
  variants = cause_lists.variants(@reasons)
  footer = details.totals.footer()
  proof reading.pages_join(overview, details.text)
  proof reading.pages_join(overview + details.text, variants)
  proof reading.pages_join(overview + details.text + variants, footer)
  prove counts_in(overview + details.text + variants + footer).foreign
    == counts_in(details.text).foreign
  overview + details.text + variants + footer
}

Report is Shown {
  fn text(self) -> Text { @summary() }
}
