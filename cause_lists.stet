// Lists the root causes, the reasons and each reason's variants, with their counts.

import ./page { add_line }
import ./reading { counts_in, is_page, is_safe, lines_in, lists, meaning, no_counts }
import ./reasons { Reason, reason_label }
import ./records { RootCause }
import ./tally { Counted }
import ./wording { label }

// With no failures there's nothing to list, and this is the whole report.
pub fn empty_report() -> Text {
  claim is_page(result) and counts_in(result) == no_counts()

  var out = ""
  add_line(edit out, 0, "no failures")
  out
}

// The root cause has a whole line of the page to itself, with its count.
pub spec fn has_line_for(page: [u8], root: Counted<RootCause>) -> Bool {
  page.contains(label(root.value.code, root.value.message))
    and any line in lines_in(page) { lists(line.words, root.count, root.value) }
}

// The page is an earlier one with more lines, and none of those adds to its counts.
spec fn continues(page: [u8], earlier: [u8]) -> Bool {
  is_page(page)
    and page.starts_with(earlier)
    and lines_in(earlier).is_prefix_of(lines_in(page))
    and counts_in(page) == counts_in(earlier)
}

// The top of the report, which lists every root cause.
pub fn overview(failure_count: Size, roots: [Counted<RootCause>]) -> Text {
  claim every root in roots { result.contains(label(root.value.code, root.value.message)) }
  claim is_page(result)
    and lines_in(result).size == 1 + roots.size
    and counts_in(result) == no_counts()
  claim every at, root in roots {
    lists(lines_in(result)[1 + at].words, root.count, root.value)
  }

  var out = ""
  title = "{failure_count.with_noun("failure")}, {roots.size.with_noun("root cause")}:"
  proof reading.numbers_are_not_counts(failure_count, title)
  add_line(edit out, 0, title)
  add_root_causes(edit out, roots)
  out
}

// The top of the report if alike root causes are joined, which lists every reason.
pub fn reasons_overview(failure_count: Size, reasons: [Reason], root_count: Size) -> Text {
  claim is_page(result) and counts_in(result) == no_counts()
  claim every reason in reasons {
    if reason.root_causes is [only] { has_line_for(result, only) }
  }

  var out = ""
  title = "{failure_count.with_noun("failure")}, {reasons.size.with_noun("reason")}, {root_count.with_noun("root cause")}:"
  proof reading.numbers_are_not_counts(failure_count, title)
  add_line(edit out, 0, title)
  for at, reason in reasons {
    invariant is_page(out) and counts_in(out) == no_counts()
    invariant every done in reasons[..at] {
      if done.root_causes is [only] { has_line_for(out, only) }
    }

    add_counted(edit out, reason.count, reasons[0].count, reason_label(reason))
  }

  out
}

// Lists the root causes of each reason that has several, since the overview has only its pattern.
pub fn variants(reasons: [Reason]) -> Text {
  claim is_page(result) and counts_in(result) == no_counts()
  claim every reason in reasons {
    if reason.root_causes.size > 1 {
      every root in reason.root_causes { has_line_for(result, root) }
    }
  }

  var out = ""
  for at, reason in reasons {
    // A section's lines are all the report's own, and add to none of its counts.
    invariant is_page(out) and counts_in(out) == no_counts()
    invariant every done in reasons[..at] {
      if done.root_causes.size > 1 {
        every root in done.root_causes { has_line_for(out, root) }
      }
    }

    if reason.root_causes.size == 1 { continue }

    add_line(edit out, 0, "")
    title = "variants of {label(reason.code, reason.pattern)}:"
    prove reading.is_own_line(title)
    prove meaning(title) is :no_count
    add_line(edit out, 0, title)
    add_root_causes(edit out, reason.root_causes)
  }

  out
}

fn add_root_causes(edit page: Text, roots: [Counted<RootCause>]) {
  proved require is_page(page)
  claim continues(page, old page) and lines_in(page).size == lines_in(old page).size + roots.size
  claim every root in roots { has_line_for(page, root) }
  claim every at, root in roots {
    lists(lines_in(page)[lines_in(old page).size + at].words, root.count, root.value)
  }

  for at, root in roots {
    invariant continues(page, old page) and lines_in(page).size == lines_in(old page).size + at
    invariant every done in roots[..at] { has_line_for(page, done) }
    invariant every done in 0..at {
      lists(
        lines_in(page)[lines_in(old page).size + done].words,
        roots[done].count,
        roots[done].value,
      )
    }

    add_counted(edit page, root.count, roots[0].count, label(root.value.code, root.value.message))
  }
}

// Adds a line of a list, with its count aligned with the largest.
fn add_counted(edit page: Text, count: Size, largest: Size, words: Str) {
  proved require is_page(page), is_safe(words)
  claim continues(page, old page) and lines_in(page).size == lines_in(old page).size + 1
  claim lines_in(page)[lines_in(old page).size].words == decimal_with_commas(count) + " x " + words
  claim page.contains(words)

  digits = count.with_commas()
  proof reading.numbers_are_not_counts(count, digits + " x " + words)
  add_line(edit page, 2 + max(largest.with_commas().size - digits.size, 0), "{digits} x {words}")
}
