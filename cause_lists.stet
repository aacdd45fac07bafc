// Lists the root causes, the reasons and each reason's variants, with their counts.

import ./candidates { Candidates }
import ./page { add_line }
import ./reading { are_words, counts_in, is_page, is_safe, lines_in, lists, meaning, no_counts }
import ./reasons { Reason }
import ./records { RootCause }
import ./tally { Counted }
import ./wording { label }

// With no failures there's nothing to list, and this is the whole report.
pub fn empty_report() -> Text {
  claim is_page(result) and counts_in(result) == no_counts()

  var out = ""
  add_line(edit out, 0, "no failures")
  out
}

// The root cause has a whole line of the page to itself, with its count.
pub spec fn has_line_for(page: [u8], root: Counted<RootCause>) -> Bool {
  page.contains(label(root.value.code, root.value.message))
    and any line in lines_in(page) { lists(line.words, root.count, root.value) }
}

// The page is an earlier one with more lines, and none of those adds to its counts.
spec fn continues(page: [u8], earlier: [u8]) -> Bool {
  is_page(page)
    and page.starts_with(earlier)
    and lines_in(earlier).is_prefix_of(lines_in(page))
    and counts_in(page) == counts_in(earlier)
}

// The top of the report, which lists every candidate.
pub fn overview(failure_count: Size, candidates: Candidates) -> Text {
  claim is_page(result) and counts_in(result) == no_counts()
  claim lines_in(result).size == 1 + candidates.size()
  claim if not candidates.are_reasons() {
    every at, root in candidates.root_causes {
      has_line_for(result, root) and lists(lines_in(result)[1 + at].words, root.count, root.value)
    }
  }

  claim every reason in candidates.reasons {
    if reason.root_causes is [only] { has_line_for(result, only) }
  }

  var out = ""
  add_line(edit out, 0, overview_title(failure_count, candidates))
  for at in 0..candidates.size() {
    invariant is_page(out) and counts_in(out) == no_counts() and lines_in(out).size == 1 + at
    invariant if not candidates.are_reasons() {
      every done, root in candidates.root_causes[..at] {
        has_line_for(out, root) and lists(lines_in(out)[1 + done].words, root.count, root.value)
      }
    }

    invariant if candidates.are_reasons() {
      every done in candidates.reasons[..at] {
        if done.root_causes is [only] { has_line_for(out, only) }
      }
    }

    add_counted(edit out, candidates.count_at(at), candidates.count_at(0), candidates.label_at(at))
  }

  out
}

fn overview_title(failure_count: Size, candidates: Candidates) -> Text {
  claim are_words(result) and meaning(result) is :no_count

  var title = "{failure_count.with_noun("failure")}, "
  if candidates.are_reasons() { title.add("{candidates.reasons.size.with_noun("reason")}, ") }
  title.add("{candidates.root_causes.size.with_noun("root cause")}:")
  proof reading.numbers_are_not_counts(failure_count, title)
  title
}

// Lists the root causes of each reason that has several, since the overview has only its pattern.
pub fn variants(reasons: [Reason]) -> Text {
  claim is_page(result) and counts_in(result) == no_counts()
  claim every reason in reasons {
    if reason.root_causes.size > 1 {
      every root in reason.root_causes { has_line_for(result, root) }
    }
  }

  var out = ""
  for at, reason in reasons {
    // A section's lines are all the report's own, and add to none of its counts.
    invariant is_page(out) and counts_in(out) == no_counts()
    invariant every done in reasons[..at] {
      if done.root_causes.size > 1 {
        every root in done.root_causes { has_line_for(out, root) }
      }
    }

    if reason.root_causes.size == 1 { continue }

    add_line(edit out, 0, "")
    title = "variants of {label(reason.code, reason.pattern)}:"
    prove reading.is_own_line(title)
    prove meaning(title) is :no_count
    add_line(edit out, 0, title)
    add_root_causes(edit out, reason.root_causes)
  }

  out
}

fn add_root_causes(edit page: Text, roots: [Counted<RootCause>]) {
  proved require is_page(page)
  claim continues(page, old page) and every root in roots { has_line_for(page, root) }

  for at, root in roots {
    invariant continues(page, old page) and every done in roots[..at] { has_line_for(page, done) }

    add_counted(edit page, root.count, roots[0].count, label(root.value.code, root.value.message))
  }
}

// Adds a line of a list, with its count aligned with the largest.
fn add_counted(edit page: Text, count: Size, largest: Size, words: Str) {
  proved require is_page(page), is_safe(words)
  claim continues(page, old page) and lines_in(page).size == lines_in(old page).size + 1
  claim lines_in(page)[lines_in(old page).size].words == decimal_with_commas(count) + " x " + words
  claim page.contains(words)

  digits = count.with_commas()
  proof reading.numbers_are_not_counts(count, digits + " x " + words)
  add_line(edit page, 2 + max(largest.with_commas().size - digits.size, 0), "{digits} x {words}")
}
