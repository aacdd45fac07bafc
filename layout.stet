// Lays out the full report.

import ./enclosing { Enclosing }
import ./group_text { Examples, group_text }
import ./groups { Group, frames_in, most_frames }
import ./outline { heading_for, later_lines_of_report, listed_count }
import ./page { add_line }
import ./reading { Counts, counts_in, is_page, no_counts }
import ./stack_lines { StackLines, stack_lines }
import ./wording { frames_text, wide_with_commas }

pub fn empty_report() -> Text {
  claim is_page(result) and counts_in(result) == no_counts()

  var out = ""
  add_line(edit out, 0, "no failures")
  out
}

// The middle of the report, and the number of frames that it shows and folds.
pub data Details { text: Text = "", frames_shown: i128 = 0, frames_folded: i128 = 0 }

// The text has a heading for each group, and its lines add up to the two totals.
pub spec fn Details.accounts_for(self, groups: [Group]) -> Bool {
  is_page(@text)
    and counts_in(@text) == Counts {
      headings: groups.map(group => heading_for(group)),
      messages: groups.sum(group => listed_count(group)),
      shown: @frames_shown,
      folded: @frames_folded,
      foreign: counts_in(@text).foreign,
    }
}

// Puts each group beneath the one that it caused.
pub fn details(groups: [Group], examples: Examples, multiline: Bool) -> Details {
  proved require groups.sum(group => frames_in(group.stacks)) <= most_frames
  claim result.accounts_for(groups)
  claim counts_in(result.text).foreign == later_lines_of_report(groups, examples, multiline)
  claim multiline or counts_in(result.text).foreign.is_empty()
  claim every line in counts_in(result.text).foreign { line.words.starts_with("|") }
  claim result.frames_shown >= 0 and result.frames_folded >= 0
  claim result.frames_shown + result.frames_folded == groups.sum(group => frames_in(group.stacks))

  var out = Details {}

  // What was shown for the groups that enclose the next one, by depth.
  var above = List<Enclosing>()
  nothing_above = Enclosing([])
  proof reading.empty_page()
  for at, group in groups {
    invariant out.accounts_for(groups[..at])
    invariant counts_in(out.text).foreign
      == later_lines_of_report(groups[..at], examples, multiline)
    invariant every line in counts_in(out.text).foreign {
      multiline and line.words.starts_with("|")
    }

    invariant out.frames_shown >= 0 and out.frames_folded >= 0
    invariant out.frames_shown + out.frames_folded
      == groups[..at].sum(done => frames_in(done.stacks))

    above.truncate(group.depth)
    StackLines { lines: stacks, shown } =
      take stack_lines(group, examples, above.last() else nothing_above)
    if not group.is_root { above.push(Enclosing(shown)) }

    prove frames_in(group.stacks) <= most_frames
    prove every line in stacks {
      if line is :folded(_, frames) { frames >= 0 }
    }

    prove stacks.sum(line => if line is :folded(_, frames) { frames } else { 0 })
      <= frames_in(group.stacks)
    out.frames_shown += stacks.count(line => line is :shown(_))
    out.frames_folded += stacks.sum(line => if line is :folded(_, frames) { frames } else { 0 })
    text = group_text(group, stacks, examples, multiline)
    proof reading.pages_join(out.text, text)
    out.text.add(text)
  }

  out
}

// The end of the report, which is empty if no error had frames.
pub fn Details.footer(self) -> Text {
  proved require @frames_shown >= 0,
    @frames_folded >= 0,
    @frames_shown + @frames_folded <= most_frames
  claim is_page(result) and counts_in(result) == no_counts()
  claim if @frames_shown + @frames_folded > 0 {
    reading.ends_with_totals(result, @frames_shown, @frames_folded)
  }

  var out = ""
  total = @frames_shown + @frames_folded
  if total == 0 { return out }

  shown = wide_with_commas(@frames_shown)
  folded = wide_with_commas(@frames_folded)
  add_line(edit out, 0, "")
  proof reading.numbers_are_not_counts(
    total,
    frames_text(total) + ": " + shown + " shown, " + folded + " folded",
  )
  add_line(edit out, 0, "{frames_text(total)}: {shown} shown, {folded} folded")
  out
}
