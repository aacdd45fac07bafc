// Lays out the middle of the full report, which has the groups.

import ./enclosing { Enclosing }
import ./group_text { ExampleLimit, group_text }
import ./groups { Group, frames_in, most_frames }
import ./outline { heading_for, later_lines_of_report, listed_count }
import ./reading { Counts, counts_in, is_page }
import ./stack_lines { StackLines, stack_lines }
import ./totals { FrameTotals }

// The middle of the report, and the number of frames that it shows and folds.
pub data Details { text: Text = "", totals: FrameTotals = FrameTotals {} }

// The text has a heading for each group, and its lines add up to the two totals.
pub spec fn Details.accounts_for(self, groups: [Group]) -> Bool {
  is_page(@text)
    and counts_in(@text) == Counts {
      headings: groups.map(group => heading_for(group)),
      messages: groups.sum(group => listed_count(group)),
      shown: @totals.shown,
      folded: @totals.folded,
      foreign: counts_in(@text).foreign,
    }
}

// Puts each group beneath the one that it caused.
pub fn details(groups: [Group], examples: ExampleLimit, multiline: Bool) -> Details {
  proved require groups.sum(group => frames_in(group.stacks)) <= most_frames
  claim result.accounts_for(groups)
  claim counts_in(result.text).foreign == later_lines_of_report(groups, examples, multiline)
  claim multiline or counts_in(result.text).foreign.is_empty()
  claim every line in counts_in(result.text).foreign { line.words.starts_with("|") }
  claim result.totals.shown >= 0 and result.totals.folded >= 0
  claim result.totals.shown + result.totals.folded == groups.sum(group => frames_in(group.stacks))

  var out = Details {}

  // What was shown for the groups that enclose the next one, by depth.
  var above = List<Enclosing>()
  nothing_above = Enclosing([])
  proof reading.empty_page()
  for at, group in groups {
    invariant out.accounts_for(groups[..at])
    invariant counts_in(out.text).foreign
      == later_lines_of_report(groups[..at], examples, multiline)
    invariant every line in counts_in(out.text).foreign {
      multiline and line.words.starts_with("|")
    }

    invariant out.totals.shown >= 0 and out.totals.folded >= 0
    invariant out.totals.shown + out.totals.folded
      == groups[..at].sum(done => frames_in(done.stacks))

    above.truncate(group.depth)
    StackLines { lines: stacks, shown } =
      take stack_lines(group, examples, above.last() else nothing_above)
    if not group.is_root { above.push(Enclosing(shown)) }

    out.totals.add(stacks)
    text = group_text(group, stacks, examples, multiline)
    proof reading.pages_join(out.text, text)
    out.text.add(text)
  }

  out
}
