// Adds up the frames that the report shows and folds, and writes its last line.

import ./groups { most_frames }
import ./page { add_line }
import ./reading { counts_in, is_page, no_counts }
import ./stack_lines { StackLine }
import ./wording { frames_text, wide_with_commas }

pub data FrameTotals { shown: i128 = 0, folded: i128 = 0 }

pub fn FrameTotals.add(edit self, lines: [StackLine]) {
  // Without this, `stet add` tells an importer that the count of frames shown could overflow.
  require @shown <= most_frames

  spec frame_count = lines.sum(line => line.frame_count())
  proved require every line in lines { line.frame_count() >= 0 }
  proved require @shown >= 0, @folded >= 0, @shown + @folded + frame_count <= most_frames
  claim @shown == old @shown + lines.count(line => line is :shown(_))
  claim @folded
    == old @folded + lines.sum(line => if line is :folded(_, frames) { frames } else { 0 })
  claim @shown >= 0 and @folded >= 0 and @shown + @folded == old @shown + old @folded + frame_count

  prove every line in lines {
    if line is :folded(_, frames) { frames >= 0 }
  }

  prove lines.sum(line => if line is :folded(_, frames) { frames } else { 0 }) <= frame_count
  @shown += lines.count(line => line is :shown(_))
  @folded += lines.sum(line => if line is :folded(_, frames) { frames } else { 0 })
}

// The end of the report, which is empty if no error had frames.
pub fn FrameTotals.footer(self) -> Text {
  proved require @shown >= 0, @folded >= 0, @shown + @folded <= most_frames
  claim is_page(result) and counts_in(result) == no_counts()
  claim if @shown + @folded > 0 { reading.ends_with_totals(result, @shown, @folded) }

  var out = ""
  total = @shown + @folded
  if total == 0 { return out }

  shown = wide_with_commas(@shown)
  folded = wide_with_commas(@folded)
  add_line(edit out, 0, "")
  proof reading.numbers_are_not_counts(
    total,
    frames_text(total) + ": " + shown + " shown, " + folded + " folded",
  )
  add_line(edit out, 0, "{frames_text(total)}: {shown} shown, {folded} folded")
  out
}
