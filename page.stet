// Writes the lines of the full report.

import ./reading { Line, are_words, counts_in, counts_on, is_page, lines_in }

// Every line of the report is written here, so no error's text can end one or start another.
pub fn add_line(edit page: Text, indent: Int, words: Str) {
  proved require is_page(page), indent >= 0, are_words(words)
  claim page == old page + repeated_byte(' ', indent) + words + "\n"
  claim is_page(page) and lines_in(page) == lines_in(old page) + [Line { indent, words }]
  claim counts_in(page) == counts_in(old page).plus(counts_on(Line { indent, words }))

  proof reading.one_line_page(indent, words)
  proof reading.pages_join(page, repeated_byte(' ', indent) + words + "\n")
  for spaces in 0..indent {
    invariant page == old page + repeated_byte(' ', spaces)

    page.push(' ')
  }

  page.add(words)
  page.push('\n')
}
