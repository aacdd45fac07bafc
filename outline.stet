// What the text has to show of each group. The claims about that text are in these terms, and
// nothing here uses the code that writes it.

import ./group_text { ExampleLimit }
import ./groups { Group }
import ./reading { Heading, Line, with_mark }
import ./tally { Counted }

pub spec fn heading_for(group: Group) -> Heading {
  Heading { indent: 2 * min(group.depth, 16), count: group.count }
}

// The errors that a group's lines about messages have to account for.
pub spec fn listed_count(group: Group) -> Int {
  if group.messages.size == 1 { 0 } else { group.count }
}

// A later line is one of a message's after its first, as it's printed. These four functions give
// those of the whole report, of one group, of the messages that a group shows, and of one message.
pub spec fn later_lines_of_report(
  groups: [Group],
  examples: ExampleLimit,
  multiline: Bool,
) -> [Line] {
  groups.flat_map(group => later_lines_of_group(group, examples, multiline))
}

// A group's only message is in its heading. Several are on `message` lines, one level further in.
pub spec fn later_lines_of_group(group: Group, examples: ExampleLimit, multiline: Bool) -> [Line] {
  indent = heading_for(group).indent + if group.messages.size == 1 { 2 } else { 4 }
  later_lines_of_shown(group.messages[..min(examples, group.messages.size)], indent, multiline)
}

pub spec fn later_lines_of_shown(
  messages: [Counted<Text>],
  indent: Int,
  multiline: Bool,
) -> [Line] {
  if multiline {
    messages.flat_map(message => later_lines_of_message(message.value, indent))
  } else {
    []
  }
}

pub spec fn later_lines_of_message(message: [u8], indent: Int) -> [Line] {
  lines = message.line_list()
  lines[min(1, lines.size)..].map(line => Line { indent, words: with_mark(line) })
}
