// Merges matching errors into groups.

part proofs/groups

import ./alike { Joining }
import ./matching
import ./patterns { common_pattern }
import ./records { Frame, ReasonIds }
import ./stacks { Stack, Trace, common_ending }
import ./tally { Counted, tally, weights_add_up }
import ./walk { Entry, is_forest }

// Some errors that match. In a list of groups, each is followed by the groups of its errors'
// causes, whose depth is one more.
pub type Group {
  pub readonly depth: Size,  // This is 0 for the failures that were supplied.
  pub readonly code: Text,
  pub readonly is_root: Bool,  // Whether its errors are root causes.
  pub readonly count: Size,
  pub readonly messages: List<Counted<Text>>,
  pub readonly pattern: Text?,  // With `join_alike`, if its messages differ but are all alike.
  pub readonly fields: List<FieldValues>,
  pub readonly stacks: List<Counted<Stack>>,
  pub readonly hints: List<Counted<Text>>,
}
  claim @count > 0
  claim @messages.sum(message => message.count) == @count
  claim @stacks.sum(stack => stack.count) == @count
  claim every stack in @stacks { stack.count > 0 }

// The values that a field has in a group, each with the number of errors that have it.
pub data FieldValues { name: Text, values: List<Counted<Text>> }

// There can't be more frames than this, since errors and their frames are both in lists. No real
// report would outgrow an Int, but counting in an i128 lets that be proved.
pub const most_frames: i128 = 1 << 112

// The frames that these stacks stand for.
pub spec fn frames_in(stacks: [Counted<Stack>]) -> Int {
  stacks.sum(stack => stack.count * (stack.value.frames.size + stack.value.shared_count))
}

// Each error is in the group at its place, and a group counts just the errors that are placed
// there.
pub spec fn are_filled(groups: [Group], entries: [Entry], places: [Size]) -> Bool {
  places.size == entries.size
    and (every at, place in places { place < groups.size and is_in(entries[at], groups[place]) })
    and every place, group in groups { group.count == places.count_of(place) }
}

pub spec fn is_in(entry: Entry, group: Group) -> Bool {
  group.depth == entry.depth
    and group.code == entry.error.code
    and group.is_root == entry.error.causes.is_empty()
    and (any message in group.messages { message.value == entry.error.message })
    and any stack in group.stacks { stack.value.is_made_of(entry.error.frames) }
}

// Identifies a group. The place alone would do, but having the rest here means that no slip in
// working it out could join two codes or two levels.
data Slot { place: Size, depth: Size, code: Text }

data Member { entry: Entry, place: Size, enclosing: [Frame] }

fn Member.slot(self) -> Slot {
  Slot { place: @place, depth: @entry.depth, code: @entry.error.code }
}

// Returns the groups in the order of the report.
pub fn merge(entries: [Entry], ids: ReasonIds, joining: Joining) -> List<Group> {
  proved require is_forest(entries)
  claim are_filled(result, entries, matching.places(entries, ids))
  claim result.sum(group => if group.depth == 0 { group.count } else { 0 })
    == entries.count(entry => entry.depth == 0)
  claim result.sum(group => group.count) == entries.size
  claim every code: Text {
    result.sum(group => if group.code == code { group.count } else { 0 })
      == entries.count(entry => entry.error.code == code)
  }

  claim result.sum(group => frames_in(group.stacks))
    == entries.sum(entry => entry.error.frames.size)

  places = matching.places(entries, ids)
  members = List.filled_by(entries.size, at => Member {
    entry: entries[at],
    place: places[at],
    enclosing: if entries[at].parent is some(parent) {
      entries[parent].error.frames[..]
    } else {
      []
    },
  })

  by_slot = members.group_by(member => member.slot())
  var slots = by_slot.entry_list()
  slots.sort_by_int(slot => slot.key.place)

  // With `map`, a program that imports this one can't prove its own `must not panic`.
  groups = List.filled_by(slots.size, at => Group.of(slots[at].key, slots[at].value, joining))
  proof totals_hold(entries, members, by_slot, slots, groups)
  proof slots_are_places(entries, places, members, by_slot, slots, ids)
  proof groups_are_filled(entries, places, members, by_slot, slots, groups, ids)
  groups
}

spec fn Group.stands_for(self, slot: Slot, members: [Member]) -> Bool {
  @depth == slot.depth
    and @code == slot.code
    and @count == members.size
    and (any member in members { @is_root == member.entry.error.causes.is_empty() })
    and (every member in members {
      any message in @messages { message.value == member.entry.error.message }
    })
    and (every member in members {
      any stack in @stacks { stack.value.is_made_of(member.entry.error.frames) }
    })
    and frames_in(@stacks) == members.sum(member => member.entry.error.frames.size)
}

fn Group.of(slot: Slot, members: [Member], joining: Joining) -> Group {
  // Grouping never joins different codes.
  proved require every member in members { member.entry.error.code == slot.code }
  require not members.is_empty()
  claim result.stands_for(slot, members)

  messages = tally(members.map(member => member.entry.error.message))
  pattern = common_pattern(slot.code, messages, joining)
  Group {
    depth: slot.depth,
    code: slot.code,
    is_root: members[0].entry.error.causes.is_empty(),
    count: members.size,
    messages,
    pattern,
    fields: fields_of(members),
    stacks: stacks_of(members),
    hints: tally(members.flat_map(member => Set.of(member.entry.error.hints).keys())),
  }
}

// The names are in the order they were first seen.
fn fields_of(members: [Member]) -> List<FieldValues> {
  fields = members.flat_map(member => Set.of(member.entry.error.fields).keys())
  fields
    .group_by(field => field.name)
    .map((name, named) => FieldValues { name, values: tally(named.map(field => field.value)) })
}

fn stacks_of(members: [Member]) -> List<Counted<Stack>> {
  claim result.sum(stack => stack.count) == members.size
  claim every stack in result { stack.count > 0 }
  claim frames_in(result) == members.sum(member => member.entry.error.frames.size)

  // Each error has a stack with all its frames, and a stack counts no errors that have others.
  claim every member in members {
    any stack in result { stack.value.is_made_of(member.entry.error.frames) }
  }

  claim every stack in result {
    stack.count == members.count(member => {
      stack.value.is_made_of(member.entry.error.frames)
        and stack.value.shared_count == common_ending(member.entry.error.frames, member.enclosing)
    })
  }

  traces = members.map(member => Trace(member.entry.error.frames, member.enclosing))
  rows = tally(traces)
  proof weights_add_up(traces, rows, trace => trace.frames.size)
  stacks = rows.map(row => Counted { value: row.value.stack(), count: row.count })
  prove every at, stack in stacks {
    stack.value.frames.size + stack.value.shared_count == rows[at].value.frames.size
  }

  prove frames_in(stacks) == rows.sum(row => row.count * row.value.frames.size)
  prove traces.sum(trace => trace.frames.size)
    == members.sum(member => member.entry.error.frames.size)
  stacks
}
