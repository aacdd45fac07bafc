// Merges matching errors into groups.

import ./matching
import ./tally { Counted, tally }
import ./walk { Entry }

// Some errors that match. In a list of groups, each is followed by the groups of its errors'
// causes, whose depth is one more.
pub type Group {
  pub readonly depth: Size,  // This is 0 for the failures that were supplied.
  pub readonly code: Text,
  pub readonly is_root: Bool,  // Whether its errors are root causes.
  pub readonly count: Size,
  pub readonly messages: List<Counted<Text>>,
}
  claim @count > 0
  claim @messages.sum(message => message.count) == @count

// Identifies a group. The place alone would do, but having the rest here means that no slip in
// working it out could join two codes or two levels.
data Slot { place: Size, depth: Size, code: Text }

data Member { entry: Entry, place: Size }

fn Member.slot(self) -> Slot {
  Slot { place: @place, depth: @entry.depth, code: @entry.error.code }
}

// Returns the groups in the order of the report.
pub fn merge(entries: [Entry]) -> List<Group> {
  claim result.sum(group => if group.depth == 0 { group.count } else { 0 })
    == entries.count(entry => entry.depth == 0)
  claim every code: Text {
    result.sum(group => if group.code == code { group.count } else { 0 })
      == entries.count(entry => entry.error.code == code)
  }

  places = matching.places(entries)
  members = List.filled_by(entries.size, at => Member { entry: entries[at], place: places[at] })
  by_slot = members.group_by(member => member.slot())
  var slots = by_slot.entry_list()
  slots.sort_by_int(slot => slot.key.place)
  groups = slots.map(slot => Group.of(slot.key, slot.value))

  prove every slot in slots {
    every member in slot.value { member.slot() == slot.key }
  }

  prove groups.sum(group => if group.depth == 0 { group.count } else { 0 })
      == entries.count(entry => entry.depth == 0) by {
    adds_up(
      entries,
      members,
      by_slot,
      slots,
      groups,
      entry => if entry.depth == 0 { 1 } else { 0 },
      group => if group.depth == 0 { group.count } else { 0 },
    )
  }

  prove every code: Text {
    groups.sum(group => if group.code == code { group.count } else { 0 })
      == entries.count(entry => entry.error.code == code)
  } by {
    adds_up(
      entries,
      members,
      by_slot,
      slots,
      groups,
      entry => if entry.error.code == code { 1 } else { 0 },
      group => if group.code == code { group.count } else { 0 },
    )
  }

  groups
}

fn Group.of(slot: Slot, members: [Member]) -> Group {
  // Grouping never joins different codes.
  proved require every member in members { member.entry.error.code == slot.code }
  require not members.is_empty()
  claim result.depth == slot.depth and result.code == slot.code and result.count == members.size

  Group {
    depth: slot.depth,
    code: slot.code,
    is_root: members[0].entry.error.causes.is_empty(),
    count: members.size,
    messages: tally(members.map(member => member.entry.error.message)),
  }
}

// If each group's total is the sum of its members' weights, the totals add up to all the weights.
proof fn adds_up(
  entries: [Entry],
  members: [Member],
  by_slot: Map<Slot, List<Member>>,
  slots: [MapEntry<Slot, List<Member>>],
  groups: [Group],
  weight: fn(Entry) -> Int,
  total: fn(Group) -> Int,
) {
  require members.size == entries.size, every at, member in members { member.entry == entries[at] }
  require every member in members { by_slot.has(member.slot()) }
  require every slot, found in by_slot {
    identical(found, members.filter(member => member.slot() == slot))
  }

  require is_permutation(slots, by_slot.entry_list()), groups.size == slots.size
  require every at, slot in slots {
    total(groups[at]) == slot.value.sum(member => weight(member.entry))
  }

  claim groups.sum(total) == entries.sum(weight)

  sum_by_groups(members, member => member.slot(), by_slot, member => weight(member.entry))
  permutation_sum(
    slots,
    by_slot.entry_list(),
    slot => slot.value.sum(member => weight(member.entry)),
  )
  prove groups.sum(total) == slots.sum(slot => slot.value.sum(member => weight(member.entry)))
  prove members.sum(member => weight(member.entry)) == entries.sum(weight)
}
