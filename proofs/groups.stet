// Why merging errors into groups loses none of them.

part of groups

proof fn totals_hold(
  entries: [Entry],
  members: [Member],
  by_slot: Map<Slot, List<Member>>,
  slots: [MapEntry<Slot, List<Member>>],
  groups: [Group],
) {
  require is_partition(entries, members, by_slot, slots), groups.size == slots.size
  require every at, slot in slots { groups[at].stands_for(slot.key, slot.value) }
  claim groups.sum(group => if group.depth == 0 { group.count } else { 0 })
    == entries.count(entry => entry.depth == 0)
  claim groups.sum(group => group.count) == entries.size
  claim every code: Text {
    groups.sum(group => if group.code == code { group.count } else { 0 })
      == entries.count(entry => entry.error.code == code)
  }

  claim groups.sum(group => frames_in(group.stacks))
    == entries.sum(entry => entry.error.frames.size)

  counts_add_up(entries, members, by_slot, slots, groups, (depth, _) => depth == 0)
  counts_add_up(entries, members, by_slot, slots, groups, (_, _) => true)
  prove every code: Text {
    groups.sum(group => if group.code == code { group.count } else { 0 })
      == entries.count(entry => entry.error.code == code)
  } by {
    counts_add_up(entries, members, by_slot, slots, groups, (_, other) => other == code)
  }

  adds_up(
    entries,
    members,
    by_slot,
    slots,
    groups,
    entry => entry.error.frames.size,
    group => frames_in(group.stacks),
  )
}

// The members are the entries, and `slots` is what grouping them gives, in any order.
spec fn is_partition(
  entries: [Entry],
  members: [Member],
  by_slot: Map<Slot, List<Member>>,
  slots: [MapEntry<Slot, List<Member>>],
) -> Bool {
  members.size == entries.size
    and (every at, member in members { member.entry == entries[at] })
    and (every member in members { by_slot.has(member.slot()) })
    and (every slot, found in by_slot {
      identical(found, members.filter(member => member.slot() == slot))
    })
    and is_permutation(slots, by_slot.entry_list())
}

// Choosing groups by their depth and code finds as many errors as choosing the errors does.
proof fn counts_add_up(
  entries: [Entry],
  members: [Member],
  by_slot: Map<Slot, List<Member>>,
  slots: [MapEntry<Slot, List<Member>>],
  groups: [Group],
  is_chosen: fn(Size, Text) -> Bool,
) {
  require is_partition(entries, members, by_slot, slots), groups.size == slots.size
  require every at, slot in slots { groups[at].stands_for(slot.key, slot.value) }
  claim groups.sum(group => if is_chosen(group.depth, group.code) { group.count } else { 0 })
    == entries.count(entry => is_chosen(entry.depth, entry.error.code))

  adds_up(
    entries,
    members,
    by_slot,
    slots,
    groups,
    entry => if is_chosen(entry.depth, entry.error.code) { 1 } else { 0 },
    group => if is_chosen(group.depth, group.code) { group.count } else { 0 },
  )
}

// If each group's total is the sum of its members' weights, the totals add up to all the weights.
proof fn adds_up(
  entries: [Entry],
  members: [Member],
  by_slot: Map<Slot, List<Member>>,
  slots: [MapEntry<Slot, List<Member>>],
  groups: [Group],
  weight: fn(Entry) -> Int,
  total: fn(Group) -> Int,
) {
  require is_partition(entries, members, by_slot, slots), groups.size == slots.size
  require every at, slot in slots {
    total(groups[at]) == slot.value.sum(member => weight(member.entry))
  }

  claim groups.sum(total) == entries.sum(weight)

  sum_by_groups(members, member => member.slot(), by_slot, member => weight(member.entry))
  permutation_sum(
    slots,
    by_slot.entry_list(),
    slot => slot.value.sum(member => weight(member.entry)),
  )
  prove groups.sum(total) == slots.sum(slot => slot.value.sum(member => weight(member.entry)))
  prove members.sum(member => weight(member.entry)) == entries.sum(weight)
}

// No place is skipped and none has two slots, so sorting puts each slot at its place.
proof fn slots_are_places(
  entries: [Entry],
  places: [Size],
  members: [Member],
  by_slot: Map<Slot, List<Member>>,
  slots: [MapEntry<Slot, List<Member>>],
  ids: ReasonIds,
) {
  require is_partition(entries, members, by_slot, slots), places.size == entries.size
  require every at, member in members { member.place == places[at] }
  require every _, found in by_slot { found.size > 0 }
  require matching.are_matched(entries, places, ids), matching.are_nested(entries, places)
  require every place in places {
    every earlier in 0..place { places.has(earlier) }
  }

  require every at in 1..slots.size { slots[at - 1].key.place <= slots[at].key.place }
  claim every at, slot in slots { slot.key.place == at }
  claim every member in members {
    member.place < slots.size and slots[member.place].key == member.slot()
  }

  keys = slots.map(slot => slot.key.place)
  prove every slot in slots {
    any member in members { member.slot() == slot.key }
  }

  prove every at in 1..slots.size { slots[at - 1].key != slots[at].key }
  prove every at in 1..slots.size { keys[at - 1] < keys[at] }
  prove every key in keys { places.has(key) }
  prove every place in places { keys.has(place) }
  counts_from_zero(keys, keys.size)
}

proof fn counts_from_zero(keys: [Size], count: Int) {
  require 0 <= count <= keys.size
  require every at in 1..keys.size { keys[at - 1] < keys[at] }
  require every key in keys {
    every earlier in 0..key { keys.has(earlier) }
  }

  claim every at in 0..count { keys[at] == at }

  if count > 0 { counts_from_zero(keys, count - 1) }
}

proof fn groups_are_filled(
  entries: [Entry],
  places: [Size],
  members: [Member],
  by_slot: Map<Slot, List<Member>>,
  slots: [MapEntry<Slot, List<Member>>],
  groups: [Group],
  ids: ReasonIds,
) {
  require is_partition(entries, members, by_slot, slots), places.size == entries.size
  require every at, member in members { member.place == places[at] }
  require matching.are_matched(entries, places, ids), groups.size == slots.size
  require every at, slot in slots {
    slot.key.place == at and groups[at].stands_for(slot.key, slot.value)
  }

  require every member in members {
    member.place < slots.size and slots[member.place].key == member.slot()
  }

  claim are_filled(groups, entries, places)

  prove every slot in slots {
    identical(slot.value, members.filter(member => member.slot() == slot.key))
  }

  prove every member in members { slots[member.place].value.has(member) }
  prove every at, slot in slots {
    every member in slot.value { members.has(member) and member.place == at }
  }

  prove every place, slot in slots { slot.value.size == places.count_of(place) }
}
