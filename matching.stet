// Decides which errors belong together, and the order of their groups.
//
// Errors match if they have the same code and the same origin, either all or none of them are root
// causes, and the errors that enclose them match too. Their own messages may differ, since a
// wrapper usually names its task. A root cause that isn't joined with others is a reason by itself.

part proofs/matching

import ./records { ReasonId, ReasonIds, leads_only_to }
import ./unions { NumberSet, Unions }
import ./walk { Entry, causes_are_listed, is_forest }

// Where an error comes from. That's a single reason if everything beneath it leads to the same one,
// however many wrappers are in between. Otherwise it's the set of its reasons' numbers.
type Origin = single(ReasonId) | several(NumberSet)

// What the errors in a group have in common. `parent` is the number of the enclosing group.
data GroupKey { parent: Size?, code: Text, is_root: Bool, origin: Size }

// If an error has one reason, then its place is shared by all its peers that have that reason, and
// by no other errors. Errors that aren't peers never share a place.
pub spec fn are_matched(entries: [Entry], places: [Size], ids: ReasonIds) -> Bool {
  places.size == entries.size and every a in 0..entries.size {
    every b in 0..entries.size {
      (if places[a] == places[b] { are_peers(entries[a], entries[b], places) })
        and every reason: ReasonId {
          if leads_only_to(entries[a].error, reason, ids)
              and are_peers(entries[a], entries[b], places) {
            (places[a] == places[b]) == leads_only_to(entries[b].error, reason, ids)
          }
        }
    }
  }
}

// They have one code, both or neither are root causes, and their enclosing errors share a place.
pub spec fn are_peers(a: Entry, b: Entry, places: [Size]) -> Bool {
  a.error.code == b.error.code
    and a.error.causes.is_empty() == b.error.causes.is_empty()
    and enclosing_place(a, places) == enclosing_place(b, places)
}

pub spec fn enclosing_place(entry: Entry, places: [Size]) -> Size? { places.get(try entry.parent) }

// An error's place comes after that of its enclosing error, and nothing in between is shallower
// than it is. Only errors of one depth share a place.
pub spec fn are_nested(entries: [Entry], places: [Size]) -> Bool {
  places.size == entries.size and every a in 0..entries.size {
    (if enclosing_place(entries[a], places) is some(outer) { outer < places[a] })
      and every b in 0..entries.size {
        (if places[a] == places[b] { entries[a].depth == entries[b].depth })
          and if enclosing_place(entries[a], places) is some(outer)
              and outer < places[b] < places[a] {
                entries[b].depth >= entries[a].depth
              }
      }
  }
}

// Returns the position of each entry's group in the report.
pub fn places(entries: [Entry], ids: ReasonIds) -> List<Size> {
  proved require is_forest(entries)
  claim result.size == entries.size
  claim are_matched(entries, result, ids)
  claim are_nested(entries, result)
  claim every place in result {
    every earlier in 0..place { result.has(earlier) }
  }

  origins = origins_of(entries, ids)
  var known = Map<GroupKey, Size>(), groups = List<Size>()
  for at, entry in entries {
    invariant groups.size == at and is_numbering(known)
    invariant every done in 0..at {
      groups[done] < known.size
        and known.keys()[groups[done]].describes(entries[done], origins[done], groups)
    }

    invariant every group in 0..known.size { groups.has(group) }
    invariant every group, key in known.keys() {
      if key.parent is some(parent) { parent < group }
    }

    groups.push(number_of(edit known, GroupKey {
      parent: entry.parent.map(parent => groups[parent]),
      code: entry.error.code,
      is_root: entry.error.causes.is_empty(),
      origin: origins[at],
    }))
  }

  var sizes = List.filled(known.size, 0)
  for at, group in groups {
    invariant sizes.size == known.size and every size in sizes { 0 <= size <= at }

    sizes[group] += 1
  }

  parents = known.keys().map(key => key.parent)
  positions = positions_of(parents, sizes)
  proof levels_are_depths(entries, groups, parents, entries.size)
  groups.map(group => positions[group])
}

// Returns a number for each entry, which is the same for those with the same origin.
fn origins_of(entries: [Entry], ids: ReasonIds) -> List<Size> {
  proved require is_forest(entries)
  claim tells_reasons_apart(entries, result, ids)

  var known = Map<Origin, Size>(), origins = List<Size>.filled(entries.size, 0)
  var beneath = List.filled(entries.size, List<Size>())
  var unions = Unions()

  // An error's causes come after it, so going backward finds their origins first.
  for at, entry in reverse entries {
    invariant every done in at..entries.size {
      names_origin(known, origins[done], entries[done].error, ids)
    }

    invariant holds_origins_from(beneath, entries, origins, at)

    var distinct = replace(edit beneath[at], [])
    distinct.sort()
    distinct.dedup()
    proof origins_beneath(known, entries, origins, at, distinct, ids)

    origins[at] = if entry.error.root_cause() is some(cause) {
      number_of(edit known, :single(ids.of(cause)))
    } else if distinct is [only] {
      only
    } else {
      roots = unions.of(distinct.map(origin => reasons_of(known, origin)))
      number_of(edit known, :several(roots))
    }

    if entry.parent is some(parent) { beneath[parent].push(origins[at]) }
  }

  origins
}

fn reasons_of(known: Map<Origin, Size>, origin: Size) -> NumberSet {
  require origin < known.size

  match known.key_at(origin) {
    :single(_) => :one(origin)
    :several(roots) => roots
  }
}

// Puts each group just before the groups of its causes. Among siblings the largest comes first, and
// ties stay in the order they were first seen.
fn positions_of(parents: [Size?], sizes: [Int]) -> List<Size> {
  proved require sizes.size == parents.size and every size in sizes { size >= 0 }
  proved require parents_come_first(parents)
  claim result.size == parents.size
  claim every group, position in result {
    position < result.size and is_beneath_its_parent(parents, result, group)
  }

  claim every a, position in result {
    every b in 0..a { result[b] != position }
  }

  claim every position in 0..result.size { result.has(position) }

  var pending = List<Size>(), children = List.filled(parents.size, List<Size>())

  // These lists are used as stacks, so they're filled in the opposite order.
  largest_first =
    List<Size>.filled_by(parents.size, group => group).sorted_by(group => -sizes[group])
  prove every group in 0..parents.size { largest_first.count_of(group) == 1 }
  for at, group in reverse largest_first {
    invariant holds_children(pending, parents, none, largest_first[at..])
    invariant every parent, list in children {
      holds_children(list, parents, parent, largest_first[at..])
    }

    if parents[group] is some(parent) { children[parent].push(group) } else { pending.push(group) }
  }

  var positions = List<Size>.filled(parents.size, 0)
  spec var order = List<Size>(), is_placed = List.filled(parents.size, false)
  for next in 0..parents.size {
    invariant next == order.size and are_placed(parents, is_placed, positions, order)
    invariant holds_ready_groups(pending, parents, is_placed)
    invariant every left in pending { could_go_at(parents, positions, order, left, next) }
    invariant every at, done in order { could_go_at(parents, positions, order, done, at) }

    if pending.is_empty() {
      proof all_are_placed(parents, is_placed, parents.size)
    }

    group = pending.pop() else never
    prove not is_placed[group] and is_ready(parents, is_placed, group)
    prove every left in pending {
      is_ready(parents, is_placed, left) and level(parents, left) <= level(parents, group)
    }

    prove every child in children[group] {
      child < parents.size
        and parents[child] == group
        and level(parents, child) == level(parents, group) + 1
    }

    positions[group] = next
    pending.extend(children[group])
    spec order = order + [group]
    spec is_placed = is_placed.with_item_at(group, true)
  }

  prove every group in 0..parents.size { is_placed[group] }
  positions
}

// Numbers distinct values from 0, in the order they're first seen.
fn number_of<T: Key + Copy + Owned>(edit known: Map<T, Size>, value: T) -> Size {
  proved require is_numbering(known)
  claim is_numbering(known) and result < known.size and known.get(value) == result
  claim known.keys() == (old known).keys() + if (old known).has(value) { [] } else { [value] }
  claim every other: T { other == value or known.get(other) == (old known).get(other) }
  claim every other: T { other == value or known.get(other) != result }
  claim result == ((old known).get(value) else (old known).size)

  next = known.size
  known.get_or_insert(value, next)
}
