// Decides which errors belong together, and the order of their groups.
//
// Errors match if they have the same code and the same origin, either all or none of them are root
// causes, and the errors that enclose them match too. Their own messages may differ, since a
// wrapper usually names its task.

part proofs/matching

import ./records { RootCause }
import ./walk { Entry, is_forest, listed_under }

// Where an error comes from. That's a single root cause if everything beneath it leads to the same
// one, however many wrappers are in between. Otherwise it's the numbers of its causes' origins.
type Origin = single(RootCause) | several(List<Size>)

// What the errors in a group have in common. `parent` is the number of the enclosing group.
data Likeness { parent: Size?, code: Text, is_root: Bool, origin: Size }

// Returns the position of each entry's group in the report.
pub fn places(entries: [Entry]) -> List<Size> {
  proved require is_forest(entries)

  origins = origins_of(entries)
  var known = Map<Likeness, Size>(), groups = List<Size>()
  for at, entry in entries {
    groups.push(number_of(edit known, Likeness {
      parent: entry.parent.map(parent => groups[parent]),
      code: entry.error.code,
      is_root: entry.error.causes.is_empty(),
      origin: origins[at],
    }))
  }

  var sizes = List.filled(known.size, 0)
  for group in groups { sizes[group] += 1 }

  positions = positions_of(known.keys().map(likeness => likeness.parent), sizes)
  groups.map(group => positions[group])
}

// Returns a number for each entry, which is the same for those with the same origin.
fn origins_of(entries: [Entry]) -> List<Size> {
  proved require is_forest(entries)
  claim tells_root_causes_apart(entries, result)

  var known = Map<Origin, Size>(), origins = List<Size>.filled(entries.size, 0)
  var beneath = List.filled(entries.size, List<Size>())

  // An error's causes come after it, so going backward finds their origins first.
  for at, entry in reverse entries {
    invariant origins.size == entries.size and beneath.size == entries.size and is_numbering(known)
    invariant every done in at..entries.size {
      names_origin(known, origins[done], entries[done].error)
    }

    invariant every left in 0..at {
      every origin in beneath[left] {
        any done in at..entries.size { entries[done].parent == left and origins[done] == origin }
      }
    }

    invariant every done in at..entries.size {
      if entries[done].parent is some(parent) and parent < at { beneath[parent].has(origins[done]) }
    }

    var distinct = replace(edit beneath[at], [])
    distinct.sort()
    distinct.dedup()
    proof causes_are_listed(entries, at)
    prove every origin in distinct {
      any inner in entry.error.causes { names_origin(known, origin, inner) }
    }

    prove every inner in entry.error.causes {
      any origin in distinct { names_origin(known, origin, inner) }
    }

    prove every cause: RootCause {
      entry.error.causes.is_empty()
        or entry.error.leads_only_to(cause)
          == (distinct.size == 1 and known.get(:single(cause)) == distinct[0])
    } by {
      if not entry.error.causes.is_empty() {
        one_origin_beneath(known, entry.error, distinct, cause)
      }
    }

    origins[at] = if entry.error.root_cause() is some(cause) {
      number_of(edit known, :single(cause))
    } else if distinct is [only] {
      only
    } else {
      number_of(edit known, :several(distinct))
    }

    prove names_origin(known, origins[at], entry.error)

    if entry.parent is some(parent) { beneath[parent].push(origins[at]) }
  }

  origins
}

// Puts each group just before the groups of its causes. Among siblings the largest comes first, and
// ties stay in the order they were first seen.
fn positions_of(parents: [Size?], sizes: [Int]) -> List<Size> {
  var pending = List<Size>(), children = List.filled(parents.size, List<Size>())

  // These lists are used as stacks, so they're filled in the opposite order.
  largest_first =
    List<Size>.filled_by(parents.size, group => group).sorted_by(group => -sizes[group])
  for group in reverse largest_first {
    if parents[group] is some(parent) { children[parent].push(group) } else { pending.push(group) }
  }

  var positions = List<Size>.filled(parents.size, 0), next = 0
  while pending.pop() is some(group) {
    positions[group] = next
    next += 1
    pending.extend(children[group])
  }

  positions
}

// Numbers distinct values from 0, in the order they're first seen.
fn number_of<T: Key + Copy + Owned>(edit known: Map<T, Size>, value: T) -> Size {
  proved require is_numbering(known)
  claim is_numbering(known) and result < known.size and known.get(value) == result
  claim known.keys() == (old known).keys() + if (old known).has(value) { [] } else { [value] }
  claim every other: T { other == value or known.get(other) == (old known).get(other) }
  claim every other: T { other == value or known.get(other) != result }
  claim result == ((old known).get(value) else (old known).size)

  next = known.size
  known.get_or_insert(value, next)
}
