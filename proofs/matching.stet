// Why matching errors get one place, beneath the place of the errors that enclose them.

part of matching

// The keys are numbered from 0, in order.
spec fn is_numbering<T: Key + Copy + Owned>(known: Map<T, Size>) -> Bool {
  every at, entry in known.entry_list() { entry.value == at }
}

// The number is a single reason's exactly if the error leads only to that one.
spec fn names_origin(
  known: Map<Origin, Size>,
  origin: Int,
  error: records.Failure,
  ids: ReasonIds,
) -> Bool {
  origin < known.size and every reason: ReasonId {
    leads_only_to(error, reason, ids) == (known.get(:single(reason)) == origin)
  }
}

spec fn tells_reasons_apart(entries: [Entry], origins: [Size], ids: ReasonIds) -> Bool {
  origins.size == entries.size and every a in 0..entries.size {
    every b in 0..entries.size {
      every reason: ReasonId {
        if leads_only_to(entries[a].error, reason, ids) {
          (origins[a] == origins[b]) == leads_only_to(entries[b].error, reason, ids)
        }
      }
    }
  }
}

// For each entry before `at`, `beneath` has the origins of those of its causes that are from `at`
// on.
spec fn holds_origins_from(
  beneath: [List<Size>],
  entries: [Entry],
  origins: [Size],
  at: Int,
) -> Bool {
  beneath.size == entries.size
    and origins.size == entries.size
    and 0 <= at <= entries.size
    and (every left in 0..at {
      every origin in beneath[left] {
        any done in at..entries.size { entries[done].parent == left and origins[done] == origin }
      }
    })
    and every done in at..entries.size {
      if entries[done].parent is some(parent) and parent < at { beneath[parent].has(origins[done]) }
    }
}

// A wrapper leads only to a reason if that's the one origin that its causes have.
proof fn origins_beneath(
  known: Map<Origin, Size>,
  entries: [Entry],
  origins: [Size],
  at: Int,
  distinct: [Size],
  ids: ReasonIds,
) {
  require is_forest(entries), origins.size == entries.size, 0 <= at < entries.size
  require distinct.size < 2 or distinct[0] != distinct[1]
  require every done in at + 1..entries.size {
    names_origin(known, origins[done], entries[done].error, ids)
  }

  require every origin in distinct {
    any done in at + 1..entries.size { entries[done].parent == at and origins[done] == origin }
  }

  require every done in at + 1..entries.size {
    if entries[done].parent == at { distinct.has(origins[done]) }
  }

  claim every origin in distinct { origin < known.size }
  claim every reason: ReasonId {
    entries[at].error.causes.is_empty()
      or leads_only_to(entries[at].error, reason, ids)
        == (distinct.size == 1 and known.get(:single(reason)) == distinct[0])
  }

  causes_are_listed(entries, at)
}

spec fn GroupKey.describes(self, entry: Entry, origin: Size, groups: [Size]) -> Bool {
  @parent == enclosing_place(entry, groups)
    and @code == entry.error.code
    and @is_root == entry.error.causes.is_empty()
    and @origin == origin
}

spec fn parents_come_first(parents: [Size?]) -> Bool {
  every group, link in parents {
    if link is some(parent) { parent < group }
  }
}

// How many groups enclose this one.
spec fn level(parents: [Size?], group: Int) -> Int {
  decreases max(group, 0)

  if 0 <= group < parents.size and parents[group] is some(parent) and parent < group {
    level(parents, parent) + 1
  } else {
    0
  }
}

proof fn levels_are_depths(entries: [Entry], groups: [Size], parents: [Size?], count: Int) {
  require is_forest(entries),
    parents_come_first(parents),
    0 <= count <= entries.size,
    groups.size == entries.size
  require every at, group in groups {
    group < parents.size and parents[group] == enclosing_place(entries[at], groups)
  }

  claim every at in 0..count { level(parents, groups[at]) == entries[at].depth }

  if count > 0 { levels_are_depths(entries, groups, parents, count - 1) }
}

spec fn is_beneath_its_parent(parents: [Size?], positions: [Size], group: Int) -> Bool {
  positions.size == parents.size
    and 0 <= group < parents.size
    and if parents[group] is some(parent) {
      parent < group
        and positions[parent] < positions[group]
        and every other, position in positions {
          if positions[parent] < position < positions[group] {
            level(parents, other) >= level(parents, group)
          }
        }
    }
}

// The list has those of the chosen groups that are children of this parent.
spec fn holds_children(list: [Size], parents: [Size?], parent: Int?, chosen: [Size]) -> Bool {
  (every child in list { child < parents.size and parents[child] == parent })
    and every child in 0..parents.size {
      list.count_of(child) == if parents[child] == parent { chosen.count_of(child) } else { 0 }
    }
}

// Whether the group's parent has been placed, if it has one.
spec fn is_ready(parents: [Size?], is_placed: [Bool], group: Int) -> Bool {
  0 <= group < parents.size
    and if parents[group] is some(parent) { parent < is_placed.size and is_placed[parent] }
}

// The groups that have been placed are those in `order`, and their parents have been placed too.
spec fn are_placed(parents: [Size?], is_placed: [Bool], positions: [Size], order: [Size]) -> Bool {
  positions.size == parents.size
    and is_placed.size == parents.size
    and order.size == is_placed.count(placed => placed)
    and (every at, done in order {
      done < parents.size and is_placed[done] and positions[done] == at
    })
    and every done in 0..parents.size {
      if is_placed[done] {
        positions[done] < order.size
          and order[positions[done]] == done
          and is_ready(parents, is_placed, done)
      }
    }
}

// The stack has each group that's ready to be placed, once, with the deepest on top.
spec fn holds_ready_groups(pending: [Size], parents: [Size?], is_placed: [Bool]) -> Bool {
  is_placed.size == parents.size
    and (every left in pending { left < parents.size })
    and (every group in 0..parents.size {
      pending.count_of(group)
        == if not is_placed[group] and is_ready(parents, is_placed, group) { 1 } else { 0 }
    })
    and every a in 0..pending.size {
      every b in 0..a { level(parents, pending[b]) <= level(parents, pending[a]) }
    }
}

// The group's parent comes before this position, with nothing shallower than the group in between.
spec fn could_go_at(
  parents: [Size?],
  positions: [Size],
  order: [Size],
  group: Int,
  at: Int,
) -> Bool {
  0 <= group < parents.size
    and at <= order.size
    and if parents[group] is some(parent) {
      parent < positions.size
        and positions[parent] < at
        and every between in positions[parent] + 1..at {
          level(parents, order[between]) >= level(parents, group)
        }
    }
}

proof fn all_are_placed(parents: [Size?], is_placed: [Bool], count: Int) {
  require parents_come_first(parents), 0 <= count <= parents.size, is_placed.size == parents.size
  require every group in 0..parents.size {
    if is_ready(parents, is_placed, group) { is_placed[group] }
  }

  claim every group in 0..count { is_placed[group] }

  if count > 0 { all_are_placed(parents, is_placed, count - 1) }
}
