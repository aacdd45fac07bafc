// From the places of errors to what a caller sees in the groups.

part of proved

proof fn groups_are_nested(all: [Group], entries: [Entry], places: [Size]) {
  require is_forest(entries), are_filled(all, entries, places), matching.are_nested(entries, places)
  claim every at, entry in entries {
    if entry.parent is some(parent) { is_beneath(all, places[at], places[parent]) }
  }
}

proof fn outermost_are_grouped(
  all: [Group],
  entries: [Entry],
  places: [Size],
  failures: [Failure],
  ids: ReasonIds,
) {
  require is_forest(entries), listed_under(entries, none) == failures
  require are_filled(all, entries, places), are_matched(entries, places, ids)
  claim every failure in failures {
    every reason: ReasonId {
      if leads_only_to(failure, reason, ids) {
        any group in all { is_group_of(group, failures, failure, reason, ids) }
      }
    }
  }

  walk.causes_are_listed(entries, none)
  prove every at, entry in entries {
    every reason: ReasonId {
      if entry.parent is none and leads_only_to(entry.error, reason, ids) {
        is_group_of(all[places[at]], failures, entry.error, reason, ids)
      }
    }
  } by {
    if entry.parent is none and leads_only_to(entry.error, reason, ids) {
      counts_agree(
        entries,
        places,
        places[at],
        other => is_parallel(other, entry.error, reason, ids),
      )
    }
  }
}

// If a place has just the chosen ones of the outermost errors, it has as many as were chosen.
proof fn counts_agree(
  entries: [Entry],
  places: [Size],
  place: Size,
  is_chosen: fn(Failure) -> Bool,
) {
  require places.size == entries.size
  require every at, entry in entries {
    (places[at] == place) == (entry.parent is none and is_chosen(entry.error))
  }

  claim places.count_of(place) == listed_under(entries, none).count(is_chosen)
  decreases entries.size

  if entries.size > 0 {
    counts_agree(entries[..entries.size - 1], places[..places.size - 1], place, is_chosen)
  }
}
