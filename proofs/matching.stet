// Why matching errors get one place, beneath the place of the errors that enclose them.

part of matching

// The keys are numbered from 0, in order.
spec fn is_numbering<T: Key + Copy + Owned>(known: Map<T, Size>) -> Bool {
  every at, entry in known.entry_list() { entry.value == at }
}

// The number is a single root cause's exactly if the error leads only to that one.
spec fn names_origin(known: Map<Origin, Size>, origin: Int, error: records.Failure) -> Bool {
  origin < known.size and every cause: RootCause {
    error.leads_only_to(cause) == (known.get(:single(cause)) == origin)
  }
}

spec fn tells_root_causes_apart(entries: [Entry], origins: [Size]) -> Bool {
  origins.size == entries.size and every a in 0..entries.size {
    every b in 0..entries.size {
      every cause: RootCause {
        if entries[a].error.leads_only_to(cause) {
          (origins[a] == origins[b]) == entries[b].error.leads_only_to(cause)
        }
      }
    }
  }
}

proof fn causes_are_listed(entries: [Entry], parent: Int) {
  claim every entry in entries {
    if entry.parent == parent { listed_under(entries, parent).has(entry.error) }
  }

  claim every error in listed_under(entries, parent) {
    any entry in entries { entry.parent == parent and entry.error == error }
  }

  decreases entries.size

  if entries.size > 0 { causes_are_listed(entries[..entries.size - 1], parent) }
}

proof fn one_origin_beneath(
  known: Map<Origin, Size>,
  error: records.Failure,
  distinct: [Size],
  cause: RootCause,
) {
  require not error.causes.is_empty(), distinct.size < 2 or distinct[0] != distinct[1]
  require every origin in distinct {
    any inner in error.causes { names_origin(known, origin, inner) }
  }

  require every inner in error.causes {
    any origin in distinct { names_origin(known, origin, inner) }
  }

  claim error.leads_only_to(cause)
    == (distinct.size == 1 and known.get(:single(cause)) == distinct[0])

  prove any origin in distinct { names_origin(known, origin, error.causes[0]) }
  prove if error.leads_only_to(cause) {
    every origin in distinct { known.get(:single(cause)) == origin }
  }
}
