// Why grouping root causes by their shapes puts each in one reason, with its whole count.

part of reasons

spec fn stands_for(reason: Reason, splits: [Split]) -> Bool {
  (every split in splits { is_variant_of(reason, cause_of(split)) })
    and every root in reason.root_causes {
      root.count == splits.count(split => cause_of(split) == root.value) > 0
    }
}

proof fn shapes_stay_distinct(
  by_shape: Map<Shape, List<Split>>,
  groups: [MapEntry<Shape, List<Split>>],
) {
  require is_permutation(groups, by_shape.entry_list())
  claim every at, group in groups {
    every earlier in 0..at { groups[earlier].key != group.key }
  }
}

proof fn shapes_make_reasons(
  occurrences: [RootCause],
  splits: [Split],
  groups: [MapEntry<Shape, List<Split>>],
  reasons: [Reason],
) {
  require splits.size == occurrences.size, reasons.size == groups.size
  require every at, split in splits { cause_of(split) == occurrences[at] }
  require every a in splits {
    every b in splits {
      if cause_of(a) == cause_of(b) { a.shape == b.shape }
    }
  }

  require every group in groups {
    identical(group.value, splits.filter(split => split.shape == group.key))
  }

  require every at, group in groups {
    every earlier in 0..at { groups[earlier].key != group.key }
  }

  require every at, group in groups { stands_for(reasons[at], group.value) }
  claim are_apart(reasons)
  claim every reason in reasons {
    every root in reason.root_causes {
      root.count == occurrences.count(cause => cause == root.value) > 0
    }
  }

  prove every at, reason in reasons {
    every root in reason.root_causes {
      has_shape(root.value, groups[at].key, splits)
        and root.count == occurrences.count(cause => cause == root.value)
    }
  } by {
    group_has_them_all(occurrences, splits, groups[at].key, groups[at].value, root.value)
  }
}

// The root cause occurs, and always with this shape.
spec fn has_shape(cause: RootCause, shape: Shape, splits: [Split]) -> Bool {
  (any split in splits { cause_of(split) == cause }) and every split in splits {
    if cause_of(split) == cause { split.shape == shape }
  }
}

proof fn group_has_them_all(
  occurrences: [RootCause],
  splits: [Split],
  shape: Shape,
  group: [Split],
  cause: RootCause,
) {
  require splits.size == occurrences.size
  require every at, split in splits { cause_of(split) == occurrences[at] }
  require every a in splits {
    every b in splits {
      if cause_of(a) == cause_of(b) { a.shape == b.shape }
    }
  }

  require identical(group, splits.filter(split => split.shape == shape))
  require group.count(split => cause_of(split) == cause) > 0
  claim has_shape(cause, shape, splits)
  claim group.count(split => cause_of(split) == cause) == occurrences.count(other => other == cause)

  prove any split in group { cause_of(split) == cause }
  prove has_shape(cause, shape, splits)
  prove group.count(split => cause_of(split) == cause)
    == splits.count(split => cause_of(split) == cause)
}

pub proof fn counts_agree(
  occurrences: [RootCause],
  roots: [Counted<RootCause>],
  reasons: [Reason],
) {
  require every cause in occurrences {
    any root in roots { root.value == cause }
  }

  require every root in roots {
    root.count == occurrences.count(cause => cause == root.value) > 0
  }

  require every cause in occurrences {
    any reason in reasons { is_variant_of(reason, cause) }
  }

  require every reason in reasons {
    every root in reason.root_causes {
      root.count == occurrences.count(cause => cause == root.value) > 0
    }
  }

  claim are_made_of(reasons, roots)
}
