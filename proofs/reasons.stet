// Why grouping root causes by their shapes puts each in one reason, with its whole count.

part of reasons

spec fn stands_for(reason: Reason, splits: [Split]) -> Bool {
  (every split in splits { is_variant_of(reason, cause_of(split)) })
    and every root in reason.root_causes {
      root.count == splits.count(split => cause_of(split) == root.value) > 0
    }
}

proof fn shapes_stay_distinct(
  by_shape: Map<Shape, List<Split>>,
  groups: [MapEntry<Shape, List<Split>>],
) {
  require is_permutation(groups, by_shape.entry_list())
  claim every at, group in groups {
    every earlier in 0..at { groups[earlier].key != group.key }
  }
}

proof fn shapes_make_reasons(
  occurrences: [RootCause],
  splits: [Split],
  groups: [MapEntry<Shape, List<Split>>],
  reasons: [Reason],
) {
  require splits.size == occurrences.size, reasons.size == groups.size
  require every at, split in splits { cause_of(split) == occurrences[at] }
  require every a in splits {
    every b in splits {
      if cause_of(a) == cause_of(b) { a.shape == b.shape }
    }
  }

  require every group in groups {
    identical(group.value, splits.filter(split => split.shape == group.key))
  }

  require every at, group in groups {
    every earlier in 0..at { groups[earlier].key != group.key }
  }

  require every at, group in groups { stands_for(reasons[at], group.value) }
  claim are_apart(reasons)
  claim every reason in reasons {
    every root in reason.root_causes {
      root.count == occurrences.count(cause => cause == root.value) > 0
    }
  }
}

pub proof fn counts_agree(
  occurrences: [RootCause],
  roots: [Counted<RootCause>],
  reasons: [Reason],
) {
  require every cause in occurrences {
    any root in roots { root.value == cause }
  }

  require every root in roots {
    root.count == occurrences.count(cause => cause == root.value) > 0
  }

  require every cause in occurrences {
    any reason in reasons { is_variant_of(reason, cause) }
  }

  require every reason in reasons {
    every root in reason.root_causes {
      root.count == occurrences.count(cause => cause == root.value) > 0
    }
  }

  claim are_made_of(reasons, roots)
}
