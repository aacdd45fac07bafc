// Lays trees of errors out as a list, so that no later step has to recurse. A chain of causes can
// then be deeper than the call stack.

import ./records { Failure, RootCause, all_errors }

// One error in a tree. `parent` is where its enclosing error is in the list.
pub data Entry { error: read Failure, parent: Size?, depth: Size }

// The errors that are listed as directly beneath this position, or for none, as outermost.
pub spec fn listed_under(entries: [Entry], parent: Int?) -> [Failure] {
  last = entries.last() else return []
  listed_under(entries[..entries.size - 1], parent)
    + if last.parent == parent { [last.error] } else { [] }
}

// Each entry comes after its parent and is one level deeper, and has just its causes beneath it.
pub spec fn is_forest(entries: [Entry]) -> Bool {
  (every at, entry in entries { entry.follows(entries, at) })
    and every at, entry in entries { listed_under(entries, at) == entry.error.causes }
}

pub spec fn Entry.follows(self, entries: [Entry], at: Int) -> Bool {
  if @parent is some(parent) {
    parent < at <= entries.size and @depth == entries[parent].depth + 1
  } else {
    @depth == 0
  }
}

// Lists every error, with each one before its causes.
pub fn flatten(failures: [Failure]) -> List<Entry> {
  claim result.map(entry => entry.error) == all_errors(failures)
  claim result.count(entry => entry.depth == 0) == failures.size
  claim is_forest(result) and listed_under(result, none) == failures

  var entries = List<Entry>(), pending = List<Entry>()
  push_reversed(edit pending, failures, none, 0)
  while pending.pop() is some(entry) {
    invariant errors_of(entries) + errors_left(pending) == all_errors(failures)
    invariant entries.count(done => done.depth == 0) + pending.count(left => left.depth == 0)
      == failures.size
    invariant every left in pending { left.depth <= entries.size }
    invariant every at, done in entries { done.follows(entries, at) }
    invariant every left in pending { left.follows(entries, entries.size) }
    invariant every parent: Size? {
      listed_under(entries, parent) + left_under(pending, parent)
        == if parent is some(at) {
          if at < entries.size { entries[at].error.causes[..] } else { [] }
        } else {
          failures
        }
    }

    // Each pass lists one error, so there are no more passes than errors. The measure is a looser
    // bound, which the brief check that `stet add` makes can follow.
    invariant entries.size <= all_errors(failures).size
    decreases Size.max_items() - entries.size

    push_reversed(edit pending, entry.error.causes, entries.size, entry.depth + 1)
    entries.push(entry)
  }

  entries
}

// Lists each root cause as many times as it occurs.
pub fn root_causes(entries: [Entry]) -> List<RootCause> {
  claim result.size == entries.count(entry => entry.error.causes.is_empty())
  claim every cause: RootCause {
    result.count(found => found == cause)
      == entries.count(entry => entry.error.is_instance_of(cause))
  }

  entries.filter_map(entry => entry.error.root_cause())
}

fn push_reversed(edit pending: List<Entry>, errors: [Failure], parent: Size?, depth: Size) {
  from errors

  claim errors_left(pending) == all_errors(errors) + errors_left(old pending)
  claim pending.count(left => left.depth == 0)
    == (old pending).count(left => left.depth == 0) + if depth == 0 { errors.size } else { 0 }
  claim pending.size == (old pending).size + errors.size and (old pending).is_prefix_of(pending)
  claim every added in pending[(old pending).size..] {
    added.depth == depth and added.parent == parent
  }

  claim every other: Size? {
    left_under(pending, other)
      == (if other == parent { errors } else { [] }) + left_under(old pending, other)
  }

  for error in reverse errors { pending.push(Entry { error, parent, depth }) }
}

// Written in the invariant itself, this map crashes the toolchain's sampling of claims.
spec fn errors_of(entries: [Entry]) -> [Failure] { entries.map(entry => entry.error) }

// The errors that will be listed by the time this stack is empty.
spec fn errors_left(pending: [Entry]) -> [Failure] {
  top = pending.last() else return []
  top.error.with_causes() + errors_left(pending[..pending.size - 1])
}

// The errors on this stack that will be listed directly beneath this position.
spec fn left_under(pending: [Entry], parent: Int?) -> [Failure] {
  top = pending.last() else return []
  (if top.parent == parent { [top.error] } else { [] })
    + left_under(pending[..pending.size - 1], parent)
}

pub proof fn causes_are_listed(entries: [Entry], parent: Int?) {
  claim every entry in entries {
    if entry.parent == parent { listed_under(entries, parent).has(entry.error) }
  }

  claim every error in listed_under(entries, parent) {
    any entry in entries { entry.parent == parent and entry.error == error }
  }

  decreases entries.size

  if entries.size > 0 { causes_are_listed(entries[..entries.size - 1], parent) }
}

pub proof fn last_is_a_root_cause(entries: [Entry]) {
  require is_forest(entries)
  claim if entries.last() is some(last) { last.error.causes.is_empty() }

  causes_are_listed(entries, entries.size - 1)
}
