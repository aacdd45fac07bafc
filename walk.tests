import ./samples { errors_in }

test "every error is listed, with its parent and its depth" (failures: List<Failure>) {
  entries = flatten(failures)
  errors = errors_in(failures)
  expect entries.size == errors.size
  for at, entry in entries {
    expect entry.error == errors[at]
    if entry.parent is some(parent) {
      expect errors[parent].causes.has(errors[at]) and entry.depth == entries[parent].depth + 1
    } else {
      expect entry.depth == 0
    }
  }
}
