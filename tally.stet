// Counts how often each distinct value occurs.

pub data Counted<T> { value: T, count: Size }

// Returns each distinct value once, commonest first. Ties stay in the order they were first seen.
pub fn tally<T: Key + Copy>(values: [T]) -> List<Counted<T>> {
  claim every value in values {
    any row in result { row.value == value }
  }

  claim every row in result { row.count == values.count(value => value == row.value) > 0 }
  claim every at, row in result {
    every earlier in 0..at { result[earlier].value != row.value }
  }

  claim result.sum(row => row.count) == values.size
  claim every at, row in result {
    every earlier in 0..at { result[earlier].count >= row.count }
  }

  groups = values.group_by(value => value)
  proof sum_by_groups(values, value => value, groups, _ => 1)
  var rows = groups.entry_list().map(group => Counted { value: group.key, count: group.value.size })
  prove every group in groups.entry_list() { group.value.sum(_ => 1) == group.value.size }
  prove groups.entry_list().sum(group => group.value.size) == values.size
  rows.sort_by(row => -row.count)
  rows
}

// A total over the values can be worked out from their tally.
pub proof fn weights_add_up<T: Key + Copy>(values: [T], rows: [Counted<T>], weight: fn(T) -> Int) {
  require every value in values {
    any row in rows { row.value == value }
  }

  require every row in rows { row.count == values.count(value => value == row.value) }
  require every at, row in rows {
    every earlier in 0..at { rows[earlier].value != row.value }
  }

  claim rows.sum(row => row.count * weight(row.value)) == values.sum(weight)
  decreases rows.size

  if rows.last() is some(last) {
    others = values.filter(value => value != last.value)
    weights_add_up(others, rows[..rows.size - 1], weight)
    set_apart(values, last.value, weight)
  }
}

proof fn set_apart<T: Key + Copy>(values: [T], chosen: T, weight: fn(T) -> Int) {
  claim values.sum(weight)
    == values.filter(value => value != chosen).sum(weight)
      + values.count(value => value == chosen) * weight(chosen)
}
