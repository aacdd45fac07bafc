// Counts how often each distinct value occurs.

pub data Counted<T: Owned> { value: T, count: Size }

// Returns each distinct value once, commonest first. Ties stay in the order they were first seen.
pub fn tally<T: Owned + Key + Copy>(values: [T]) -> List<Counted<T>> {
  claim every value in values {
    any row in result { row.value == value }
  }

  claim every row in result { row.count == values.count(value => value == row.value) > 0 }
  claim result.sum(row => row.count) == values.size

  groups = values.group_by(value => value)
  proof sum_by_groups(values, value => value, groups, _ => 1)
  var rows = groups.entry_list().map(group => Counted { value: group.key, count: group.value.size })
  prove every group in groups.entry_list() { group.value.sum(_ => 1) == group.value.size }
  prove groups.entry_list().sum(group => group.value.size) == values.size
  prove rows.sum(row => row.count) == values.size
  rows.sort_by(row => -row.count)
  rows
}
