// A slow, obvious version of the grouping, written from README.md and NOTES.md. It shares only
// records with the real one.

import ./groups { FieldValues }
import ./plain_alike { Options, are_alike_errors, plain_pattern }
import ./records { Failure, Frame }
import ./samples { roots_in }
import ./stacks { Stack }
import ./tally { Counted }

pub data PlainGroup {
  depth: Int,
  code: Text,
  is_root: Bool,
  count: Int,
  errors: List<Failure>,
  messages: List<Counted<Text>>,
  pattern: Text?,
  fields: List<FieldValues>,
  stacks: List<Counted<Stack>>,
  hints: List<Counted<Text>>,
}

// An error, and the frames of the one that encloses it.
data Sibling { error: Failure, enclosing: List<Frame> }

pub fn plain_groups(failures: [Failure], options: Options = Options {}) -> List<PlainGroup> {
  groups_of(failures.map(error => Sibling { error, enclosing: [] }), 0, options)
}

// Groups siblings by comparing each with the groups so far, and then does the same for their
// causes.
fn groups_of(siblings: [Sibling], depth: Int, options: Options) -> List<PlainGroup> {
  var parts = List<List<Sibling>>()
  for sibling in siblings {
    found = parts.find_where(part => belong_together(part[0].error, sibling.error, options))
    if found is some(at) { parts[at].push(sibling) } else { parts.push([sibling]) }
  }

  var groups = List<PlainGroup>()
  for part in parts.sorted_by(part => -part.size) {
    groups.push(group_of(part, depth, options))
    causes = part.flat_map(member => {
      member.error.causes.map(error => Sibling { error, enclosing: member.error.frames })
    })

    groups.append(groups_of(causes, depth + 1, options))
  }

  groups
}

fn belong_together(a: Failure, b: Failure, options: Options) -> Bool {
  a.code == b.code
    and a.causes.is_empty() == b.causes.is_empty()
    and has_reasons_of(a, b, options)
    and has_reasons_of(b, a, options)
}

fn has_reasons_of(error: Failure, other: Failure, options: Options) -> Bool {
  ours = roots_in([error])
  roots_in([other]).all(theirs => ours.any(root => are_alike_errors(root, theirs, options)))
}

fn group_of(members: [Sibling], depth: Int, options: Options) -> PlainGroup {
  errors = members.map(member => member.error)
  fields = errors.flat_map(error => distinct(error.fields))
  messages = distinct(errors.map(error => error.message))
  has_pattern =
    messages.size > 1 and errors.all(error => are_alike_errors(error, errors[0], options))
  PlainGroup {
    depth,
    code: errors[0].code,
    is_root: errors[0].causes.is_empty(),
    count: errors.size,
    errors,
    messages: counted(errors.map(error => error.message)),
    pattern: if has_pattern { plain_pattern(messages) } else { none },
    fields: distinct(fields.map(field => field.name)).map(name => FieldValues {
      name,
      values: counted(fields.filter(field => field.name == name).map(field => field.value)),
    }),
    stacks: counted(members.map(member => stack_of(member.error.frames, member.enclosing))),
    hints: counted(errors.flat_map(error => distinct(error.hints))),
  }
}

fn stack_of(frames: [Frame], enclosing: [Frame]) -> Stack {
  var shared_count = min(frames.size, enclosing.size)
  while frames.last_items(shared_count) != enclosing.last_items(shared_count) { shared_count -= 1 }
  Stack {
    frames: copy frames[..frames.size - shared_count],
    shared_frames: copy frames.last_items(shared_count),
    shared_count,
  }
}

fn distinct<T: Owned + Equal + Copy>(values: [T]) -> List<T> {
  var found = List<T>()
  for value in values { found.push_unique(value) }
  found
}

// The commonest comes first, and ties stay in the order they were first seen.
pub fn counted<T: Owned + Equal + Copy>(values: [T]) -> List<Counted<T>> {
  distinct(values)
    .map(value => Counted { value, count: values.count(other => other == value) })
    .sorted_by(row => -row.count)
}
