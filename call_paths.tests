// Follows the stacks in the report's text as its reader would, and compares them with the errors'
// frames. It knows nothing of how the stacks were chosen or shortened.

import ./causereport { Failure, Frame, Report }
import ./plain_groups { plain_groups }
import ./plain_report { frame_line }
import ./samples { Sketch, call_trees, crowded_forest }

// A stack that was read, with an `at` line for each of its frames. One with no heading has no
// number.
data CallPath { number: Int? = none, frames: List<Text> = [], errors: Int = 1 }

data Section { depth: Int, paths: List<CallPath> = [], frames_left_out: Int = 0 }

fn numbers_in(line: Str) -> List<Int> {
  line.replace(",", "").replace("(", "").words().filter_map(word => word.to_int())
}

// Returns a section for each of the report's groups.
fn read_sections(report: Str) -> List<Section> {
  var sections = List<Section>()
  for line in report.lines() {
    words = line.trim_start()
    if ["error", "caused by", "root cause"].any(kind => words.starts_with(kind)) {
      // A heading that's too deep to be indented any further states its depth.
      stated = numbers_in(words.cut(':').0).first()
      sections.push(Section { depth: stated else (line.size - words.size) / 2 })
    } else if sections.pop() is some(last) {
      var section = last
      enclosing = sections.last_where(above => above.depth < section.depth)
      section.read(words, enclosing?.paths else [])
      sections.push(section)
    }
  }

  sections
}

fn Section.read(edit self, line: Str, enclosing: [CallPath]) {
  numbers = numbers_in(line)
  if line.starts_with("stack ") {
    @paths.push(CallPath { number: numbers.first() })
  } else if line.contains(" more stack") {
    @frames_left_out = numbers[1]
  } else if line.starts_with("at ") or line.ends_with(" folded)") {
    if @paths.is_empty() { @paths.push(CallPath {}) }
    @paths[@paths.size - 1].read(line, enclosing)
  }
}

fn CallPath.read(edit self, line: Str, enclosing: [CallPath]) {
  if line.starts_with("at ") {
    @frames.push(line)
    return
  }

  numbers = numbers_in(line)
  folded = numbers[numbers.size - 1]
  if line.starts_with("... the same stack") {
    @errors += numbers[0]
  } else if line.starts_with("... the last") {
    cycle = if line.starts_with("... the last frame ") { 1 } else { numbers[0] }
    for _ in 0..folded { @frames.push(@frames[@frames.size - cycle]) }
  } else {
    number: Int? = if line.starts_with("... shared with stack") { numbers[0] } else { none }
    [path] = enclosing.filter(path => path.number == number)
      else panic("this doesn't point to just one stack: {line}")
    @frames.extend(path.frames[path.frames.size - folded..])
  }
}

// Each stack that's shown has to use up as many of its group's errors as it counts, all with just
// its frames. The errors that remain have the frames that are said to be left out.
fn shows_paths_that_ran(failures: [Failure], examples: causereport.Examples) -> Bool {
  sections = read_sections(Report(failures).full(examples))
  groups = plain_groups(failures)
  if sections.size != groups.size { return false }

  for at, section in sections {
    var ran = groups[at].errors.map(error => error.frames.map(frame => frame_line(frame)))
    for path in section.paths {
      for _ in 0..path.errors {
        found = ran.find(path.frames) else return false
        _ = ran.remove(found)
      }
    }

    if ran.sum(frames => frames.size) != section.frames_left_out { return false }
  }

  true
}

test "following a stack gives the frames of the errors that it counts" (seed: u64) {
  set_time_limit(120s)
  failures = call_trees(seed)
  for examples in [1, 2, 3, Int.max_value()] { expect shows_paths_that_ran(failures, examples) }
}

test "following a stack gives its errors' frames, in trees of any shape" (
  sketches: List<Sketch>,
  more: List<Sketch>,
) {
  set_time_limit(120s)
  failures = crowded_forest(sketches, more)
  for examples in [1, Int.max_value()] { expect shows_paths_that_ran(failures, examples) }
}

test "following a stack gives its errors' frames, deeper than the report indents" {
  var error = Failure {
    message: "root",
    frames: List.filled_by(21, at => Frame { function: "f{at}" }),
  }

  for _ in 0..20 {
    error = Failure { message: "wrapper", frames: error.frames[1..], causes: [error] }
  }

  expect shows_paths_that_ran([error], 3)
}
