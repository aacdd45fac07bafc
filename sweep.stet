// Goes through a stack in either direction, and keeps track of the runs that could be folded at the
// current frame, so that no step has to look at them all.

import ./runs { Run }

pub type Direction = forward | backward

// `open` has the runs that repeat at the current frame. `waiting` has those that the sweep hasn't
// reached, with the next one last.
pub type Sweep {
  direction: Direction,
  pub readonly frame_count: Size,
  pub readonly open: List<Run>,
  waiting: List<Run>,
}
  claim every run in @open { run.end <= @frame_count }
  claim every run in @waiting { run.end <= @frame_count }

pub fn Sweep.new(runs: [Run], frame_count: Size, direction: Direction) -> Sweep {
  proved require every run in runs { run.end <= frame_count }
  claim result.frame_count == frame_count

  waiting = match direction {
    :forward => runs.sorted_by(run => -run.from)
    :backward => runs.sorted_by(run => run.end - run.length)
  }

  Sweep { direction, frame_count, open: [], waiting }
}

// It may skip frames, but mustn't turn back.
pub fn Sweep.move_to(edit self, at: Size) {
  claim @frame_count == old @frame_count
  claim every run in @open { run.repeats_at(at) }

  while @waiting.last() is some(run) and @direction.has_reached(run, at) {
    decreases @waiting.size

    @open.push(run)
    _ = @waiting.pop()
  }

  if not @open.is_empty() { @open.retain(run => run.repeats_at(at)) }
}

fn Direction.has_reached(self, run: Run, at: Size) -> Bool {
  match self {
    :forward => at >= run.from
    :backward => at <= run.end - run.length
  }
}
