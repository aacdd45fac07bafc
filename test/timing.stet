// How the scripts in this folder time a report, and how long each may take. This isn't a script.

import error

// A limit has to catch work that takes quadratic time, and leave room for a busy machine. So it's
// up to about ten times what its slowest case takes. Most are multiples of a baseline that's timed
// in the same run, and they differ in how close that baseline is to their cases.

// The baseline is unbroken recursion of the same depth. That's the same work, so it needs less
// room.
pub const broken_recursion_factor = 6

// The baseline is a stack whose frames all differ. That's other work, but it takes about as long.
pub const recurring_frames_factor = 10

// The baseline is as many failures without `join_alike`, which also take about as long.
pub const joining_factor = 10

// The baseline shows two stacks. Showing 100,000 or more takes two or three times as long.
pub const many_stacks_factor = 30

// No baseline lays out lines, so this one is fixed. The slowest case takes about 0.2 seconds.
pub const multiline_limit = 2s

pub data Timed { name: Text, text: Text, time: Duration }

// Prints how long it takes to make the text. Build the failures first, so that they aren't timed.
pub fn timed(name: Str, make_text: fn() -> Text) -> Timed {
  start = Clock.monotonic()
  text = make_text()
  time = Clock.monotonic() - start
  Console.print("{name}: {text.size.with_commas()} bytes in {time.ms()} ms")
  Timed { name, text, time }
}

pub fn Timed.check_time(self, limit: Duration) {
  @check(@time <= limit, "took {@time.ms()} ms, and may take {limit.ms()}")
}

pub fn Timed.check_contains(self, expected: Str) {
  @check(@text.contains(expected), "lacks {expected}")
}

pub fn Timed.check(self, is_right: Bool, problem: Str) {
  if not is_right { fail error.other("{@name}: the report {problem}") }
}
