// Errors for tests to share. Generated ones draw on very few codes, messages and frames, so that
// they often match each other.

import random
import ./records { Failure, Field, Frame }

pub type Word = a | b | c

// Describes one error of a forest. It goes `up` that many levels from being the last error's cause.
pub data Sketch {
  up: Rise,
  has_code: Bool,
  code: Word,
  message: Word,
  fields: List<(Word, Word)>,
  frames: List<Call>,
  hints: List<Word>,
}

pub type Rise = Int where 0 <= it <= 3

// Each of these differs from the first in just its function, its file or its line.
pub type Call = first | other_function | other_file | other_line | no_file | no_line

table frame_of(call: Call) -> Frame {
  :first          => Frame { function: "f", file: "a.stet", line: 1 }
  :other_function => Frame { function: "g", file: "a.stet", line: 1 }
  :other_file     => Frame { function: "f", file: "b.stet", line: 1 }
  :other_line     => Frame { function: "f", file: "a.stet", line: 1200 }
  :no_file        => Frame { function: "f", line: 1 }
  :no_line        => Frame { function: "f", file: "a.stet" }
}

// A frame for each of the names, which are separated by spaces.
pub fn calls(names: Str) -> List<Frame> { names.words().map(name => Frame { function: name }) }

pub fn forest(sketches: [Sketch]) -> List<Failure> {
  // The path from a holder of the whole forest down to the last error.
  var path: List<Failure> = [Failure { message: "" }]
  for sketch in sketches {
    close(edit path, max(path.size - sketch.up, 1))
    path.push(Failure {
      message: sketch.message.name,
      code: if sketch.has_code { sketch.code.name.upper_ascii() } else { "" },
      fields: sketch.fields.map(((name, value)) => Field { name: name.name, value: value.name }),
      frames: sketch.frames.map(call => frame_of(call)),
      hints: sketch.hints.map(hint => "try {hint.name}"),
    })
  }

  close(edit path, 1)
  path[0].causes
}

fn close(edit path: List<Failure>, size: Int) {
  while path.size > size and path.pop() is some(error) { path[path.size - 1].causes.push(error) }
}

// A forest in which many errors match. Each tree comes again as it is, or with other wording and
// with frames that its causes share, or both, so that groups have several members and deep causes.
pub fn crowded_forest(sketches: [Sketch], more: [Sketch]) -> List<Failure> {
  trees = forest(sketches)
  trees + forest(more) + trees.map(tree => reworded(tree)) + forest(sketches[..sketches.size / 2])
}

fn reworded(error: Failure) -> Failure {
  Failure {
    ..error,
    message: if error.causes.is_empty() { error.message } else { "{error.message} again" },
    frames: error.frames + [frame_of(:first), frame_of(:first)],
    hints: error.hints.last_items(1).map(hint => "{hint} again"),
    causes: error.causes.reversed().map(cause => reworded(cause)),
  }
}

// Every error in these trees, found the obvious way.
pub fn errors_in(failures: [Failure]) -> List<Failure> {
  var errors = List<Failure>()
  for failure in failures {
    errors.push(failure)
    errors.append(errors_in(failure.causes))
  }

  errors
}

// Each root cause, as many times as it occurs.
pub fn roots_in(failures: [Failure]) -> List<Failure> {
  errors_in(failures).filter(error => error.causes.is_empty())
}

pub fn refused() -> Failure {
  Failure { message: "connection refused", code: "ECONNREFUSED" }
}

pub fn too_large() -> Failure { Failure { message: "file is too large", code: "TOO_LARGE" } }

pub fn upload(task: Int, take cause: Failure) -> Failure {
  Failure { message: "can't upload photo {task}", code: "UPLOAD", causes: [cause] }
}

// A root cause inside this many wrappers.
pub fn chain(wrappers: Int) -> Failure {
  var error = refused()
  for _ in 0..wrappers { error = Failure { message: "retry failed", causes: [error] } }
  error
}

// Texts that have to be quoted, each with the way that it's shown.
pub const unsafe_texts: List<(Text, Text)> = [
  ("one\nerror: forged", `"one\nerror: forged"`),
  ("one\r\ntwo\n", `"one\r\ntwo\n"`),
  ("a\tb \\ \"c\"", `"a\tb \\ \"c\""`),
  ("\u{1b}c\u{0}\u{b}\u{7f}", `"\u{1b}c\u{0}\u{b}\u{7f}"`),
  ("é\u{85}\u{2028}\u{2029}\u{202e}", `"é\u{85}\u{2028}\u{2029}\u{202e}"`),
  (" spaced", `" spaced"`),
  ("\"quoted\"", `"\"quoted\""`),
]

// Two failures with one cause. `message` is in the cause's heading and on a `message` line, as is
// `second_message`, which by default is "not " and the same again. `other` is on every other kind
// of line that has an error's text, both with a count and without.
pub fn errors_saying(message: Str, other: Str, second_message: Str? = none) -> List<Failure> {
  caller = Frame { function: other, file: other }
  cause = Failure {
    message,
    code: other,
    fields: [Field { name: other, value: other }],
    frames: [caller, Frame { ..caller, line: 1 }, caller],
    hints: [other],
  }

  first = Failure { ..cause, frames: [caller], causes: [cause] }
  [first, Failure { ..first, message: second_message else "not {message}", fields: [], hints: [] }]
}

// Failures that fall into few groups, with many stacks in each. A cause's frames end in any number
// of its enclosing error's, and there are so few functions that stacks often recurse or end alike.
pub fn call_trees(seed: u64) -> List<Failure> {
  var rng = random.new(seed), failures = List<Failure>()
  for _ in 0..=rng.below(6) {
    failure = call_tree([], 1 + rng.below(3), edit rng)
    failures.grow_by(1 + rng.below(2), failure)
  }

  failures
}

fn call_tree(enclosing: [Frame], levels: Int, edit rng: random.Rng) -> Failure {
  own = List.filled_by(rng.below(5), _ => Frame { function: "f{rng.below(2)}" })
  frames = own + enclosing[rng.below(enclosing.size + 1)..]

  var causes = List<Failure>()
  if levels > 0 {
    for _ in 0..=rng.below(2) { causes.push(call_tree(frames, rng.below(levels), edit rng)) }
  }

  Failure { message: "failed", code: if rng.below(6) == 0 { "RARE" } else { "" }, frames, causes }
}

// Every text that's made of up to this many of the pieces.
pub fn texts_of(pieces: [Str], most: Int) -> List<Text> {
  var texts = Set<Text>.of([""])
  for _ in 0..most {
    for text in texts.keys() {
      for piece in pieces { texts.add("{text}{piece}") }
    }
  }

  texts.keys()
}

// Some messages that are often alike. They have the same letters, spaces and marks, except that
// each is given other ones in a few places.
pub fn similar_messages(seed: u64) -> List<Text> {
  pieces: List<Str> = ["a", "é", "è", "1", "2", "-", ".", "*", "/", "\\", "'", "\"", "`", "\r"]
  gaps: List<Str> = [" ", " ", " ", "  ", "\t", "\n"]
  var rng = random.new(seed)
  common = List.filled_by(rng.below(14), _ => {
    if rng.below(4) == 0 { gaps[rng.below(gaps.size)] } else { pieces[rng.below(pieces.size)] }
  })

  List.filled_by(2 + rng.below(5), _ => {
    var message = ""
    for piece in common {
      if rng.below(12) == 0 { message.add(pieces[rng.below(pieces.size)]) }
      if rng.below(20) > 0 { message.add(piece) }
    }

    message
  })
}

// Small trees whose messages are often alike, at every depth. None of them needs quotes.
pub fn detailed_forest(seed: u64) -> List<Failure> {
  var rng = random.new(seed)
  List.filled_by(1 + rng.below(12), _ => detailed_tree(rng.below(4), edit rng))
}

fn detailed_tree(levels: Int, edit rng: random.Rng) -> Failure {
  forms: List<Str> = ["port # refused", "port # refused", "no /#/#.csv", "#", "disk full"]
  var message: Text = forms[rng.below(forms.size)]
  while message.has('#') { message = message.replace_first("#", "{rng.below(3)}") }

  var causes = List<Failure>()
  if levels > 0 {
    for _ in 0..=rng.below(2) { causes.push(detailed_tree(rng.below(levels), edit rng)) }
  }

  code = ["", "", "", "", "NET", "HTTP"][rng.below(6)]
  frames = List.filled_by(rng.below(3), _ => Frame { function: "f{rng.below(2)}" })
  Failure { message, code, frames, causes }
}

// The same trees, with line breaks between most messages' words and after some.
pub fn multiline_forest(seed: u64) -> List<Failure> {
  var rng = random.new(seed)
  detailed_forest(seed).map(tree => with_line_breaks(tree, edit rng))
}

fn with_line_breaks(error: Failure, edit rng: random.Rng) -> Failure {
  gaps: List<Str> = ["\n", "\n", "\n", "\n", " ", "\r\n", "\n\n  ", "\né\t", "\n\tat "]
  endings: List<Str> = ["", "", "", "", "\n", "\r\n", "\n   ^\n\n"]
  message =
    error.message.replace(" ", gaps[rng.below(gaps.size)]) + endings[rng.below(endings.size)]
  Failure { ..error, message, causes: error.causes.map(cause => with_line_breaks(cause, edit rng)) }
}

// Three refused connections from different ports, and two full disks.
pub fn dialing_jobs() -> List<Failure> {
  dials = [40001, 40011, 40021].map(port => Failure {
    message: "dial 10.0.0.5:{port}->10.0.0.9:5432: refused",
    code: "NET",
    frames: [Frame { function: "connect" }],
  })

  causes = dials + List.filled(2, Failure { message: "disk full", code: "DISK" })
  List.filled_by(5, at => Failure { message: "job {at + 1} failed", causes: [causes[at]] })
}

pub fn statuses() -> List<Failure> {
  [404, 500, 500].map(status => Failure { message: "status {status}", code: "HTTP" })
    + [1, 2].map(status => Failure { message: "status {status}", code: "EXIT" })
}

// One task that timed out five times, and three that were refused.
pub fn noisy_jobs() -> List<Failure> {
  tries = List.filled_by(5, at => Failure { message: "try {at + 1} timed out" })
  jobs = [80, 81, 81].map(port => caused_by("job failed", ["port {port} refused"]))
  [Failure { message: "gave up", causes: tries }] + jobs
}

pub fn lost_shards() -> List<Failure> {
  [
    caused_by("sync failed", ["shard 1 lost", "shard 2 lost"]),
    caused_by("copy failed", ["shard 2 lost"]),
  ]
}

pub fn caused_by(message: Str, roots: [Str]) -> Failure {
  Failure { message, causes: roots.map(root => Failure { message: root }) }
}
