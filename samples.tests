// Errors for tests to share. Generated ones draw on very few codes, messages and frames, so that
// they often match each other.

import ./records { Failure, Field, Frame }

pub type Word = a | b | c

// Describes one error of a forest. It goes `up` that many levels from being the last error's cause.
pub data Sketch {
  up: Rise,
  has_code: Bool,
  code: Word,
  message: Word,
  field: Word?,
  frames: List<Word>,
}

pub type Rise = Int where 0 <= it <= 3

pub fn frames_of(words: [Word]) -> List<Frame> { words.map(word => Frame { function: word.name }) }

pub fn forest(sketches: [Sketch]) -> List<Failure> {
  // The path from a holder of the whole forest down to the last error.
  var path: List<Failure> = [Failure { message: "" }]
  for sketch in sketches {
    close(edit path, max(path.size - sketch.up, 1))
    path.push(Failure {
      message: sketch.message.name,
      code: if sketch.has_code { sketch.code.name.upper_ascii() } else { "" },
      fields: if sketch.field is some(word) {
        [Field { name: "key", value: word.name }]
      } else {
        []
      },
      frames: frames_of(sketch.frames),
    })
  }

  close(edit path, 1)
  path[0].causes
}

fn close(edit path: List<Failure>, size: Int) {
  while path.size > size and path.pop() is some(error) { path[path.size - 1].causes.push(error) }
}

// Every error in these trees, found the obvious way.
pub fn errors_in(failures: [Failure]) -> List<Failure> {
  var errors = List<Failure>()
  for failure in failures {
    errors.push(failure)
    errors.append(errors_in(failure.causes))
  }

  errors
}

pub fn refused() -> Failure {
  Failure { message: "connection refused", code: "ECONNREFUSED" }
}

pub fn too_large() -> Failure { Failure { message: "file is too large", code: "TOO_LARGE" } }

pub fn upload(task: Int, take cause: Failure) -> Failure {
  Failure { message: "can't upload photo {task}", code: "UPLOAD", causes: [cause] }
}

// A root cause inside this many wrappers.
pub fn chain(wrappers: Int) -> Failure {
  var error = refused()
  for _ in 0..wrappers { error = Failure { message: "retry failed", causes: [error] } }
  error
}
