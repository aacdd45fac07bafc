// A program that uses the package. It uploads 200 photos in parallel to a store that's down,
// converts its own errors into records, and prints the summary and the full report.

import causereport { Failure, Field, Frame, Report }
import tasks

type UploadError = refused(Text) | too_large(Int)

fn upload(photo: Int) {
  if photo % 70 == 0 { fail UploadError.too_large(30 + photo / 10) }
  fail UploadError.refused("store.example")
}

// A real program would take its frames from wherever it records them. These are made up.
fn at(function: Str, line: Int) -> Frame { Frame { function, file: "photos.stet", line } }

fn to_failure(photo: Int, error: UploadError) -> Failure {
  callers: List<Frame> = [at("upload", 31), at("main", 8)]
  cause = match error {
    :refused(host) => Failure {
      message: "connection refused",
      code: "ECONNREFUSED",
      fields: [Field { name: "host", value: host }],
      frames: [at("connect", 74)] + List.filled(5, at("retry", 52)) + callers,
      hints: ["check that the store is running"],
    }
    :too_large(megabytes) => Failure {
      message: "file is too large",
      code: "TOO_LARGE",
      fields: [Field { name: "size", value: "{megabytes} MB" }],
      frames: [at("check_size", 90)] + callers,
      hints: ["the limit is 25 MB"],
    }
  }

  Failure {
    message: "can't upload photo-{photo}.jpg",
    code: "UPLOAD",
    frames: callers,
    causes: [cause],
  }
}

fn try_upload(photo: Int) -> Failure? {
  upload(photo) catch error { return to_failure(photo, error) }
  none
}

fn main() {
  photos = List.filled_by(200, index => index + 1)
  outcomes = tasks.map(photos, photo => try_upload(photo))
  report = Report(outcomes.filter_map(outcome => outcome))

  Console.print("{report.summary()}\n")
  Console.print(report.full().trim_end())
}
