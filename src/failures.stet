// The words and the exit code for each thing that can go wrong. The code is 1 for input that isn't
// what it should be, 2 for a wrong command or input that can't be read, and 3 for output that can't
// be written.
import io
import ./container { BadFile, TooManyPixels }
import ./folders { BrokenLink }
import ./netpbm { BadPicture }
import ./palette { TooManyLabels }

pub data Failure { exit_code: u8, message: Text }

pub fn bad_input(name: Str, reason: Str) -> Failure {
  Failure { exit_code: 1, message: "{name}: {reason}" }
}

// The command shouldn't have been given this file.
pub fn wrong_file(name: Str, reason: Str) -> Failure {
  Failure { exit_code: 2, message: "{name}: {reason}" }
}

pub fn unreadable(error: io.Error) -> Failure {
  Failure { exit_code: 2, message: error.unquoted() }
}

pub fn unwritable(error: io.Error) -> Failure {
  Failure { exit_code: 3, message: error.unquoted() }
}

// Does some work on the input of this name, and puts whatever it finds wrong there into words.
pub inline fn reading<T>(
  name: Str,
  work: fn() -> T fails BadPicture | TooManyLabels | BadFile | TooManyPixels | BrokenLink | io.Error | Failure,
) -> T fails Failure {
  work() catch e {
    fail match e {
      BadPicture(reason) => bad_input(name, "{reason}")
      TooManyLabels(_) => bad_input(name, "it has more than 4,294,967,295 labels")
      BadFile(reason) => bad_input(name, reason.message)
      TooManyPixels(refusal) => bad_input(name, over_limit(refusal))
      BrokenLink(link) => wrong_file(link.path, "it's a link that leads nowhere")
      io.Error(error) => unreadable(error)
      Failure(worded) => worded
    }
  }
}

fn over_limit(refusal: TooManyPixels) -> Text {
  TooManyPixels { shape, max_pixels } = refusal
  "its picture is {shape.width} x {shape.height} pixels, which is over the limit of {max_pixels}"
    + " (raise it with --max-pixels)"
}
