// The command line. Exits with 1 for input that isn't what it should be, with 2 for a wrong command
// or input that can't be read, and with 3 for output that can't be written.
import cli
import io
import system
import ./borders
import ./container { BadFile, TooManyPixels, default_max_pixels, is_within }
import ./matte { Shape }
import ./netpbm { BadPicture }
import ./palette { TooManyLabels }
import ./row_runs

// Files are only changed by replacing the output whole.
claim never uses files except [files.read, io.save_or_print]

// Neither method begins on a picture that's over the limit that the command line gave.
claim before row_runs.decode(_, shape) { is_allowed(shape) }
claim before borders.decode(_, shape) { is_allowed(shape) }

spec fn is_allowed(shape: Shape) -> Bool {
  any cli.read<Options>(_, _, _, _, _) returned options {
    options.command is :decode(_, _, limits) and is_within(shape, limits.max_pixels)
  }
}

// Compresses flat color mattes without loss. For standard input or output, name the file -.
// Decoding refuses a picture of more pixels than --max-pixels N (134217728 by default).
data Options { command: Command }

type Command =
  | encode(picture: cli.FileOrDash, compressed: cli.FileOrDash)  // compress a binary PGM or PPM
  | decode(compressed: cli.FileOrDash, picture: cli.FileOrDash, Limits)  // get the picture back

data Limits {
  // refuse a picture whose width times height is over N
  max_pixels: PixelCount = default_max_pixels,
}

type PixelCount = Int where it >= 1

Options is cli.Cli { command as "COMMAND" }
Limits is cli.Cli { max_pixels as "--max-pixels N" }

data Failure { exit_code: u8, message: Text }

fn bad_input(input: cli.FileOrDash, reason: Str) -> Failure {
  Failure { exit_code: 1, message: "{input}: {reason}" }
}

fn over_limit(shape: Shape, max_pixels: Int) -> Text {
  "its picture is {shape.width} x {shape.height} pixels, which is over the limit of {max_pixels}"
    + " (raise it with --max-pixels)"
}

fn unreadable(error: io.Error) -> Failure { Failure { exit_code: 2, message: error.unquoted() } }
fn unwritable(error: io.Error) -> Failure { Failure { exit_code: 3, message: error.unquoted() } }

// A standard stream may have been redirected to the file. A terminal or a socket can be both input
// and output, since what's written to one isn't what's read from it.
fn refuse_same_file(input: cli.FileOrDash, output: cli.FileOrDash) fails Failure {
  source = (io.stat(input.path() else "/dev/stdin") catch e { fail unreadable(e) }) else return
  target = (io.stat(output.path() else "/dev/stdout") catch e { fail unwritable(e) }) else return
  if source.is_same_file(target) and source.kind is not :char_device | :socket {
    fail Failure { exit_code: 2, message: "{output}: the output would replace the input" }
  }
}

fn encode(input: cli.FileOrDash, output: cli.FileOrDash) fails Failure {
  // The output isn't touched until all of the input has been accepted.
  claim before io.save_or_print(path, _) {
    path == output.path()
      and refuse_same_file(input, output) returned _
      and netpbm.read(input.path()) returned _
  }

  claim if succeeds { io.save_or_print returned _ }

  refuse_same_file(input, output)
  picture = netpbm.read(input.path()) catch e {
    match e {
      BadPicture(reason) => fail bad_input(input, "{reason}")
      TooManyLabels(_) => fail bad_input(input, "it has more than 4,294,967,295 labels")
      io.Error(error) => fail unreadable(error)
    }
  }

  file = container.compress(picture)
  io.save_or_print(output.path(), add => add(file)) catch e { fail unwritable(e) }
}

// The wrong file may be huge or endless, so its first bytes are checked before the rest is read.
fn read_compressed(path: Path?) -> List<u8> {
  var input = io.reader_or_stdin(path)
  _ = input.fill(container.signature_size)
  container.check_signature(input.buffered(), :picture)
  input.read_all()
}

fn decode(input: cli.FileOrDash, output: cli.FileOrDash, max_pixels: Int) fails Failure {
  claim before io.save_or_print(path, _) {
    path == output.path()
      and refuse_same_file(input, output) returned _
      and read_compressed(input.path()) returned _
      and container.decompress returned _
  }

  claim if succeeds { io.save_or_print returned _ }

  refuse_same_file(input, output)
  picture = container.decompress(read_compressed(input.path()), max_pixels) catch e {
    match e {
      BadFile(reason) => fail bad_input(input, reason.message)
      TooManyPixels(refusal) => fail bad_input(input, over_limit(refusal.shape, max_pixels))
      io.Error(error) => fail unreadable(error)
    }
  }

  io.save_or_print(output.path(), add => netpbm.write(picture, add)) catch e { fail unwritable(e) }
}

fn run(command: Command) fails Failure {
  match command {
    :encode(input, output) => encode(input, output)
    :decode(input, output, limits) => decode(input, output, limits.max_pixels)
  }
}

fn main() -> u8 {
  options = cli.read<Options>("fcb") catch e { return cli.report(e) }
  run(options.command) catch e {
    return io.report(e.exit_code, "fcb: {system.unquoted_line(e.message)}")
  }

  0
}
