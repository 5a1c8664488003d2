// The five commands, and the claims that hold across them.
import cli
import error
import file_trees
import io
import system
import ./borders
import ./container { Kind, default_max_pixels, is_within }
import ./failures { Failure, bad_input, reading, unreadable, unwritable, wrong_file }
import ./folders { FrameFile }
import ./matte { Matte, Shape }
import ./netpbm
import ./packing { Packer }
import ./row_runs
import ./scanning { Survey }
import ./shot { Shot, is_frame_name }

// Files are only changed by replacing the output whole, or by making a new folder whole.
claim never uses files except [
  files.read,
  io.save_or_print,
  file_trees.save_tree_with,
  file_trees.TreeWriter.add_file,
]

// Neither method begins on a picture that's over the limit that the command line gave.
claim before row_runs.decode(_, shape) { is_allowed(shape) }
claim before borders.decode(_, shape) { is_allowed(shape) }

spec fn is_allowed(shape: Shape) -> Bool {
  any cli.read<Options>(_, _, _, _, _) returned options {
    match options.command {
      :decode(_, _, decoding) => is_within(shape, decoding.max_pixels)
      :unpack(_, _, limits) => is_within(shape, limits.max_pixels)
      else => false
    }
  }
}

// No command begins to save over a file that it last saw to be of the kind that it reads.
claim before io.save_or_print(path, _) {
  last start_of_replaced(output) returned start and output.path() == path and may_replace(start)
}

spec fn may_replace(start: [u8]) -> Bool {
  any cli.read<Options>(_, _, _, _, _) returned options {
    match options.command {
      :encode(_, _) | :pack(_, _) => not start.starts_with("P5") and not start.starts_with("P6")
      :decode(_, _, _) => not start.starts_with("FCB") and not start.starts_with("FCS")
      else => false
    }
  }
}

// Compresses flat color mattes without loss. For standard input or output, name the file -.
// decode and unpack refuse a picture of more pixels than --max-pixels N (134217728 by default).
data Options { command: Command }

type Command =
  | encode(picture: cli.FileOrDash, compressed: cli.FileOrDash)  // compress a binary PGM or PPM
  | decode(compressed: cli.FileOrDash, picture: cli.FileOrDash, Decoding)  // get the picture back
  | pack(folder: cli.File, shot: cli.FileOrDash)  // compress a folder of frames into one file
  | unpack(shot: cli.FileOrDash, folder: cli.File, Limits)  // get the frames back, in a new folder
  | list(shot: cli.FileOrDash)  // print a shot's kind and size, and its frames

data Decoding {
  frame: cli.AnyText?,  // take the frame of this name from a shot

  // refuse a picture whose width times height is over N
  max_pixels: PixelCount = default_max_pixels,
}

data Limits {
  // refuse frames whose width times height is over N
  max_pixels: PixelCount = default_max_pixels,
}

type PixelCount = Int where it >= 1

Options is cli.Cli { command as "COMMAND" }
Decoding is cli.Cli { frame as "--frame NAME", max_pixels as "--max-pixels N" }
Limits is cli.Cli { max_pixels as "--max-pixels N" }

// A standard stream may have been redirected to the file. A terminal or a socket can be both input
// and output, since what's written to one isn't what's read from it.
fn refuse_same_file(input: Path?, output: Path?) fails Failure {
  source = (io.stat(input else "/dev/stdin") catch e { fail unreadable(e) }) else return
  target = (io.stat(output else "/dev/stdout") catch e { fail unwritable(e) }) else return
  if source.is_same_file(target) and source.kind is not :char_device | :socket {
    fail wrong_file(output?.display() else "-", "the output would replace the input")
  }
}

// What a command never replaces, since it writes the other kind of file.
table Spared | noun: Str {
  pictures   | "a picture"
  compressed | "a compressed file"
}

// Standard output is written to and not replaced, even if it has been redirected to a file.
const standard_output_names: [Str] = ["/dev/stdout", "/dev/fd/1", "/proc/self/fd/1"]

// Returns the first bytes of the regular file that the output would replace, if there is one.
fn start_of_replaced(output: cli.FileOrDash) -> List<u8> fails io.Error {
  path = output.path() else return []
  if standard_output_names.has(output.text()) or io.stat(path)?.kind != :file { return [] }

  var start = List.filled(container.signature_size, u8(0))
  size = io.open(path).read_at(0, edit start)
  start.truncate(size)
  start
}

fn refuse_to_replace(output: cli.FileOrDash, spared: Spared) fails Failure {
  start = start_of_replaced(output) catch e { fail unwritable(e) }
  is_spared = match spared {
    :pictures => netpbm.has_magic(start)
    :compressed => container.kind_of(start) is not none
  }

  if is_spared {
    fail wrong_file(output.text(), "the output would replace {spared.noun}")
  }
}

// These two look at the old file again at the last moment, since the work may have taken minutes.
fn save_compressed(output: cli.FileOrDash, file: [u8]) fails Failure {
  io.save_or_print(output.path(), add => {
    add(file)
    refuse_to_replace(output, :pictures)
  }) catch io.Error(e) {
    fail unwritable(e)
  }
}

fn save_picture(output: cli.FileOrDash, picture: Matte) fails Failure {
  proved require picture.can_be_painted()

  io.save_or_print(output.path(), add => {
    netpbm.write(picture, add)
    refuse_to_replace(output, :compressed)
  }) catch io.Error(e) {
    fail unwritable(e)
  }
}

fn encode(input: cli.FileOrDash, output: cli.FileOrDash) fails Failure {
  // The output isn't touched until all of the input has been accepted.
  claim before io.save_or_print(path, _) {
    path == output.path()
      and refuse_same_file(input.path(), output.path()) returned _
      and netpbm.read(input.path()) returned _
  }

  claim if succeeds { io.save_or_print returned _ }

  refuse_same_file(input.path(), output.path())
  refuse_to_replace(output, :pictures)
  file = container.compress(reading(input.text(), () => netpbm.read(input.path())))
  save_compressed(output, file)
}

// The wrong file may be huge or endless, so its first bytes are checked before the rest is read.
fn read_compressed(input: cli.FileOrDash, kind: Kind) -> List<u8> fails Failure {
  reading(input.text(), () => {
    var reader = io.reader_or_stdin(input.path())
    _ = reader.fill(container.signature_size)
    container.check_signature(reader.buffered(), kind)
    reader.read_all()
  })
}

fn decode(input: cli.FileOrDash, output: cli.FileOrDash, max_pixels: Int) fails Failure {
  claim before io.save_or_print(path, _) {
    path == output.path()
      and refuse_same_file(input.path(), output.path()) returned _
      and read_compressed(input, :picture) returned _
      and container.decompress returned _
  }

  claim if succeeds { io.save_or_print returned _ }

  refuse_same_file(input.path(), output.path())
  refuse_to_replace(output, :compressed)
  file = read_compressed(input, :picture)
  picture = reading(input.text(), () => container.decompress(file, max_pixels))
  save_picture(output, picture)
}

// `wanted` is the first frame's shape, or none if this is the first.
fn read_frame(frame: FrameFile, wanted: Shape?) -> Survey fails Failure {
  name = frame.path.display()
  if not is_frame_name(frame.name) {
    fail bad_input(name, "a frame's name has to be in UTF-8, with no control character")
  }

  survey = reading(name, () => frame.read())
  if wanted is some(shape) and survey.picture.shape != shape {
    (own, first) = (netpbm.summary(survey.picture.shape), netpbm.summary(shape))
    fail bad_input(name, "it's {own}, but the first frame is {first}")
  }

  survey
}

fn pack(folder: cli.File, output: cli.FileOrDash) fails Failure {
  claim before io.save_or_print(path, _) {
    path == output.path()
      and refuse_same_file never failed
      and read_frame never failed
      and Packer.finish returned _
  }

  claim if succeeds { io.save_or_print returned _ }

  // No frame is read without being compared with the folder's list.
  claim never uses netpbm.read_file except [FrameFile.read]

  frames = reading(folder.text(), () => folders.list(folder.path()))
  for frame in frames { refuse_same_file(frame.path, output.path()) }
  refuse_to_replace(output, :pictures)
  first = frames.first() else fail bad_input(folder.text(), "it has no .pgm, .ppm or .pnm frames")

  var packer = Packer.new(first.name, read_frame(first, none))
  for frame in frames[1..] { packer.add(frame.name, read_frame(frame, packer.shape())) }
  file = packer.finish()
  save_compressed(output, file)
}

fn unpack(input: cli.FileOrDash, folder: cli.File, max_pixels: Int) fails Failure {
  claim before folders.save(path, _) {
    path == folder.path() and read_compressed(input, :shot) returned _ and packing.admit returned _
  }

  claim if succeeds { folders.save returned _ }

  if io.exists(folder.path()) catch e { fail unwritable(e) } { fail taken(folder) }

  file = read_compressed(input, :shot)
  shot = reading(input.text(), () => packing.admit(file, max_pixels))
  reading(input.text(), () => {
    folders.save(folder.path(), shot) catch error.Error(e) { fail unsaved(folder, e) }
  })
}

fn taken(folder: cli.File) -> Failure {
  wrong_file("{folder}", "it already exists, and unpack makes a new folder")
}

// Another program may have taken the folder's name meanwhile. The code is also "exists" if the disk
// takes two frames' names for the same.
fn unsaved(folder: cli.File, failure: error.Error) -> Failure {
  is_taken =
    failure.code == "exists" and (io.exists(folder.path()) catch e { return unwritable(e) })
  if is_taken {
    taken(folder)
  } else {
    Failure { exit_code: 3, message: "{folder}: {failure.reason}" }
  }
}

fn decode_frame(input: cli.FileOrDash, name: Str, output: cli.FileOrDash, max_pixels: Int)
    fails Failure {
  claim before io.save_or_print(path, _) {
    path == output.path()
      and refuse_same_file(input.path(), output.path()) returned _
      and read_compressed(input, :shot) returned _
      and packing.picture_at returned _
  }

  claim if succeeds { io.save_or_print returned _ }

  refuse_same_file(input.path(), output.path())
  refuse_to_replace(output, :compressed)
  file = read_compressed(input, :shot)
  shot = reading(input.text(), () => packing.admit(file, max_pixels))
  index = shot.find(system.raw_name_bytes(name))
    else fail bad_input(input.text(), "it has no frame named {name} (use list to see its frames)")

  picture = reading(input.text(), () => packing.picture_at(shot, index))
  save_picture(output, picture)
}

fn list(input: cli.FileOrDash) fails Failure {
  refuse_same_file(input.path(), none)
  file = read_compressed(input, :shot)
  shot = reading(input.text(), () => Shot.read(file))
  io.with_stdout(add => {
    add("{netpbm.summary(shot.shape)}\n")
    for frame in shot.frames {
      add(concat([if frame.content is :held { "held " } else { "new " }, frame.name, "\n"]))
    }
  }) catch e {
    fail unwritable(e)
  }
}

fn run(command: Command) fails Failure {
  match command {
    :encode(input, output) => encode(input, output)
    :decode(input, output, Decoding { frame, max_pixels }) => match frame {
      some(name) => decode_frame(input, name.text(), output, max_pixels)
      none => decode(input, output, max_pixels)
    }
    :pack(folder, output) => pack(folder, output)
    :unpack(input, folder, limits) => unpack(input, folder, limits.max_pixels)
    :list(input) => list(input)
  }
}

fn main() -> u8 {
  options = cli.read<Options>("fcb") catch e { return cli.report(e) }
  run(options.command) catch e {
    return io.report(e.exit_code, "fcb: {system.unquoted_line(e.message)}")
  }

  0
}
