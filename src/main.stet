// The five commands, and the claims that hold across them.
import cli
import error
import file_trees
import io
import system
import ./borders
import ./container { is_within }
import ./failures { Failure, bad_input, reading, unwritable }
import ./folders { FrameFile }
import ./inputs { read_compressed, read_frame }
import ./matte { Shape }
import ./netpbm
import ./options { Command, Decoding, Options }
import ./outputs {
  refuse_existing, refuse_same_file, refuse_to_replace, save_compressed, save_picture,
  start_of_replaced, unsaved,
}
import ./packing { Packer }
import ./row_runs
import ./shot { Shot }

// Files are only changed by replacing the output whole, or by making a new folder whole.
claim never uses files except [
  files.read,
  io.save_or_print,
  file_trees.save_tree_with,
  file_trees.TreeWriter.add_file,
]

// Neither method begins on a picture that's over the limit that the command line gave.
claim before row_runs.decode(_, shape) { is_allowed(shape) }
claim before borders.decode(_, shape) { is_allowed(shape) }

spec fn is_allowed(shape: Shape) -> Bool {
  any cli.read<Options>(_, _, _, _, _) returned options {
    match options.command {
      :decode(_, _, decoding) => is_within(shape, decoding.max_pixels)
      :unpack(_, _, limits) => is_within(shape, limits.max_pixels)
      else => false
    }
  }
}

// No command begins to save over a file that it last saw to be of the kind that it reads.
claim before io.save_or_print(path, _) {
  last start_of_replaced(output) returned start and output.path() == path and may_replace(start)
}

spec fn may_replace(start: [u8]) -> Bool {
  any cli.read<Options>(_, _, _, _, _) returned options {
    match options.command {
      :encode(_, _) | :pack(_, _) => not start.starts_with("P5") and not start.starts_with("P6")
      :decode(_, _, _) => not start.starts_with("FCB") and not start.starts_with("FCS")
      else => false
    }
  }
}

fn encode(input: cli.FileOrDash, output: cli.FileOrDash) fails Failure {
  // The output isn't touched until all of the input has been accepted.
  claim before io.save_or_print(path, _) {
    path == output.path()
      and refuse_same_file(input.path(), output.path()) returned _
      and netpbm.read(input.path()) returned _
  }

  claim if succeeds { io.save_or_print returned _ }

  refuse_same_file(input.path(), output.path())
  refuse_to_replace(output, :pictures)
  survey = reading(input.text(), () => netpbm.read(input.path()))
  save_compressed(output, container.compress(survey))
}

fn decode(input: cli.FileOrDash, output: cli.FileOrDash, max_pixels: Int) fails Failure {
  claim before io.save_or_print(path, _) {
    path == output.path()
      and refuse_same_file(input.path(), output.path()) returned _
      and read_compressed(input, :picture) returned _
      and container.decompress returned _
  }

  claim if succeeds { io.save_or_print returned _ }

  refuse_same_file(input.path(), output.path())
  refuse_to_replace(output, :compressed)
  file = read_compressed(input, :picture)
  picture = reading(input.text(), () => container.decompress(file, max_pixels))
  save_picture(output, picture)
}

fn decode_frame(input: cli.FileOrDash, name: Str, output: cli.FileOrDash, max_pixels: Int)
    fails Failure {
  claim before io.save_or_print(path, _) {
    path == output.path()
      and refuse_same_file(input.path(), output.path()) returned _
      and read_compressed(input, :shot) returned _
      and packing.picture_at returned _
  }

  claim if succeeds { io.save_or_print returned _ }

  refuse_same_file(input.path(), output.path())
  refuse_to_replace(output, :compressed)
  file = read_compressed(input, :shot)
  shot = reading(input.text(), () => packing.admit(file, max_pixels))
  index = shot.find(system.raw_name_bytes(name))
    else fail bad_input(input.text(), "it has no frame named {name} (use list to see its frames)")

  picture = reading(input.text(), () => packing.picture_at(shot, index))
  save_picture(output, picture)
}

fn pack(folder: cli.File, output: cli.FileOrDash) fails Failure {
  claim before io.save_or_print(path, _) {
    path == output.path()
      and refuse_same_file never failed
      and read_frame never failed
      and Packer.finish returned _
  }

  claim if succeeds { io.save_or_print returned _ }

  // No frame is read without being compared with the folder's list.
  claim never uses netpbm.read_file except [FrameFile.read]

  frames = reading(folder.text(), () => folders.list(folder.path()))
  for frame in frames { refuse_same_file(frame.path, output.path()) }
  refuse_to_replace(output, :pictures)
  first = frames.first() else fail bad_input(folder.text(), "it has no .pgm, .ppm or .pnm frames")

  var packer = Packer.new(first.name, read_frame(first, none))
  for frame in frames[1..] { packer.add(frame.name, read_frame(frame, packer.shape())) }
  file = packer.finish()
  save_compressed(output, file)
}

fn unpack(input: cli.FileOrDash, folder: cli.File, max_pixels: Int) fails Failure {
  claim before folders.save(path, _) {
    path == folder.path() and read_compressed(input, :shot) returned _ and packing.admit returned _
  }

  claim if succeeds { folders.save returned _ }

  refuse_existing(folder)
  file = read_compressed(input, :shot)
  shot = reading(input.text(), () => packing.admit(file, max_pixels))
  reading(input.text(), () => {
    folders.save(folder.path(), shot) catch error.Error(e) { fail unsaved(folder, e) }
  })
}

fn list(input: cli.FileOrDash) fails Failure {
  refuse_same_file(input.path(), none)
  file = read_compressed(input, :shot)
  shot = reading(input.text(), () => Shot.read(file))
  io.with_stdout(add => {
    add("{netpbm.summary(shot.shape)}\n")
    for frame in shot.frames {
      add(concat([if frame.content is :held { "held " } else { "new " }, frame.name, "\n"]))
    }
  }) catch e {
    fail unwritable(e)
  }
}

fn run(command: Command) fails Failure {
  match command {
    :encode(input, output) => encode(input, output)
    :decode(input, output, Decoding { frame, max_pixels }) => match frame {
      some(name) => decode_frame(input, name.text(), output, max_pixels)
      none => decode(input, output, max_pixels)
    }
    :pack(folder, output) => pack(folder, output)
    :unpack(input, folder, limits) => unpack(input, folder, limits.max_pixels)
    :list(input) => list(input)
  }
}

fn main() -> u8 {
  options = cli.read<Options>("fcb") catch e { return cli.report(e) }
  run(options.command) catch e {
    return io.report(e.exit_code, "fcb: {system.unquoted_line(e.message)}")
  }

  0
}
