// Guards the files that an output mustn't replace, and saves it.
import cli
import error
import io
import ./container
import ./failures { Failure, unreadable, unwritable, wrong_file }
import ./matte { Matte }
import ./netpbm

// A standard stream may have been redirected to the file. A terminal or a socket can be both input
// and output, since what's written to one isn't what's read from it.
pub fn refuse_same_file(input: Path?, output: Path?) fails Failure {
  source = (io.stat(input else "/dev/stdin") catch e { fail unreadable(e) }) else return
  target = (io.stat(output else "/dev/stdout") catch e { fail unwritable(e) }) else return
  if source.is_same_file(target) and source.kind is not :char_device | :socket {
    fail wrong_file(output?.display() else "-", "the output would replace the input")
  }
}

// What a command never replaces, since it writes the other kind of file.
pub table Spared | noun: Str {
  pictures       | "a picture"
  compressed     | "a compressed file"
}

// Standard output is written to and not replaced, even if it has been redirected to a file.
const standard_output_names: [Str] = ["/dev/stdout", "/dev/fd/1", "/proc/self/fd/1"]

// Returns the first bytes of the regular file that the output would replace, if there is one.
pub fn start_of_replaced(output: cli.FileOrDash) -> List<u8> fails io.Error {
  path = output.path() else return []
  if standard_output_names.has(output.text()) or io.stat(path)?.kind != :file { return [] }

  var start = List.filled(container.signature_size, u8(0))
  size = io.open(path).read_at(0, edit start)
  start.truncate(size)
  start
}

pub fn refuse_to_replace(output: cli.FileOrDash, spared: Spared) fails Failure {
  start = start_of_replaced(output) catch e { fail unwritable(e) }
  is_spared = match spared {
    :pictures => netpbm.has_magic(start)
    :compressed => container.kind_of(start) is not none
  }

  if is_spared {
    fail wrong_file(output.text(), "the output would replace {spared.noun}")
  }
}

// These two look at the old file again at the last moment, since the work may have taken minutes.
pub fn save_compressed(output: cli.FileOrDash, file: [u8]) fails Failure {
  io.save_or_print(output.path(), add => {
    add(file)
    refuse_to_replace(output, :pictures)
  }) catch io.Error(e) {
    fail unwritable(e)
  }
}

pub fn save_picture(output: cli.FileOrDash, picture: Matte) fails Failure {
  proved require picture.can_be_painted()

  io.save_or_print(output.path(), add => {
    netpbm.write(picture, add)
    refuse_to_replace(output, :compressed)
  }) catch io.Error(e) {
    fail unwritable(e)
  }
}

pub fn refuse_existing(folder: cli.File) fails Failure {
  if io.exists(folder.path()) catch e { fail unwritable(e) } { fail taken(folder) }
}

fn taken(folder: cli.File) -> Failure {
  wrong_file("{folder}", "it already exists, and unpack makes a new folder")
}

// Another program may have taken the folder's name meanwhile. The code is also "exists" if the disk
// takes two frames' names for the same.
pub fn unsaved(folder: cli.File, failure: error.Error) -> Failure {
  is_taken =
    failure.code == "exists" and (io.exists(folder.path()) catch e { return unwritable(e) })
  if is_taken {
    taken(folder)
  } else {
    Failure { exit_code: 3, message: "{folder}: {failure.reason}" }
  }
}
