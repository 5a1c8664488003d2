// Reads a command's compressed file, or one of its frames.
import cli
import io
import ./container { Kind }
import ./failures { Failure, bad_input, reading }
import ./folders { FrameFile }
import ./matte { Shape }
import ./netpbm
import ./scanning { Survey }
import ./shot { is_frame_name }

// The wrong file may be huge or endless, so its first bytes are checked before the rest is read.
pub fn read_compressed(input: cli.FileOrDash, kind: Kind) -> List<u8> fails Failure {
  reading(input.text(), () => {
    var reader = io.reader_or_stdin(input.path())
    _ = reader.fill(container.signature_size)
    container.check_signature(reader.buffered(), kind)
    reader.read_all()
  })
}

// `wanted` is the first frame's shape, or none if this is the first.
pub fn read_frame(frame: FrameFile, wanted: Shape?) -> Survey fails Failure {
  name = frame.path.display()
  if not is_frame_name(frame.name) {
    fail bad_input(name, "a frame's name has to be in UTF-8, with no control character")
  }

  survey = reading(name, () => frame.read())
  if wanted is some(shape) and survey.picture.shape != shape {
    (own, first) = (netpbm.summary(survey.picture.shape), netpbm.summary(shape))
    fail bad_input(name, "it's {own}, but the first frame is {first}")
  }

  survey
}
