// The command line. The comments on these types are printed as its help. That's why decode and
// unpack each declare --max-pixels: a field has one comment, and they describe it differently.
import cli
import ./container { default_max_pixels }

// Compresses flat color mattes without loss. For standard input or output, name the file -.
// decode and unpack refuse a picture of more pixels than --max-pixels N (134217728 by default).
pub data Options { command: Command }

pub type Command =
  | encode(picture: cli.FileOrDash, compressed: cli.FileOrDash)  // compress a binary PGM or PPM
  | decode(compressed: cli.FileOrDash, picture: cli.FileOrDash, Decoding)  // get the picture back
  | pack(folder: cli.File, shot: cli.FileOrDash)  // compress a folder of frames into one file
  | unpack(shot: cli.FileOrDash, folder: cli.File, Limits)  // get the frames back, in a new folder
  | list(shot: cli.FileOrDash)  // print a shot's kind and size, and its frames

pub data Decoding {
  frame: cli.AnyText?,  // take the frame of this name from a shot

  // refuse a picture whose width times height is over N
  max_pixels: PixelCount = default_max_pixels,
}

pub data Limits {
  // refuse frames whose width times height is over N
  max_pixels: PixelCount = default_max_pixels,
}

type PixelCount = Int where it >= 1

pub Options is cli.Cli { command as "COMMAND" }
pub Decoding is cli.Cli { frame as "--frame NAME", max_pixels as "--max-pixels N" }
pub Limits is cli.Cli { max_pixels as "--max-pixels N" }
