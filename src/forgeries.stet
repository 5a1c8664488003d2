// No file can crash the decoder. The program doesn't call this. It's the `decode` command without
// the files, so that a claim can cover all that's left.
import ./container
import ./container { BadFile, TooManyPixels }
import ./counts { count_is_full }
import ./netpbm

pub fn picture_file_of(file: [u8], max_pixels: Int) -> List<u8> fails BadFile | TooManyPixels {
  claim never panics except [count_is_full]

  var contents = List<u8>()
  netpbm.write(container.decompress(file, max_pixels), piece => contents.extend(piece))
  contents
}
