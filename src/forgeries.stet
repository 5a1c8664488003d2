// No file can crash the decoder. The program doesn't call these. They're the commands that decode,
// without the files, so that a claim can cover all that's left.
import ./container
import ./container { BadFile, TooManyPixels }
import ./counts { count_is_full }
import ./netpbm
import ./packing

pub fn picture_file_of(file: [u8], max_pixels: Int) -> List<u8> fails BadFile | TooManyPixels {
  claim never panics except [count_is_full]

  var contents = List<u8>()
  netpbm.write(container.decompress(file, max_pixels), piece => contents.extend(piece))
  contents
}

pub fn frame_file_of(file: [u8], name: [u8], max_pixels: Int) -> List<u8>?
    fails BadFile | TooManyPixels {
  claim never panics except [count_is_full]

  shot = packing.admit(file, max_pixels)
  var contents = List<u8>()
  netpbm.write(packing.picture_at(shot, try shot.find(name)), piece => contents.extend(piece))
  contents
}

pub fn frame_files_of(file: [u8], max_pixels: Int) -> List<u8> fails BadFile | TooManyPixels {
  claim never panics except [count_is_full]

  var contents = List<u8>()
  packing.each_picture(packing.admit(file, max_pixels), (_, picture) => {
    netpbm.write(picture, piece => contents.extend(piece))
  })

  contents
}
