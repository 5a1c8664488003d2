// This folder is the plain version of the program, which the tests compare the fast one with. It
// shares no code with that, and defines version 1 of the format.
//
// The compressed file.
//
//   3 bytes    "FCB"
//   1 byte     the format's version, which is 1
//   1 byte     the method: 0 for row runs, or 1 for borders
//   1 byte     the samples in a pixel, 1 or 3
//   3 varints  the width, the height and the maximum sample, in LEB128
//   the body   one stream from the arithmetic coder: the palette, and then what the method stores
//   4 bytes    the CRC-32 of all that comes before, lowest byte first
//
// The body can only be read with the very predictions that wrote it, so any change to a prediction
// needs a new version.
import crc
import leb128
import ./arithmetic { Malformed }
import ./borders
import ./matte { Channels, Matte, MaxSample, Shape, Side }
import ./palette { Palette }
import ./row_runs

const magic = "FCB"
const version = 1
const checksum_size = 4

table Method | code: u8 {
  row_runs   | 0
  borders    | 1
}

pub table BadFile | message: Str {
  not_compressed  | "it isn't a compressed matte"
  other_version   | "it's in a version of the format that this program doesn't know"
  bad_checksum    | "it's damaged or cut short, since its checksum is wrong"
  malformed       | "its checksum is right, but it doesn't describe a picture"
}

pub data TooManyPixels {}

pub fn compress(picture: Matte) -> List<u8> {
  palette = Palette.of(picture.labels)
  traced = borders.encode(picture, palette)
  match row_runs.encode(picture, palette, max_size: traced.size - 1) {
    some(runs) => wrap(:row_runs, picture.shape, runs)
    none => wrap(:borders, picture.shape, traced)
  }
}

pub fn decompress(file: [u8], max_pixels: Int) -> Matte fails BadFile | TooManyPixels {
  decode(checked_contents(file), max_pixels) catch Malformed(_) { fail BadFile.malformed }
}

fn wrap(method: Method, shape: Shape, body: [u8]) -> List<u8> {
  var file = copy magic.bytes
  file.extend([version, method.code, u8(shape.channels.count)])
  for number in [shape.width, shape.height, shape.max_sample] { leb128.put(edit file, u64(number)) }
  file.extend(body)
  file.put_le32(crc.crc32(0, file))
  file
}

// Returns what lies between the version and the checksum.
fn checked_contents(file: [u8]) -> [u8] fails BadFile {
  if not file.starts_with(magic) { fail :not_compressed }
  if file.get(magic.size) is some(found) and found != version { fail :other_version }

  end = file.size - checksum_size
  contents = file.slice(magic.size + 1, end) else fail :bad_checksum
  if file.load_le32(end) != crc.crc32(0, file[..end]) { fail :bad_checksum }
  contents
}

fn decode(contents: [u8], max_pixels: Int) -> Matte fails Malformed | TooManyPixels {
  (method, shape, body) = read_header(contents) else fail Malformed {}
  if shape.width * shape.height > max_pixels { fail TooManyPixels {} }
  match method {
    :row_runs => row_runs.decode(body, shape)
    :borders => borders.decode(body, shape)
  }
}

fn read_header(contents: [u8]) -> (Method, Shape, [u8])? {
  [method_code, channel_count, ..] = contents else return none
  method = try Method.all.first_where(known => known.code == method_code)
  channels = try Channels.all.first_where(known => known.count == channel_count)

  var at = 2
  width = try Side.of(try leb128.read(contents, edit at))
  height = try Side.of(try leb128.read(contents, edit at))
  max_sample = try MaxSample.of(try leb128.read(contents, edit at))
  (method, Shape { width, height, channels, max_sample }, contents[at..])
}
