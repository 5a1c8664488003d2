// The compressed file.
//
//   3 bytes    "FCB"
//   1 byte     the format's version, which is 1
//   1 byte     the method: 0 for row runs, or 1 for borders
//   1 byte     the samples in a pixel, 1 or 3
//   3 varints  the width, the height and the maximum sample, in LEB128
//   the body   one stream from the arithmetic coder: the palette, and then what the method stores
//   4 bytes    the CRC-32 of all that comes before, lowest byte first
//
// The body can only be read with the very predictions that wrote it, so any change to a prediction
// needs a new version.
import crc
import leb128
import ./arithmetic { Malformed }
import ./borders
import ./counts { count_is_full }
import ./matte { Channels, Matte, MaxSample, Shape, Side }
import ./palette { Palette }
import ./pieces { is_too_busy, max_strip_runs }
import ./pipeline { GivenUp }
import ./row_runs { RowCoder, describes, is_well_formed }
import ./scanning { Survey }

const version = 1
pub const checksum_size = 4

// A shot's file begins and ends as a picture's does. shot.stet has what lies between.
pub table Kind | magic: Str {
  picture      | "FCB"
  shot         | "FCS"
}

pub table Method | code: u8 {
  row_runs       | 0
  borders        | 1
}

// A picture as one of the methods has coded it. The encoder owns the bytes that it makes, and all
// else borrows them, so that reading a file copies nothing.
pub data Body<B> { method: Method, bytes: B }

pub fn borrowed(body: Body<List<u8>>) -> Body<[u8]> {
  Body { method: body.method, bytes: body.bytes }
}

pub table BadFile | message: Str {
  not_compressed  | "it isn't a compressed matte"
  other_version   | "it's in a version of the format that this program doesn't know"
  bad_checksum    | "it's damaged or cut short, since its checksum is wrong"
  malformed       | "its checksum is right, but it doesn't describe a picture"
  malformed_shot  | "its checksum is right, but it doesn't describe a shot"
  is_shot         | "it's a shot, so use unpack, or decode --frame NAME"
  is_picture      | "it's a single picture and not a shot, so use decode without --frame"
}

// A few bytes can describe a picture that no machine could hold. This admits a 16K frame.
pub const default_max_pixels = 134_217_728

pub spec fn is_within(shape: Shape, max_pixels: Int) -> Bool {
  shape.width * shape.height <= max_pixels
}

pub data TooManyPixels { shape: Shape, max_pixels: Int }

pub fn compress(survey: Survey, max_runs: Size = max_strip_runs) -> List<u8> {
  // The file has what was chosen, under that method's code.
  claim wrap returned result
  claim before wrap(shape, body) {
    shape == survey.picture.shape
      and last choose returned chosen
      and chosen.method == body.method
      and chosen.bytes == body.bytes
  }

  wrap(survey.picture.shape, borrowed(encode(survey, max_runs)))
}

// Codes the picture by the smaller method. One with more than `max_runs` in a strip is too busy to
// be stored as borders.
pub fn encode(survey: Survey, max_runs: Size = max_strip_runs) -> Body<List<u8>> {
  claim last choose returned result
  claim before choose(_, _, _, traced) {
    match traced {
      some(bytes) => borders.encode returned bytes
      none => borders.encode failed _ or survey.picture.strips.any(runs => runs.count() > max_runs)
    }
  }

  Survey { picture, palette, .. } = survey
  var rival: RowCoder? = RowCoder.new(picture, palette)
  traced: List<u8>? = if is_too_busy(picture, max_runs) {
    none
  } else {
    borders.encode(survey, edit rival) catch GivenUp(_) { none }
  }

  rows = take rival else panic("the rival is always given back")
  choose(rows, picture, palette, traced)
}

// Codes the picture by this method, even if the other would be smaller.
pub fn encode_by(method: Method, survey: Survey) -> Body<List<u8>> {
  bytes = match method {
    :row_runs => row_runs.encode_all(survey.picture, survey.palette)
    :borders => borders.encode_all(survey)
  }

  Body { method, bytes }
}

// `traced` is none if the borders were given up.
fn choose(
  take rows: RowCoder,
  picture: Matte,
  palette: Palette,
  take traced: List<u8>?,
) -> Body<List<u8>> {
  spec runs_size = (old rows).full_size(picture, palette)

  // Row runs are chosen exactly when they're smaller.
  claim if old traced is some(bytes) and bytes.size <= runs_size {
    result.method == :borders and result.bytes == bytes
  } else {
    result.method == :row_runs and result.bytes.size == runs_size
  }

  max_size = if traced is some(bytes) { bytes.size - 1 } else { Int.max_value() }
  match rows.finish(picture, palette, max_size) {
    some(runs) => Body { method: :row_runs, bytes: runs }
    none => Body { method: :borders, bytes: take traced else panic("row runs had no limit") }
  }
}

pub fn decompress(file: [u8], max_pixels: Int = default_max_pixels) -> Matte
    fails BadFile | TooManyPixels {
  // No file, however it was made, can crash the decoder.
  claim never panics except [count_is_full]
  claim if succeeds { result.can_be_painted() }

  // No picture comes from a file whose checksum is wrong.
  claim if succeeds {
    file.size >= 8 and file.le32(file.size - 4) == crc.crc32(0, file[..file.size - 4])
  }

  // No picture is over the limit.
  claim if succeeds { is_within(result.shape, max_pixels) }

  // A file is called too large exactly when it's sound as far as its body, and declares too much.
  claim if unwrapped(file) is some((shape, _)) and not is_within(shape, max_pixels) {
    fails TooManyPixels(refusal) and refusal.shape == shape
  } else {
    never fails TooManyPixels
  }

  // Row runs aren't refused without cause, and give the picture that they describe.
  claim if unwrapped(file) is some((shape, body))
      and body.method is :row_runs
      and is_within(shape, max_pixels)
      and is_well_formed(body.bytes, shape) {
    succeeds and describes(body.bytes, shape, result)
  }

  (shape, body) = admit(file, max_pixels)
  decode(shape, body) catch Malformed(_) { fail BadFile.malformed }
}

// Judges all but the body.
fn admit(file: [u8], max_pixels: Int) -> (Shape, Body<[u8]>) fails BadFile | TooManyPixels {
  // This takes no memory, whatever size the file declares.
  claim never allocates

  (shape, body) = read_header(checked_contents(file, :picture)) else fail BadFile.malformed
  if shape.area() > max_pixels { fail TooManyPixels { shape, max_pixels } }
  (shape, body)
}

pub spec fn unwrapped(file: [u8]) -> (Shape, Body<[u8]>)? {
  read_header(checked_contents(file, :picture) catch _ { return none })
}

pub spec fn file_size(shape: Shape, body: [u8]) -> Int {
  signature_size + 1 + shape_bytes(shape).size + body.size + checksum_size
}

pub fn wrap(shape: Shape, body: Body<[u8]>) -> List<u8> {
  // The checksum is right, and the shape, the method and the bytes all come back.
  claim unwrapped(result) == (shape, body)
  claim result.size == file_size(shape, body.bytes)

  var file = signature(:picture)
  file.push(body.method.code)
  put_shape(edit file, shape)
  file.extend(body.bytes)
  proof shape_reads_back(file[5..], shape, body.bytes)
  put_checksum(edit file)
  file
}

pub spec fn shape_bytes(shape: Shape) -> [u8] {
  [u8(shape.channels.count)]
    + leb128.encoding(shape.width)
    + leb128.encoding(shape.height)
    + leb128.encoding(shape.max_sample)
}

pub fn put_shape(edit file: List<u8>, shape: Shape) {
  claim file == old file + shape_bytes(shape)

  file.push(u8(shape.channels.count))
  for number in [shape.width, shape.height, shape.max_sample] { leb128.put(edit file, u64(number)) }
}

proof fn shape_reads_back(bytes: [u8], shape: Shape, rest: [u8]) {
  require bytes == shape_bytes(shape) + rest
  claim read_shape(bytes) == (shape, rest)

  // Each number is read back from where the one before it ends.
  (width, height) = (leb128.encoding(shape.width), leb128.encoding(shape.height))
  leb128.reads_back(bytes[1..], u64(shape.width))
  leb128.reads_back(bytes[1 + width.size..], u64(shape.height))
  leb128.reads_back(bytes[1 + width.size + height.size..], u64(shape.max_sample))
}

pub fn put_checksum(edit file: List<u8>) { file.put_le32(crc.crc32(0, file)) }

// This many bytes tell whether the rest is worth reading.
pub const signature_size = 4

pub fn signature(kind: Kind) -> List<u8> { kind.magic.bytes + [version] }

// What a file that starts so is meant to be, whatever its version.
pub fn kind_of(start: [u8]) -> Kind? { Kind.all.first_where(kind => start.starts_with(kind.magic)) }

pub fn check_signature(start: [u8], wanted: Kind) fails BadFile {
  kind = kind_of(start) else fail :not_compressed
  if start.get(kind.magic.size) is some(found) and found != version { fail :other_version }
  if kind != wanted {
    fail if kind is :shot { :is_shot } else { :is_picture }
  }
}

// Returns what lies between the version and the checksum.
pub fn checked_contents(file: [u8], kind: Kind) -> [u8] fails BadFile {
  claim never panics

  check_signature(file, kind)
  end = file.size - checksum_size
  contents = file.slice(signature_size, end) else fail :bad_checksum
  if file.load_le32(end) != crc.crc32(0, file[..end]) { fail :bad_checksum }
  contents
}

pub fn decode(shape: Shape, body: Body<[u8]>) -> Matte fails Malformed {
  claim if succeeds { result.shape == shape and result.can_be_painted() }
  claim if body.method is :row_runs and is_well_formed(body.bytes, shape) {
    succeeds and describes(body.bytes, shape, result)
  }

  match body.method {
    :row_runs => row_runs.decode(body.bytes, shape)
    :borders => borders.decode(body.bytes, shape)
  }
}

fn read_header(contents: [u8]) -> (Shape, Body<[u8]>)? {
  claim never panics

  method = try read_method(try contents.first())
  (shape, bytes) = try read_shape(contents[1..])
  (shape, Body { method, bytes })
}

pub fn read_method(code: u8) -> Method? { Method.all.first_where(known => known.code == code) }

// Also returns the bytes that come after the shape.
pub fn read_shape(bytes: [u8]) -> (Shape, [u8])? {
  claim never panics

  channel_count = try bytes.first()
  channels = try Channels.all.first_where(known => known.count == channel_count)

  var at = 1
  width = try Side.of(try leb128.read(bytes, edit at))
  height = try Side.of(try leb128.read(bytes, edit at))
  max_sample = try MaxSample.of(try leb128.read(bytes, edit at))
  (Shape { width, height, channels, max_sample }, bytes[at..])
}
