// Reads and writes binary PGM and PPM files, without ever holding all of their pixels.
import cores
import io
import ./matte { Channels, Matte, MaxSample, Shape, Side }
import ./scanning { SampleTooLarge, Scanner, Strip, Survey, Surveyor, margin }

pub type BadPicture =
  | not_netpbm
  | bad_header
  | bad_size
  | bad_max_sample
  | sample_too_large(SampleTooLarge)
  | cut_short
  | trailing_bytes

pub BadPicture is Shown {
  fn text(self) -> Text {
    match self {
      :not_netpbm => "it isn't a binary PGM or PPM picture"
      :bad_header => "its header has something other than a number where one should be"
      :bad_size => "its width and height have to be from 1 to 2,147,483,647"
      :bad_max_sample => "its maximum sample has to be from 1 to 65,535"
      :sample_too_large(at) => "the pixel at ({at.x}, {at.y}) is above the header's maximum"
      :cut_short => "it's cut short"
      :trailing_bytes => "there's more data after its last row"
    }
  }
}

// Reads standard input if there's no path.
pub fn read(path: Path?) -> Survey {
  file = match path {
    some(from) => io.open(from)
    none => io.open_stdin() else {
      var input = io.stdin()
      shape = read_shape(edit input)
      return read_in_order(edit input, shape)
    }
  }

  if file.stat().kind is :file {
    file.fail_if_changed(() => read_file(file))
  } else {
    read_file(file)
  }
}

// The caller has to watch for changes to the file.
pub fn read_file(file: io.File) -> Survey {
  var input = file.reader()
  shape = read_shape(edit input)

  // A file of the wrong size is read in order, which finds the first thing that's wrong with it.
  start = input.position()
  size = shape.row_size().checked_mul(shape.height)
  if is_worth_threads(shape) and size is not none and size == input.size().map(all => all - start) {
    read_strips_at_once(file, start, shape)
  } else {
    read_in_order(edit input, shape)
  }
}

// Each strip that's read apart has its own buffer, scanner and reads, which only pay for themselves
// if it's large. Rows of this many bytes make it 32 KB.
const min_row_size_for_threads = 512

// One core scans fewer pixels than this in less time than it takes to start the others.
const min_area_for_threads = 1 << 19

// Both thresholds are rough. They only affect the speed, and not the compressed bytes.
fn is_worth_threads(shape: Shape) -> Bool {
  shape.row_size() >= min_row_size_for_threads
    and shape.strip_count() > 1
    and shape.area() >= min_area_for_threads
}

fn read_shape(edit input: io.Reader) -> Shape {
  read_header(() => {
    if input.fill(1) == 0 { fail BadPicture.cut_short }
    byte = input.buffered()[0]
    input.skip(1)
    byte
  })
}

// A strip, with the row above it and its own last row as they were read.
data Reading { strip: Strip, above: List<u8>?, last_row: List<u8> }

// The strips that have been read so far.
data Progress { surveyor: Surveyor, last_row: List<u8>? = none }

// The row between two strips is read for each of them, and their cracks only meet if both saw the
// same pixels. The file's time can't vouch for that, since not every write changes it.
fn read_strips_at_once(file: io.File, start: Int, shape: Shape) -> Survey {
  all = cores.fold(
    List.filled_by(shape.strip_count(), strip => strip),
    :in_order,
    Progress { surveyor: Surveyor.new(shape) },
    strip => read_strip(file, start, shape, strip),
    (edit so_far, take next) => {
      if next.above != so_far.last_row { fail file.error(:changed) }
      so_far.surveyor.add(take next.strip)
      so_far.last_row = take next.last_row
    },
  )

  (take all.surveyor).finish()
}

// About this many bytes are read at a time, so that they're scanned while they're in the cache.
const read_size = 96 * 1024

// The pixels begin at `start` in the file.
fn read_strip(file: io.File, start: Int, shape: Shape, strip: Int) -> Reading {
  (top, bottom) = shape.rows_of(strip)
  row_size = shape.row_size()
  rows_at_once = read_size.ceil_div(row_size)

  // The row above is kept in front of those that were just read.
  var scanner = Scanner.new(shape)
  var rows = List.filled((1 + rows_at_once) * row_size + 2 * margin, u8(0))
  fresh = margin + row_size
  var above: List<u8>? = none
  if top > 0 {
    read_exactly(file, start + (top - 1) * row_size, edit rows[margin..fresh])
    above = copy rows[margin..fresh]
  }

  var y = top
  while y < bottom {
    count = min(rows_at_once, bottom - y)
    read_exactly(file, start + y * row_size, edit rows[fresh..fresh + count * row_size])
    for i in 0..count {
      at = fresh + i * row_size
      add_row(edit scanner, rows, y + i, at, above: if y + i == 0 { at } else { at - row_size })
    }

    rows.copy_items(margin + count * row_size, margin, row_size)
    y += count
  }

  Reading { strip: scanner.end_strip(), above, last_row: copy rows[margin..fresh] }
}

// A file that has shrunk fails as it does in a Reader.
fn read_exactly(file: io.File, at: Int, edit into: [u8]) {
  if file.read_at(at, edit into) < into.size { fail file.error(:busy) }
}

fn add_row(edit scanner: Scanner, rows: [u8], y: Int, at: Size, above: Size) fails BadPicture {
  scanner.add_row(rows, y, at, above) catch pixel { fail BadPicture.sample_too_large(pixel) }
}

fn read_in_order(edit input: io.Reader, shape: Shape) -> Survey {
  // Nothing is set aside until a row has arrived, so a header that lies can't fill memory.
  row_size = shape.row_size()
  fill(edit input, row_size)
  var scanner = Scanner.new(shape), surveyor = Surveyor.new(shape)
  var rows = List.filled(min(shape.height, 2) * row_size + 2 * margin, u8(0))
  for strip in 0..shape.strip_count() {
    (top, bottom) = shape.rows_of(strip)
    for y in top..bottom {
      (at, other) = (margin + y % 2 * row_size, margin + (y + 1) % 2 * row_size)
      fill(edit input, row_size)
      rows[at..at + row_size].copy_from(input.buffered()[..row_size])
      input.skip(row_size)
      add_row(edit scanner, rows, y, at, above: if y == 0 { at } else { other })
    }

    surveyor.add(scanner.end_strip())
  }

  if input.fill(1) > 0 { fail BadPicture.trailing_bytes }
  surveyor.finish()
}

// The buffer grows only as data arrives.
fn fill(edit input: io.Reader, size: Size) {
  while input.buffered().size < size {
    wanted = min(size, 2 * input.buffered().size + 4096)
    if input.fill(wanted) < wanted { fail BadPicture.cut_short }
  }
}

pub fn write<E>(picture: Matte, emit: fn([u8]) fails E) {
  proved require picture.can_be_painted()

  picture.paint(header(picture.shape), emit)
}

table magic_digit(channels: Channels) -> u8 {
  :gray  => '5'
  :color => '6'
}

// Whether a file that starts so is meant to be a picture.
pub fn has_magic(start: [u8]) -> Bool {
  Channels.all.any(channels => start.starts_with(['P', magic_digit(channels)]))
}

fn header(shape: Shape) -> Text {
  "P{Char(magic_digit(shape.channels))}\n{shape.width} {shape.height}\n{shape.max_sample}\n"
}

// The header's fields on one line.
pub fn summary(shape: Shape) -> Text { header(shape).trim_end().replace("\n", " ") }

// Takes bytes from `next` up to the one before the first pixel.
fn read_header<E>(next: fn() -> u8 fails E) -> Shape {
  if next() != 'P' { fail BadPicture.not_netpbm }
  digit = next()
  channels =
    Channels.all.first_where(kind => magic_digit(kind) == digit) else fail BadPicture.not_netpbm

  width = Side.of(read_number(next, too_large: :bad_size)) else fail BadPicture.bad_size
  height = Side.of(read_number(next, too_large: :bad_size)) else fail BadPicture.bad_size
  max_sample =
    MaxSample.of(read_number(next, too_large: :bad_max_sample)) else fail BadPicture.bad_max_sample
  Shape { width, height, channels, max_sample }
}

// The library's is_space leaves out the vertical tab.
const spaces = ascii_set(" \t\n\u{b}\u{c}\r")

// Reads a number, the spaces before it and one space after it.
fn read_number<E>(next: fn() -> u8 fails E, too_large: BadPicture) -> Int {
  var byte = skip_comment(next)
  while spaces.has(byte) { byte = skip_comment(next) }

  var number = 0
  while not spaces.has(byte) {
    digit = byte.to_digit(10) else fail BadPicture.bad_header
    number = 10 * number + digit
    if number > u32.max_value() { fail too_large }
    byte = skip_comment(next)
  }

  number
}

// Returns the next byte. A comment counts as the line break that ends it.
fn skip_comment<E>(next: fn() -> u8 fails E) -> u8 {
  var byte = next()
  if byte == '#' {
    while byte != '\n' and byte != '\r' { byte = next() }
  }

  byte
}
