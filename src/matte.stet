// A matte in memory. It's held as runs of equal pixels, so the memory that it takes follows the
// length of its borders and not its area.
part specs/matte

// A pixel's bytes, read as one big-endian number. The widest pixel has three samples of 16 bits.
pub type Label = Int where 0 <= it < label_limit
pub const label_limit = 1 << 48

// Netpbm's own tools keep a width or a height in a signed 32-bit number.
pub type Side = Int where 1 <= it < 1 << 31
pub type MaxSample = Int where 1 <= it <= 65535

pub type PixelSize = Int where 1 <= it <= 6

pub table Channels | count: Int {
  gray             | 1
  color            | 3
}

pub data Shape { width: Side, height: Side, channels: Channels, max_sample: MaxSample }

fn Shape.sample_size(self) -> Int {
  if @max_sample > 255 { 2 } else { 1 }
}

pub fn Shape.pixel_size(self) -> PixelSize { @channels.count * @sample_size() }
pub fn Shape.area(self) -> Int { @width * @height }
pub fn Shape.row_size(self) -> Size { @width * @pixel_size() }

// Whether a pixel of this picture can hold the label.
pub fn Shape.allows(self, label: Label) -> Bool {
  claim never panics
  claim if result { label < 1 << (8 * @pixel_size()) }

  bits = 8 * @sample_size()
  var rest: Int = label
  for _ in 0..@channels.count {
    if rest & ((1 << bits) - 1) > @max_sample { return false }
    rest >>= bits
  }

  rest == 0
}

// A picture is cut into strips of this many rows, which can be worked on at the same time.
pub const strip_height = 64

pub const max_strips = (1 << 31) / strip_height

pub fn Shape.strip_count(self) -> Size { @height.ceil_div(strip_height) }

// Returns the strip's first row, and the row after its last.
pub fn Shape.rows_of(self, strip: Int) -> (Int, Int) {
  (strip * strip_height, min((strip + 1) * strip_height, @height))
}

// The runs of a strip, in reading order. No run goes past the end of its row.
pub type Runs {
  lengths: List<u8>,  // A 0 stands for the next of the long lengths.
  long_lengths: List<u32>,
  pixels: List<u8>,  // one for each run, and then `padding` zeros
}
  claim @lengths.count_of(0) == @long_lengths.size

// Any pixel can then be read as a whole word or vector.
const padding = 16

pub inline fn label_at(bytes: [u8], at: Int, size: PixelSize) -> Label {
  claim result == label_in(bytes, at, size)

  Int(bytes.load_be64(at) >> (64 - 8 * size))
}

pub fn Runs.count(self) -> Size { @lengths.size }

pub inline fn Runs.label(self, run: Int, size: PixelSize) -> Label {
  claim if 0 <= run < @count() { result == @list(size)[run].label }

  label_at(@pixels, run * size, size)
}

// Calls visit with each run's number and length.
pub inline fn Runs.each<E>(self, visit: fn(Int, Int) fails E) {
  var long = 0
  for run, short in @lengths {
    invariant long == @lengths[..run].count_of(0)

    var length = Int(short)
    if length == 0 {
      length = Int(@long_lengths[long])
      long += 1
    }

    prove length == length_in(@lengths, @long_lengths, run)
    visit(run, length)
  }
}

// How many of a strip's runs have been read, and how many of those were long.
pub data Bookmark { run: Size = 0, long: Size = 0 }

// Returns the next run's length and label.
pub inline fn Runs.next(self, edit at: Bookmark, size: PixelSize) -> (u32, Label)? {
  var length = u32(try @lengths.get(at.run))
  if length == 0 {
    length = try @long_lengths.get(at.long)
    at.long += 1
  }

  at.run += 1
  (length, @label(at.run - 1, size))
}

// Gathers a strip's runs. Their lengths and their labels may come at different times.
pub type RunWriter { lengths: List<u8> = [], long_lengths: List<u32> = [], pixels: List<u8> = [] }
  claim @lengths.count_of(0) == @long_lengths.size

pub fn RunWriter.new() -> RunWriter {
  claim result.is_empty()

  RunWriter {}
}

pub inline fn RunWriter.add_length(edit self, length: Int) {
  claim @lengths.size == old @lengths.size + 1, @pixels == old @pixels
  claim length_in(@lengths, @long_lengths, old @lengths.size) == length
  claim every run in 0..old @lengths.size {
    length_in(@lengths, @long_lengths, run) == length_in(old @lengths, old @long_lengths, run)
  }

  if 0 < length < 256 {
    @lengths.push(u8(length))
  } else {
    @lengths.push(0)
    @long_lengths.push(u32(length))
  }
}

pub inline fn RunWriter.add_label(edit self, label: Label, size: PixelSize) {
  claim @pixels.size == old @pixels.size + size, (old @pixels).is_prefix_of(@pixels)
  claim @lengths == old @lengths, @long_lengths == old @long_lengths
  claim if label < 1 << (8 * size) { label_in(@pixels, old @pixels.size, size) == label }

  if size == 1 {
    @pixels.push(u8(label))
  } else if size == 2 {
    @pixels.put_be16(u16(label))
  } else {
    end = @pixels.size + size
    @pixels.put_be64(u64(label) <<% (64 - 8 * size))
    @pixels.truncate(end)
  }
}

pub inline fn RunWriter.add(edit self, length: Int, label: Label, size: PixelSize) {
  proved require @has_labels_of(size), label < 1 << (8 * size)
  claim @has_labels_of(size), @list(size) == (old self).list(size) + [Run { length, label }]

  @add_label(label, size)
  @add_length(length)
}

// Returns the runs whose lengths have been added, with the label that `label_of` gives each.
pub inline fn RunWriter.finish_with(
  take self,
  size: PixelSize,
  label_of: fn(Int) -> Label,
) -> Runs {
  claim result.has_labels_of(size)

  var pixels = List.filled(@lengths.size * size + padding, u8(0))
  for run in 0..@lengths.size {
    pixels.store_be64(run * size, u64(label_of(run)) <<% (64 - 8 * size))
  }

  Runs { lengths: take @lengths, long_lengths: take @long_lengths, pixels }
}

// Returns the runs with no room to spare, and is then ready for another strip.
pub fn RunWriter.finish(edit self) -> Runs {
  claim @is_empty()
  claim every size: PixelSize {
    if (old self).has_labels_of(size) {
      result.has_labels_of(size) and result.list(size) == (old self).list(size)
    }
  }

  @pixels.grow_by(padding, 0)
  runs = Runs { lengths: copy @lengths, long_lengths: copy @long_lengths, pixels: copy @pixels }
  @lengths.clear()
  @long_lengths.clear()
  @pixels.clear()
  runs
}

// Runs that are side by side have different labels.
pub data Matte { shape: Shape, strips: List<Runs> }

// A file is written quickest in whole pages, and a piece of this size stays in the cache.
const piece_size = 32 * 1024

// A run's pixel is repeated to fill a pattern, which is the size of a vector register. Its copies
// overlap, since the most bytes of it that hold whole pixels of 1, 2, 3 or 6 bytes is 30.
const pattern_size = 32
const pattern_step = 30

// A run is painted in strokes of several patterns. Whatever spills past its end is painted over by
// the next run. A stroke touches 122 bytes, which `spill` rounds up to whole vectors.
const patterns_per_stroke = 4
const stroke_size = patterns_per_stroke * pattern_step
const spill = patterns_per_stroke * pattern_size

// Calls emit with the header and then the pixels, a piece at a time.
pub simd fn Matte.paint<E>(self, header: [u8], emit: fn([u8]) fails E) {
  proved require header.size < piece_size, @can_be_painted()

  size = @shape.pixel_size()
  var cycle = [u8(0); pattern_size]
  for k in 0..pattern_size { cycle[k] = u8(k % size) }

  var piece = List.filled(piece_size + spill, u8(0)), at = header.size
  piece[..at].copy_from(header)
  for runs in @strips {
    runs.each((run, length) => {
      pixel = runs.pixels[run * size..run * size + padding]
      var pattern = [u8(0); pattern_size], end = at + length * size
      for k in 0..pattern_size { pattern[k] = pixel[cycle[k] & 15] }

      while at < end {
        invariant 0 <= min(at, end) < piece_size, piece.size == piece_size + spill

        edit stroke = piece[at..at + spill]
        for i in 0..patterns_per_stroke {
          stroke[pattern_step * i..pattern_step * i + pattern_size].copy_from(pattern)
        }

        at += stroke_size
        if min(at, end) >= piece_size {
          emit(piece[..piece_size])
          piece.copy_items(piece_size, 0, spill)
          (at, end) = (at - piece_size, end - piece_size)
        }
      }

      at = end
    })
  }

  emit(piece[..at])
}
