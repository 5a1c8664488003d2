// Finds a picture's runs, cracks and labels, by comparing 64 pixels at a time with their neighbors.
import masks
import ./cracks { CrackMap, CrackRow, Vertex, tile_width }
import ./matte { Label, Matte, PixelSize, RunWriter, Runs, Shape, label_at }
import ./palette { Palette, TooManyLabels }
import ./spans { Span }
import ./strip_cracks { StripCracks }

// All that the encoder needs to know of a picture.
pub data Survey { picture: Matte, cracks: CrackMap, palette: Palette }

// What one strip adds to a survey. A label may be listed more than once.
pub data Strip { runs: Runs, cracks: StripCracks, labels: List<Label> }

pub type Surveyor { picture: Matte, cracks: CrackMap, labels: List<Label> }

pub fn Surveyor.new(shape: Shape) -> Surveyor {
  Surveyor { picture: Matte { shape, strips: [] }, cracks: CrackMap.new(shape), labels: [] }
}

pub fn Surveyor.add(edit self, take strip: Strip) {
  strip.cracks.add_to(edit @cracks)
  @labels.extend(strip.labels)
  @picture.strips.push(take strip.runs)
}

pub fn Surveyor.finish(take self) -> Survey fails TooManyLabels {
  Survey { picture: take @picture, cracks: take @cracks, palette: Palette.of(take @labels) }
}

pub data SampleTooLarge { x: Int, y: Int }

// A row is read with this many bytes on either side of it, whose values don't matter. `scan` reads
// a whole tile even where the row ends inside it: 64 pixels of up to 6 bytes, and 8 more, since a
// label is loaded as a word. That's 392, rounded up. Before the row it reads just one pixel.
pub const margin = 400

const recent_bits = 10

pub type Scanner {
  shape: Shape,
  runs: RunWriter,
  cracks: StripCracks,
  labels: List<Label>,
  recent_labels: [Int; 1 << recent_bits],  // some that are listed already, by their hashes
}

pub fn Scanner.new(shape: Shape) -> Scanner {
  Scanner {
    shape,
    runs: RunWriter.new(),
    cracks: StripCracks.new(shape.width),
    labels: [],
    recent_labels: [-1; 1 << recent_bits],
  }
}

pub fn Scanner.end_strip(edit self) -> Strip {
  Strip {
    runs: @runs.finish(),
    cracks: replace(edit @cracks, StripCracks.new(@shape.width)),
    labels: @labels.take(),
  }
}

// Row y starts at `at` in `bytes`, and the row before it at `above`. The top row is above itself.
pub simd fn Scanner.add_row(edit self, bytes: [u8], y: Int, at: Size, above: Size)
    fails SampleTooLarge {
  require margin <= min(at, above), max(at, above) + @shape.row_size() + margin <= bytes.size

  match @shape.pixel_size() {
    1 => @scan(bytes, y, at, above, 1)
    2 => @scan(bytes, y, at, above, 2)
    3 => @scan(bytes, y, at, above, 3)
    else => @scan(bytes, y, at, above, 6)
  }
}

inline fn Scanner.scan(edit self, bytes: [u8], y: Int, at: Size, above: Size, size: PixelSize)
    fails SampleTooLarge {
  width = @shape.width
  span = tile_width * size
  var start = 0, has_west_exit = u64(0)
  @add_label(label_at(bytes, at, size), 0, y, size)
  for place in 0..width.ceil_div(tile_width) {
    left = place * tile_width
    here = bytes[at + left * size - size..][..size + span + 8]
    inside = u64.max_value() >> max(left + tile_width - width, 0)
    east = inside & unlike(here[size..size + span], bytes[above + left * size..][..span], size)
    var south = inside & unlike(here[size..size + span], here[..span], size) & ~u64(Int(place == 0))
    if east | south | has_west_exit == 0 { continue }

    has_west_exit = east >> 63
    @cracks.row_at(Vertex { x: left, y }) = CrackRow { east, south }
    while south != 0 {
      column = south.trailing_zeros() & 63
      @runs.add_length(left + column - start)
      start = left + column
      @add_label(label_at(here, size + column * size, size), start, y, size)
      south &= south - 1
    }
  }

  @runs.add_length(width - start)
}

// Like `add_row`, for a row that's given as runs. With nothing `above`, it has no cracks along its
// top.
pub fn Scanner.add_spans(edit self, y: Int, above: [Span<Label>], row: [Span<Label>])
    fails SampleTooLarge {
  size = @shape.pixel_size()
  var x = 0
  for span in row {
    start = Vertex { x, y }
    if x > 0 { @cracks.row_at(start).south |= u64(1) << start.column() }
    @add_label(span.value, x, y, size)
    @runs.add_length(span.length)
    x += span.length
  }

  @cracks.add_level(y, above, row)
}

inline fn Scanner.add_label(edit self, label: Label, x: Int, y: Int, size: PixelSize)
    fails SampleTooLarge {
  @runs.add_label(label, size)
  hash = if size == 1 {
    label & 255
  } else {
    Int((u64(label) *% 0x9e37_79b9_7f4a_7c15) >> (64 - recent_bits))
  }

  if @recent_labels[hash] != label {
    if not @shape.allows(label) { fail SampleTooLarge { x, y } }
    @recent_labels[hash] = label
    @labels.push(label)
  }
}

// Compares 64 pixels with 64 others, and returns a bit for each that differs.
inline fn unlike(pixels: [u8], others: [u8], size: PixelSize) -> u64 {
  require pixels.size == 64 * size, others.size == 64 * size

  if size == 1 { return unlike_bytes(pixels, others) }
  if size == 2 { return unlike_pairs(pixels, others) }

  var found = u64(0)
  for part in 0..size {
    var differences = unlike_bytes(pixels[64 * part..][..64], others[64 * part..][..64])
    while differences != 0 {
      found |= u64(1) << ((64 * part + differences.trailing_zeros()) / size)
      differences &= differences - 1
    }
  }

  found
}

inline fn unlike_bytes(bytes: [u8], others: [u8]) -> u64 {
  require bytes.size == 64, others.size == 64

  masks.bitmask_x64(k => bytes[k] != others[k])
}

inline fn unlike_pairs(bytes: [u8], others: [u8]) -> u64 {
  require bytes.size == 128, others.size == 128

  masks.bitmask_x64(k => bytes.load_le16(2 * k) != others.load_le16(2 * k))
}
