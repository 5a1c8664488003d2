// The labels that a picture uses. Everything after the palette refers to a label by its place here.
import ./adaptive { Numbers }
import ./arithmetic { Decoder, Encoder, Malformed }
import ./matte { Label, Shape, label_limit }

// An index is kept in 32 bits. Only a picture in 16-bit color can have more labels than this.
pub const max_labels = (1 << 32) - 1

pub data TooManyLabels {}

// The labels are in rising order.
pub type Palette { pub readonly labels: List<Label> } where 0 < labels.size <= max_labels

pub fn Palette.of(take used: List<Label>, limit: u32 = max_labels) -> Palette fails TooManyLabels {
  require used.size > 0

  used.sort_by_int(label => label)
  used.dedup()
  if used.size > limit { fail TooManyLabels {} }
  Palette { labels: used }
}

// Finds a label's place in a palette. Labels are put in buckets by their top bits, and most buckets
// have only one.
pub type Finder { shift: Int where 0 <= it < 64, bucket_starts: List<u32> }

pub fn Finder.new(palette: Palette) -> Finder {
  highest = palette.labels[palette.labels.size - 1]
  shift = max(highest.bit_width() - max(palette.labels.size.bit_width(), 10), 0)
  var bucket_starts = List<u32>()
  for index, label in palette.labels { bucket_starts.grow_to((label >> shift) + 1, u32(index)) }
  bucket_starts.push(u32(palette.labels.size))
  Finder { shift, bucket_starts }
}

// The label has to be one of the palette's.
pub inline fn Finder.index_of(self, palette: Palette, label: Label) -> Int {
  bucket = label >> @shift
  (start, end) = (Int(@bucket_starts[bucket]), Int(@bucket_starts[bucket + 1]))
  if end - start == 1 { return start }
  start + palette.labels[start..end].partition_point(other => other < label)
}

// Writes the count, and then how many unused labels come before each used one.
pub fn Palette.write(self, edit encoder: Encoder) {
  var numbers = Numbers.new(), next = 0
  numbers.write(edit encoder, @labels.size - 1)
  for label in @labels {
    numbers.write(edit encoder, label - next)
    next = label + 1
  }
}

pub fn Palette.read(edit decoder: Decoder, shape: Shape) -> Palette fails Malformed {
  var numbers = Numbers.new(), labels = List<Label>(), next = 0
  count = 1 + numbers.read(edit decoder, below: min(shape.area(), max_labels))
  for _ in 0..count {
    label = next + numbers.read(edit decoder, below: label_limit - next)
    if not shape.allows(label) { fail Malformed {} }
    labels.push(label)
    next = label + 1
  }

  Palette { labels }
}
