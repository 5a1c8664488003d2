// The labels that a picture uses. Everything after the palette refers to a label by its place here.
part specs/palette

import ./adaptive { Numbers }
import ./arithmetic { Decoder, Encoder, Malformed }
import ./counts { count_is_full }
import ./matte { Label, Shape, label_limit }
import ./reader { Reader }

// An index is kept in 32 bits. Only a picture in 16-bit color can have more labels than this.
pub const max_labels = (1 << 32) - 1

pub data TooManyLabels {}

pub type Palette { pub readonly labels: List<Label> } where 0 < labels.size <= max_labels
  // The labels are in rising order.
  claim every j in 0..@labels.size {
    every i in 0..j { @labels[i] < @labels[j] }
  }

pub fn Palette.of(take used: List<Label>, limit: u32 = max_labels) -> Palette fails TooManyLabels {
  require used.size > 0
  claim if succeeds {
    every label: Label { result.labels.has(label) == (old used).has(label) }
  }

  used.sort_by_int(label => label)
  used.dedup()
  if used.size > limit { fail TooManyLabels {} }
  Palette { labels: used }
}

// Finds a label's place in a palette. Labels are put in buckets by their top bits, and most buckets
// have only one.
pub type Finder { shift: Int where 0 <= it < 64, bucket_starts: List<u32> }

pub fn Finder.new(palette: Palette) -> Finder {
  claim result.suits(palette)

  highest = palette.labels[palette.labels.size - 1]
  shift = max(highest.bit_width() - max(palette.labels.size.bit_width(), 10), 0)
  var bucket_starts = List<u32>()
  for index, label in palette.labels {
    invariant bucket_starts.size
      == if index == 0 { 0 } else { (palette.labels[index - 1] >> shift) + 1 }
    invariant every bucket, start in bucket_starts {
      start < index and begins_bucket(palette, shift, bucket, start)
    }

    bucket_starts.grow_to((label >> shift) + 1, u32(index))
  }

  bucket_starts.push(u32(palette.labels.size))
  Finder { shift, bucket_starts }
}

// The label has to be one of the palette's.
pub inline fn Finder.index_of(self, palette: Palette, label: Label) -> Int {
  claim if @suits(palette) and palette.labels.has(label) { palette.labels.get(result) == label }

  bucket = label >> @shift
  (start, end) = (Int(@bucket_starts[bucket]), Int(@bucket_starts[bucket + 1]))
  if end - start == 1 { return start }
  start + palette.labels[start..end].partition_point(other => other < label)
}

// Writes the count, and then how many unused labels come before each used one.
pub fn Palette.write(self, edit encoder: Encoder) {
  claim every file: List<u8> {
    if encoder.may_have(file) {
      found = palette_at((old encoder).reader(file))
      (old encoder).may_have(file)
        and found.labels == @labels
        and found.reader == encoder.reader(file)
    }
  }

  var numbers = Numbers.new(), next = 0
  numbers.write(edit encoder, @labels.size - 1)
  for done, label in @labels {
    invariant next == after_last(@labels[..done])
    invariant every file: List<u8> {
      if encoder.may_have(file) {
        so_far = PaletteReading { numbers, reader: encoder.reader(file), labels: @labels[..done] }
        (old encoder).may_have(file)
          and palette_at((old encoder).reader(file)) == so_far.with_labels(@labels.size - done)
      }
    }

    numbers.write(edit encoder, label - next)
    next = label + 1
  }
}

pub fn Palette.read(edit decoder: Decoder, shape: Shape) -> Palette fails Malformed {
  spec expected = palette_at((old decoder).progress())
  claim never panics except [count_is_full]
  claim if succeeds {
    result.labels == expected.labels and decoder.progress() == expected.reader
  }

  claim succeeds == (are_labels_of(shape, expected.labels) and not expected.reader.has_run_out())

  var numbers = Numbers.new(), labels = List<Label>(), next = 0
  count = 1 + numbers.read(edit decoder, below: min(shape.area(), max_labels))
  for done in 0..count {
    invariant labels.size == done, next == after_last(labels)
    invariant every label in labels { label < next and shape.allows(label) }
    invariant expected
      == PaletteReading { numbers, reader: decoder.progress(), labels }.with_labels(count - done)

    label = next + numbers.read(edit decoder, below: label_limit - next)
    if not shape.allows(label) { fail Malformed {} }
    labels.push(label)
    next = label + 1
  }

  Palette { labels }
}
