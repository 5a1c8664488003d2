// The palette that a file says next, and what a Finder knows of one.
part of palette

pub spec data PaletteReading { numbers: Numbers, reader: Reader, labels: List<Int> }

pub spec fn palette_at(reader: Reader) -> PaletteReading {
  claim result.reader.file == reader.file

  count = Numbers.new().reading(reader)
  PaletteReading { numbers: count.numbers, reader: count.reader, labels: [] }.with_labels(
    count.value
  )
}

spec fn PaletteReading.with_labels(self, count: Int) -> PaletteReading {
  decreases max(count, 0)
  claim result.reader.file == @reader.file, result.reader.at >= @reader.at
  claim result.labels.size == @labels.size + max(count, 0), @labels.is_prefix_of(result.labels)

  if count <= 0 { return self }
  gap = @numbers.reading(@reader)
  labels = @labels + [after_last(@labels) + gap.value - 1]
  PaletteReading { numbers: gap.numbers, reader: gap.reader, labels }.with_labels(count - 1)
}

spec fn after_last(labels: [Int]) -> Int {
  if labels.is_empty() { 0 } else { labels[labels.size - 1] + 1 }
}

// Whether a picture of this shape could have all of these labels.
pub spec fn are_labels_of(shape: Shape, labels: [Int]) -> Bool {
  labels.size <= min(shape.width * shape.height, max_labels)
    and every label in labels { 0 <= label < label_limit and shape.allows(label) }
}

pub spec fn Finder.suits(self, palette: Palette) -> Bool {
  @bucket_starts.size == (palette.labels[palette.labels.size - 1] >> @shift) + 2
    and every bucket, start in @bucket_starts { begins_bucket(palette, @shift, bucket, start) }
}

// Whether the labels before `start` are just those of the earlier buckets.
spec fn begins_bucket(palette: Palette, shift: Int, bucket: Int, start: Int) -> Bool {
  require 0 <= shift < 64

  start <= palette.labels.size
    and every index, label in palette.labels { (index < start) == (label >> shift < bucket) }
}
