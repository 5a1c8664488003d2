const deep_color = Shape { width: 999, height: 999, channels: :color, max_sample: 65535 }

fn reread(palette: Palette, shape: Shape) -> Palette {
  var encoder = Encoder.new()
  palette.write(edit encoder)
  bytes = encoder.finish()
  var decoder = Decoder.new(bytes)
  Palette.read(edit decoder, shape)
}

test "a palette has each label once, and comes back" (first: Label, others: List<Label>) {
  used = [first] + others + [first]
  palette = Palette.of(used)
  finder = Finder.new(palette)
  for label in used {
    expect palette.labels[finder.index_of(palette, label)] == label
  }

  expect palette.labels.size == Set.of(used).size
  expect reread(palette, deep_color) == palette
}

test "a palette that doesn't suit its picture is refused" {
  palette = Palette.of([3, 10])
  expect reread(palette, Shape { ..deep_color, max_sample: 9 }) fails Malformed {}
  expect reread(palette, Shape { ..deep_color, width: 1, height: 1 }) fails Malformed {}
}

test "a picture with too many labels is refused" {
  expect Palette.of([5, 3, 5, 9], limit: 3).labels == [3, 5, 9]
  expect Palette.of([5, 3, 5, 9], limit: 2) fails TooManyLabels {}
}

// Labels with no gaps cost almost nothing, so a file of 100 kB could list over four billion.
test "a count of labels that's too large is refused before any of them is read" {
  count = each(max_labels, max_labels + 1, 1 << 48)
  var encoder = Encoder.new(), numbers = Numbers.new()
  numbers.write(edit encoder, count - 1)
  bytes = encoder.finish()

  var decoder = Decoder.new(bytes)
  vast = Shape { ..deep_color, width: 1 << 30, height: 1 << 30 }
  expect Palette.read(edit decoder, vast) fails Malformed {}
  expect (decoder.finish() succeeds) == (count > max_labels)
}
