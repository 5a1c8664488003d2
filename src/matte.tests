import ./pictures { pixels_of, runs_of, survey_of }
import ./scanning { SampleTooLarge }

test "rows become runs" {
  shape = Shape { width: 4, height: 2, channels: :gray, max_sample: 255 }
  matte = survey_of(shape, [7, 7, 0, 7, 7, 7, 7, 7]).picture
  expect runs_of(matte) == [(2, 7), (1, 0), (1, 7), (4, 7)]
}

test "a run ends at a pixel that differs in any one byte" {
  shape = Shape { width: 4, height: 1, channels: :color, max_sample: 255 }
  matte = survey_of(shape, [1, 2, 3, 1, 2, 3, 1, 2, 4, 0, 2, 4]).picture
  expect runs_of(matte) == [(2, 0x010203), (1, 0x010204), (1, 0x000204)]
}

test "runs are painted across the pieces of the output" {
  (channels, max_sample) =
    each((Channels.gray, 255), (Channels.color, 255), (Channels.color, 65535))
  shape = Shape { width: 4 * piece_size, height: 1, channels, max_sample }
  size = shape.pixel_size()

  // The first run ends just before the first piece does, with it, or just after it.
  first = piece_size / size - 2 + each(0..4)
  lengths = [first, 1, 255, 256, 2 * piece_size, 2 * piece_size - first - 512]
  var writer = RunWriter.new(), expected = copy "header".bytes[..size]
  for run, length in lengths {
    pixel = List.filled_by(size, i => u8(10 * run + i))
    writer.add_length(length)
    writer.add_label(label_at(pixel + [0; 8], 0, size), size)
    expected.extend(pixel.repeat(length))
  }

  var painted = List<u8>()
  Matte { shape, strips: [writer.finish()] }.paint(expected[..size], piece => painted.extend(piece))
  expect painted == expected
}

// With only two values for a byte, pixels are often equal or nearly equal.
test "painting the runs gives back the pixels" (bits: List<Bool>, channels: Channels, deep: Bool) {
  max_sample = if deep { 65535 } else { 255 }
  size = channels.count * (if deep { 2 } else { 1 })
  if bits.size < size { return }
  row = bits[..bits.size / size * size].map(bit => if bit { u8(255) } else { u8(0) })

  matte = survey_of(Shape { width: row.size / size, height: 1, channels, max_sample }, row).picture
  expect pixels_of(matte) == row
  runs = runs_of(matte)
  for run in 1..runs.size { expect runs[run].1 != runs[run - 1].1 }
}

test "each sample has to be within the maximum" {
  shape = Shape { width: 2, height: 1, channels: :color, max_sample: 300 }
  expect shape.allows(0x012c_012c_012c)
  expect not shape.allows(each(0x012d_0000_0000, 0x012d_0000, 0x012d))
  expect not Shape { ..shape, channels: :gray }.allows(0x1_0000)

  dim = Shape { width: 2, height: 1, channels: :gray, max_sample: 9 }
  expect survey_of(dim, [9, 10]) fails SampleTooLarge { x: 1, y: 0 }
}
