fn pixels_of(matte: Matte) -> List<u8> {
  var pixels = List<u8>()
  matte.each_row(row => pixels.extend(row))
  pixels
}

test "rows become runs" {
  var matte = Matte.new(Shape { width: 4, height: 2, channels: :gray, max_sample: 255 })
  matte.add_row([7, 7, 0, 7])
  matte.add_row([7, 7, 7, 7])
  expect matte.layout.ends == [2, 3, 4, 4] and matte.labels == [7, 0, 7, 7]
  expect matte.layout.first_run(1) == 3
  expect [-1, 0, 1, 2, 3, 4].map(x => matte.layout.run_at(x, 0)) == [none, 0, 0, 1, 2, none]
  expect matte.layout.run_at(0, 1) == 3 and matte.layout.run_at(0, each(-1, 2)) is none
}

test "a run ends at a pixel that differs in any one byte" {
  var matte = Matte.new(Shape { width: 4, height: 1, channels: :color, max_sample: 255 })
  matte.add_row([1, 2, 3, 1, 2, 3, 1, 2, 4, 0, 2, 4])
  expect matte.layout.ends == [2, 3, 4] and matte.labels == [0x010203, 0x010204, 0x000204]
}

// With only two values for a byte, pixels are often equal or nearly equal.
test "painting the runs gives back the pixels" (bits: List<Bool>, channels: Channels, deep: Bool) {
  max_sample = if deep { 65535 } else { 255 }
  size = channels.count * (if deep { 2 } else { 1 })
  if bits.size < size { return }
  row = bits[..bits.size / size * size].map(bit => if bit { u8(255) } else { u8(0) })

  var matte = Matte.new(Shape { width: row.size / size, height: 1, channels, max_sample })
  matte.add_row(row)
  expect pixels_of(matte) == row
  for run in 1..matte.labels.size { expect matte.labels[run] != matte.labels[run - 1] }
}

test "each sample has to be within the maximum" {
  shape = Shape { width: 2, height: 1, channels: :color, max_sample: 300 }
  expect shape.allows(0x012c_012c_012c)
  expect not shape.allows(each(0x012d_0000_0000, 0x012d_0000, 0x012d))
  expect not Shape { ..shape, channels: :gray }.allows(0x1_0000)

  var matte = Matte.new(Shape { width: 2, height: 1, channels: :gray, max_sample: 9 })
  expect matte.add_row([9, 10]) fails SampleTooLarge { x: 1, y: 0 }
}
