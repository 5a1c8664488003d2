import ./pictures { Sketch, art }

fn with_checksum(start: [u8]) -> List<u8> { concat([start, crc.crc32(0, start).le_bytes()]) }

test "every pixel comes back" (sketch: Sketch) {
  picture = sketch.grid().matte()
  expect decompress(compress(picture)) == picture
}

test "the header, worked by hand" {
  shape = Shape { width: 300, height: 2, channels: :color, max_sample: 127 }
  expect wrap(:row_runs, shape, [9]) == with_checksum(['F', 'C', 'B', 1, 0, 3, 0xac, 2, 2, 127, 9])
}

test "a file with any one bit changed, or cut short anywhere, is refused" {
  file = compress(art("aab acb abb").matte())
  for at in 0..file.size {
    expect decompress(file[..at]) fails _
    for bit in 0..8 {
      var damaged = copy file
      damaged[at] ^= u8(1) << bit
      expect decompress(damaged) fails _
    }
  }
}

test "a refusal says why" {
  expect decompress(each("", "P5 1 1 9 a")) fails :not_compressed
  expect decompress(with_checksum(['F', 'C', 'B', 2])) fails :other_version
  expect decompress(compress(art("a").matte()) + [0]) fails :bad_checksum
}

test "an impossible header is refused" {
  expect read_header([0, 1, 1, 1, 9]) is not none
  headers: List<List<u8>> = [
    [],
    [7, 1, 1, 1, 9],
    [0, 2, 1, 1, 9],
    [0, 1, 0, 1, 9],
    [0, 1, 1, 0x80, 0x80, 0x80, 0x80, 8, 9],
    [0, 1, 1, 1, 0],
    [0, 1, 1, 1],
  ]

  for header in headers {
    expect read_header(header) is none
    expect decompress(with_checksum(concat([magic, [version], header]))) fails :malformed
  }
}
