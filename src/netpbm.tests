import system { FakeDisk }
import ./pictures { draw, runs_of }

with Fs, Disk, FileInfo, FileControl = FakeDisk.new()

fn read_bytes(contents: [u8]) -> Matte {
  io.save("picture", contents)
  read("picture").picture
}

fn written(picture: Matte) -> List<u8> {
  var contents = List<u8>()
  write(picture, piece => contents.extend(piece))
  contents
}

test "a picture is written as it was read" {
  contents = each("P5\n3 2\n255\naab\n#b", "P5\n1 2\n65535\nabcd", "P6\n2 1\n122\nabcabz")
  expect written(read_bytes(contents)) == contents.bytes
}

test "16-bit samples are big-endian" {
  expect runs_of(read_bytes(concat(["P5 1 1 999 ", [1, 2]]))) == [(1, 258)]
}

test "a header may have comments and any spacing" {
  picture = read_bytes("P5 # from the paint room\r\n\t2#wide\n 001\n255#last\n\n ")
  expect picture.shape == Shape { width: 2, height: 1, channels: :gray, max_sample: 255 }
  expect runs_of(picture) == [(1, 10), (1, 32)]
}

test "each of C's six spaces can stand wherever a space does, and no other byte can" {
  for code in 0..256 {
    byte = u8(code)
    if byte.is_digit() or byte == '#' { continue }
    for at in [2, 4, 5, 7, 11] {
      var contents = concat(["P5 2  1 255 ab"])
      contents[at] = byte
      if byte is 9..=13 | 32 {
        expect runs_of(read_bytes(contents)) == [(1, 97), (1, 98)]
      } else {
        expect read_bytes(contents) fails BadPicture.bad_header
      }
    }
  }
}

test "a row may be longer than the reader's buffer" {
  picture = read_bytes("P5 200000 2 255 {"a".repeat(399_999)}b")
  expect runs_of(picture) == [(200_000, 97), (199_999, 97), (1, 98)]
}

test "a large file's strips are read apart, with the same result" {
  set_time_limit(120s)
  grid = draw(1000, 530, (x, y) => (x * x + y * y) / 20_000 % 3)
  contents = concat(["P5 1000 530 2\n", grid.pixels])
  picture = read_bytes(contents)
  expect is_worth_threads(picture.shape) and picture.strips == grid.survey().picture.strips
  expect read("picture").cracks == grid.survey().cracks

  expect read_bytes(contents + [0]) fails BadPicture.trailing_bytes
  expect read_bytes(contents[..contents.size - 1]) fails BadPicture.cut_short

  // The first of two bad pixels is the one that's reported.
  var spoiled = copy contents
  for y in [70, 500] { spoiled[spoiled.size - 1000 * (530 - y) + 5] = 3 }
  expect read_bytes(spoiled) fails BadPicture.sample_too_large(SampleTooLarge { x: 5, y: 70 })
}

test "a bad picture is refused" {
  expect read_bytes(each("GIF89a", "P2 1 1 9 1")) fails BadPicture.not_netpbm
  expect read_bytes(each("P5 -1 1 9 a", "P5 1x1 9 a")) fails BadPicture.bad_header
  expect read_bytes(
    each("P5 0 1 9 ", "P5 1 2147483648 9 ", "P5 99999999999999999999 ")
  ) fails BadPicture.bad_size
  expect read_bytes(
    each("P5 1 1 0 a", "P5 1 1 65536 a", "P5 1 1 9999999999 a")
  ) fails BadPicture.bad_max_sample
  expect read_bytes("P5 2 1 97 ab") fails BadPicture.sample_too_large(_)
  expect read_bytes("P5 1 1 255 ab") fails BadPicture.trailing_bytes
  expect read_bytes("P6 2147483647 2147483647 65535 abc") fails BadPicture.cut_short
}

test "a picture that's cut short anywhere is refused" {
  contents = "P5 #c\n2 2 255 abcd"
  for size in 0..contents.size {
    expect read_bytes(contents[..size]) fails BadPicture.cut_short
  }
}
