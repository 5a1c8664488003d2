import ./container { Method, with_checksum }
import ./pictures { art }

const small = Shape { width: 300, height: 2, channels: :color, max_sample: 127 }

// The first frame is whole, and the rest are held.
fn file_of(names: [Str]) -> List<u8> {
  var writer = ShotWriter.new(small)
  for i, name in names {
    writer.add(name, if i == 0 { :whole(Body { method: :borders, bytes: "body" }) } else { :held })
  }

  writer.finish()
}

test "the layout, worked by hand" {
  expect file_of(["a.pgm", "b.ppm"]) == with_checksum(concat([
    "FCS",
    [1, 3, 0xac, 2, 2, 127],
    [5],
    "a.pgm",
    [1, 1, 4],
    "body",
    [5],
    "b.ppm",
    [0],
  ]))
}

type Entry = held | whole(Method, List<u8>) | patch(Method, List<u8>, Label)

fn Entry.content(self) -> Content {
  match self {
    :held => :held
    :whole(method, bytes) => :whole(Body { method, bytes })
    :patch(method, bytes, clear) => :patch(Body { method, bytes }, clear)
  }
}

test "the shape and the frames come back" (shape: Shape, first: List<u8>, rest: List<Entry>) {
  entries = [Entry.whole(:row_runs, first)] + rest
  var writer = ShotWriter.new(shape)
  for i, entry in entries { writer.add("é{i.zero_pad(200)}.pnm", entry.content()) }
  file = writer.finish()

  shot = Shot.read(file)
  expect shot.shape == shape and shot.frames.size == entries.size
  for i, entry in entries {
    expect shot.find("é{i.zero_pad(200)}.pnm") == i and shot.frames[i].content == entry.content()
  }
}

test "a shot with any one bit changed, or cut short anywhere, is refused" {
  file = file_of(["a.pgm", "b.pgm"])
  for at in 0..file.size {
    expect Shot.read(file[..at]) fails _
    for bit in 0..8 {
      var damaged = copy file
      damaged[at] ^= u8(1) << bit
      expect Shot.read(damaged) fails _
    }
  }
}

test "a shot and a picture aren't taken for each other" {
  expect Shot.read(container.compress(art("a").survey())) fails :is_picture
  expect container.decompress(file_of(["a.pgm"])) fails :is_shot
  expect Shot.read(with_checksum("FCS\u{2}")) fails :other_version
}

test "odd names are allowed" {
  name = each("-.pgm", "a.PGM", " a b .ppm", "a..pnm", `a\b.pgm`, "\u{a0}\u{202e}\u{10fe80}.pgm")
  expect Shot.read(file_of([name])).find(name) == 0
}

test "a name that pack wouldn't take is refused" {
  for name in ["", ".", "..", "../a.pgm", "a/../../b.pgm", "/a.pgm", "a/b.pgm", ".a.pgm", "a.pbm"] {
    expect Shot.read(file_of([name])) fails :malformed_shot
  }

  for control in ["\u{0}", "\n", "\u{1f}", "\u{7f}", "\u{80}", "\u{9f}"] {
    expect Shot.read(file_of(["a.pgm", "b{control}.pgm"])) fails :malformed_shot
  }

  expect not is_frame_name(concat([[0xff], ".pgm"]))
}

test "names that are repeated or out of order are refused" {
  expect Shot.read(file_of(["a.pgm", "b.pgm", each("a.pgm", "b.pgm")])) fails :malformed_shot
}

test "names may be in the order of their numbers or of their bytes, but not some of each" {
  expect Shot.read(file_of(["m8.pgm", "m9.pgm", "m10.pgm"])).find("m10.pgm") == 2
  expect Shot.read(file_of(["m10.pgm", "m8.pgm", "m9.pgm"])).find("m10.pgm") == 0
  expect Shot.read(file_of(["m9.pgm", "m10.pgm", "m8.pgm"])) fails :malformed_shot

  // Each step here is forward in one of the orders, and yet a name comes round again.
  expect Shot.read(file_of(["m9.pgm", "m10.pgm", "m9.pgm"])) fails :malformed_shot
  expect Shot.read(file_of(["m1.pgm", "m01.pgm", "m1.pgm"])) fails :malformed_shot
  expect Shot.read(file_of(["m9.pgm", "m10.pgm", "m10.pgm"])) fails :malformed_shot
}

test "a name finds its own frame, or else the only one with its numbers, in either order" {
  names =
    each(["m0.pgm", "m01.pgm", "m1.pgm", "m02.pgm"], ["m0.pgm", "m01.pgm", "m02.pgm", "m1.pgm"])
  file = file_of(names)
  shot = Shot.read(file)
  for i, name in names { expect shot.find(name) == i }

  expect shot.find("m000.pgm") == 0
  expect shot.find(each("m2.pgm", "m002.pgm")) == names.find("m02.pgm")
  for name in ["m001.pgm", "m.pgm", "m20.pgm", "m-2.pgm", "m2.ppm", "0m2.pgm", ""] {
    expect shot.find(name) is none
  }
}

test "a shot has to begin with a whole frame, and end where a frame does" {
  start = concat(["FCS", [1, 1, 1, 1, 9]])
  named = concat([start, [5], "a.pgm"])
  expect Shot.read(with_checksum(named + [1, 0, 1, 7])).frames.size == 1
  expect Shot.read(with_checksum(start)) fails :malformed_shot

  contents: List<List<u8>> = [
    [],
    [0],
    [2, 0, 0, 1, 7],
    [9],
    [1, 2, 1, 7],
    [1, 0, 2, 7],
    [1, 0, 1, 7, 0],
  ]
  for content in contents {
    expect Shot.read(with_checksum(named + content)) fails :malformed_shot
  }
}
