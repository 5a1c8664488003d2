import ./pictures { Grid, Sketch, art, draw, noise, pixels_of, survey_of }

pub fn with_checksum(start: [u8]) -> List<u8> { concat([start, crc.crc32(0, start).le_bytes()]) }

test "every pixel comes back" (sketch: Sketch) {
  survey = sketch.grid().survey()
  expect decompress(compress(survey)) == survey.picture
  expect pixels_of(survey.picture) == sketch.grid().pixels
}

fn compress_by(method: Method, survey: Survey) -> List<u8> {
  wrap(survey.picture.shape, borrowed(encode_by(method, survey)))
}

fn method_of(grid: Grid) -> Method? {
  read_header(checked_contents(compress(grid.survey()), :picture)).map(((_, body)) => body.method)
}

test "a drawing is stored as borders, and speckle as row runs" {
  expect method_of(draw(64, 64, (x, y) => Int(x * x + y * y < 3000))) == :borders
  expect method_of(noise(64, 64, labels: each(2, 3))) == :row_runs
}

test "a picture with too many runs in a strip for borders is stored as row runs" {
  survey = draw(64, 130, (x, y) => Int(y >= 64 and x > y / 4)).survey()
  expect compress(survey, max_runs: 128) == compress_by(:borders, survey)
  expect compress(survey, max_runs: 127) == compress_by(:row_runs, survey)
}

// Returns how many bytes the row runs save, which may be negative.
fn expect_smaller_is_chosen(grid: Grid) -> Int {
  survey = grid.survey()
  as_runs = compress_by(:row_runs, survey)
  as_borders = compress_by(:borders, survey)
  expect compress(survey) == if as_runs.size < as_borders.size { as_runs } else { as_borders }
  as_borders.size - as_runs.size
}

test "row runs are chosen exactly when they're smaller" (sketch: Sketch) {
  _ = expect_smaller_is_chosen(sketch.grid())
}

// A drawing of four strips, with speckle over this many of the pixels at one end.
fn partly_speckled(count: Int, is_from_top: Bool, labels: Int) -> Grid {
  speckle = noise(60, 200, labels)
  draw(60, 200, (x, y) => {
    place = 60 * (if is_from_top { y } else { 199 - y }) + x
    if place < count { speckle.at(x, y) } else { (x * x + y * y) / 1500 % labels }
  })
}

// One method is far ahead for a while, and the other catches up.
test "the choice is right at a tie and at one byte's difference, over several strips" {
  set_time_limit(120s)
  (is_from_top, labels) = (each(true, false), each(2, 3))
  var too_few = 0, enough = 60 * 200
  while enough - too_few > 1 {
    count = (too_few + enough) / 2
    saved = expect_smaller_is_chosen(partly_speckled(count, is_from_top, labels))
    if saved > 0 { enough = count } else { too_few = count }
  }

  // One pixel can be worth several bytes, so the closest races may be a little way off.
  var savings = Set<Int>()
  for distance in 0..200 {
    for count in [too_few - distance, enough + distance] {
      savings.add(expect_smaller_is_chosen(partly_speckled(count, is_from_top, labels)))
    }

    if savings.has(0) and savings.has(1) { break }
  }

  expect savings.has(0) and savings.has(1)
}

// Whatever gets past the checksum has to be refused, or else be a whole picture.
fn expect_refused_or_whole(method: Method, shape: Shape, body: [u8]) {
  picture = decompress(wrap(shape, Body { method, bytes: body })) catch e {
    expect e is BadFile(:malformed)
    return
  }

  expect pixels_of(picture).size == shape.height * shape.row_size()
  expect survey_of(shape, pixels_of(picture)).picture == picture
}

test "a forged body can't crash the decoder" (sketch: Sketch, method: Method, at: u16, byte: u8) {
  survey = sketch.grid().survey()
  picture = survey.picture
  var body = encode_by(method, survey).bytes
  place = Int(at) % body.size
  expect_refused_or_whole(method, picture.shape, body[..place])
  body[place] = byte
  expect_refused_or_whole(method, picture.shape, body)
}

test "a border that runs into a dead end is refused" {
  shape = Shape { width: 5, height: 18, channels: :gray, max_sample: 255 }
  body: List<u8> = [0xf9, 0xfd, 0x92, 0, 0x36, 0x80, 0xf4, 8, 0xad, 0, 0xa8, 0xe8, 0x40, 0x96]
  expect decompress(wrap(shape, Body { method: :borders, bytes: body })) fails :malformed
}

test "the header, worked by hand" {
  shape = Shape { width: 300, height: 2, channels: :color, max_sample: 127 }
  expect wrap(shape, Body { method: :row_runs, bytes: [9] })
    == with_checksum(['F', 'C', 'B', 1, 0, 3, 0xac, 2, 2, 127, 9])
}

test "a file with any one bit changed, or cut short anywhere, is refused" {
  file = compress(art("aab acb abb").survey())
  for at in 0..file.size {
    expect decompress(file[..at]) fails _
    for bit in 0..8 {
      var damaged = copy file
      damaged[at] ^= u8(1) << bit
      expect decompress(damaged) fails _
    }
  }
}

test "a refusal says why" {
  expect decompress(each("", "P5 1 1 9 a")) fails :not_compressed
  expect decompress(with_checksum(['F', 'C', 'B', 2])) fails :other_version
  expect decompress(compress(art("a").survey()) + [0]) fails :bad_checksum
}

test "an impossible header is refused" {
  expect read_header([0, 1, 1, 1, 9]) is not none
  headers: List<List<u8>> = [
    [],
    [7, 1, 1, 1, 9],
    [0, 2, 1, 1, 9],
    [0, 1, 0, 1, 9],
    [0, 1, 1, 0x80, 0x80, 0x80, 0x80, 8, 9],
    [0, 1, 1, 1, 0],
    [0, 1, 1, 1],
  ]

  for header in headers {
    expect read_header(header) is none
    expect decompress(with_checksum(signature(:picture) + header)) fails :malformed
  }
}

test "the limit is judged before any body" (method: Method, shape: Shape, body: List<u8>) {
  file = wrap(shape, Body { method, bytes: body })
  max_pixels = shape.width * shape.height - 1
  expect decompress(file, max_pixels) fails TooManyPixels { shape, max_pixels }
}

test "the signature, the checksum and the header are judged before the limit" (method: Method) {
  side = (1 << 31) - 1
  shape = Shape { width: side, height: side, channels: :color, max_sample: 9 }
  file = wrap(shape, Body { method, bytes: [] })
  expect decompress(file) fails TooManyPixels { .. }
  expect decompress(file + [0]) fails :bad_checksum

  end = file.size - checksum_size
  faults: List<(Int, u8, BadFile)> = [
    (0, 'G', :not_compressed),
    (3, 2, :other_version),
    (4, 2, :malformed),        // the method
    (5, 2, :malformed),        // the samples in a pixel
    (end - 1, 0, :malformed),  // the maximum sample, which comes after the size
  ]

  for (at, byte, reason) in faults {
    var start = copy file[..end]
    start[at] = byte
    expect decompress(with_checksum(start)) fails BadFile(found) and found == reason
  }
}

const saved_drawing: [u8] = embed "../test/golden/drawing.fcb"
const saved_speckle: [u8] = embed "../test/golden/speckle.fcb"

// A round trip can't notice that a prediction has changed, which would strand every saved file.
test "files that were saved in version 1 still give their pixels" {
  (file, pixels_crc) = each((saved_drawing, 0x324fbbc6), (saved_speckle, 0x8c6be1ad))
  picture = decompress(file)
  pixels = pixels_of(picture)
  expect crc.crc32(0, pixels) == pixels_crc
  expect compress(survey_of(picture.shape, pixels)) == file
}
