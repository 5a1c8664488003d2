// Compares the program with the plain version in plain/, which has to write and accept the very
// same files.
import crc
import ./container { default_max_pixels }
import ./matte { Channels, Shape }
import ./pictures { Banner, Grid, Poster, Sketch, draw, noise, pixels_of, survey_of }
import ./pipeline { min_tiles_for_threads }
import ./plain/container as plain
import ./plain/matte as plain_matte

// Spreads each of the grid's labels over the bytes of a pixel.
pub data Depth { channels: Channels, is_deep: Bool }

pub fn Depth.pixels(self, grid: Grid) -> List<u8> {
  size = @channels.count * (if @is_deep { 2 } else { 1 })
  List.filled_by(size * grid.pixels.size, i => {
    label = grid.pixels[i / size]
    if size == 1 or Int(label) % size == i % size { label } else { 7 }
  })
}

pub fn Depth.shape(self, grid: Grid) -> Shape {
  max_sample = if @is_deep { 65535 } else { 255 }
  Shape { width: grid.width, height: grid.height, channels: @channels, max_sample }
}

fn compressed(shape: Shape, pixels: [u8]) -> List<u8> {
  container.compress(survey_of(shape, pixels))
}

fn plainly_compressed(shape: Shape, pixels: [u8]) -> List<u8> {
  Shape { width, height, max_sample, .. } = shape
  channels = plain_matte.Channels.all[Int(shape.channels)]
  var picture = plain_matte.Matte.new(plain_matte.Shape { width, height, channels, max_sample })
  for row in pixels.chunks(shape.row_size()) { picture.add_row(row) }
  plain.compress(picture)
}

pub fn decompressed(file: [u8], max_pixels: Int = default_max_pixels) -> List<u8>? {
  pixels_of(container.decompress(file, max_pixels) catch _ { return none })
}

pub fn plainly_decompressed(file: [u8], max_pixels: Int = default_max_pixels) -> List<u8>? {
  picture = plain.decompress(file, max_pixels) catch _ { return none }
  var pixels = List<u8>()
  picture.each_row(row => pixels.extend(row))
  pixels
}

fn expect_same_file(grid: Grid, depth: Depth) {
  pixels = depth.pixels(grid)
  file = compressed(depth.shape(grid), pixels)
  expect file == plainly_compressed(depth.shape(grid), pixels)
  expect decompressed(file) == pixels
}

test "a sketch is saved as the plain version saves it" (sketch: Sketch, depth: Depth) {
  expect_same_file(sketch.grid(), depth)
}

test "so is a larger picture" (poster: Poster, depth: Depth) {
  set_time_limit(120s)
  expect_same_file(poster.grid(), depth)
}

test "so is one that's large enough for several cores" (banner: Banner, depth: Depth) {
  set_time_limit(120s)
  grid = banner.grid()
  expect grid.survey().cracks.places().size >= min_tiles_for_threads
  expect_same_file(grid, depth)
}

test "so is noise" {
  expect_same_file(noise(192, 128, labels: each(2, 3, 256)), Depth {
    channels: :gray,
    is_deep: false,
  })
}

test "so is a trail that's too long to forecast" {
  set_time_limit(120s)
  snake = draw(400, 400, (x, y) => Int(y % 4 == 1 and x < 399 or y % 4 == 3 and x > 0))
  expect_same_file(snake, Depth { channels: :gray, is_deep: false })
}

test "both read a picture of exactly the limit, and no larger" (sketch: Sketch, depth: Depth) {
  grid = sketch.grid()
  (pixels, count) = (depth.pixels(grid), grid.pixels.size)
  file = compressed(depth.shape(grid), pixels)
  expect decompressed(file, count) == pixels and plainly_decompressed(file, count) == pixels
  expect decompressed(file, count - 1) is none and plainly_decompressed(file, count - 1) is none
}

test "a forged file is read or refused as the plain version does" (
  sketch: Sketch,
  from_end: u16,
  byte: u8,
) {
  grid = sketch.grid()
  var file = compressed(grid.shape(), grid.pixels)
  file.truncate(file.size - 4)

  // The version, the method and the samples in a pixel come before the width.
  file[file.size - 1 - Int(from_end) % (file.size - 6)] = byte
  file.put_le32(crc.crc32(0, file))
  expect decompressed(file) == plainly_decompressed(file)
}
