// Prints a valid file that's as costly to decode as any that's known of its size.
//
//   stet build slow/costly.stet -o tmp/costly
//   tmp/costly borders 4194305 1 > costly.fcb
//
// It's a checkerboard, so it has every crack, and each pixel is a run and a region. Its pixels are
// of the widest kind, and its palette lists a label for each of them, which the encoder's never
// would.
import cli
import io
import /src/container { Method, borrowed, encode_by, wrap }
import /src/matte { Shape, Side }
import /src/palette { Palette }
import /src/scanning { Scanner, Survey, Surveyor, margin }

data Options { method: Method, width: Side, height: Side }

Options is cli.Cli { method as "METHOD", width as "WIDTH", height as "HEIGHT" }

fn checkerboard(shape: Shape) -> Survey {
  // Each row starts at the first or the second pixel of this line.
  size = shape.pixel_size()
  var line = List.filled(margin + shape.row_size() + size + margin, u8(0))
  for x in 1..=shape.width by 2 { line[margin + x * size + size - 1] = 1 }

  var scanner = Scanner.new(shape), surveyor = Surveyor.new(shape)
  for strip in 0..shape.strip_count() {
    (top, bottom) = shape.rows_of(strip)
    for y in top..bottom {
      scanner.add_row(line, y, margin + y % 2 * size, margin + max(y - 1, 0) % 2 * size)
    }

    surveyor.add(scanner.end_strip())
  }

  surveyor.finish()
}

fn main() {
  Options { method, width, height } = cli.read<Options>("costly")
  shape = Shape { width, height, channels: :color, max_sample: 65535 }
  var survey = checkerboard(shape)
  survey.palette = Palette.of(List.filled_by(shape.area(), label => label))
  io.write_stdout(wrap(shape, borrowed(encode_by(method, survey))))
}
