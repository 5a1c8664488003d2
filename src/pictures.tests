// Pictures for tests, held in the plainest way.
import random
import ./cracks { band_height, tile_width }
import ./matte { Matte, Shape }
import ./pipeline { min_tiles_for_threads }
import ./scanning { Scanner, Survey, Surveyor, margin }

pub data Grid { width: Int, height: Int, pixels: List<u8> }

pub fn Grid.at(self, x: Int, y: Int) -> u8 { @pixels[y * @width + x] }

pub fn Grid.shape(self) -> Shape {
  Shape { width: @width, height: @height, channels: :gray, max_sample: 255 }
}

pub fn Grid.survey(self) -> Survey {
  survey_of(@shape(), @pixels) catch _ { panic("any byte fits") }
}

pub fn survey_of(shape: Shape, pixels: [u8]) -> Survey {
  require pixels.size == shape.row_size() * shape.height

  filler = List.filled(margin, u8(0x55))
  bytes = concat([filler, pixels, filler])
  var scanner = Scanner.new(shape), surveyor = Surveyor.new(shape)
  for strip in 0..shape.strip_count() {
    (top, bottom) = shape.rows_of(strip)
    for y in top..bottom {
      scanner.add_row(
        bytes,
        y,
        margin + y * shape.row_size(),
        margin + max(y - 1, 0) * shape.row_size(),
      )
    }

    surveyor.add(scanner.end_strip())
  }

  surveyor.finish()
}

pub fn pixels_of(picture: Matte) -> List<u8> {
  var pixels = List<u8>()
  picture.paint([], piece => pixels.extend(piece))
  pixels
}

// Each run's length and label.
pub fn runs_of(picture: Matte) -> List<(Int, Int)> {
  var found = List<(Int, Int)>()
  for runs in picture.strips {
    runs.each((run, length) => found.push((length, runs.label(run, picture.shape.pixel_size()))))
  }

  found
}

pub fn draw(width: Int, height: Int, pixel: fn(Int, Int) -> Int) -> Grid {
  Grid {
    width,
    height,
    pixels: List.filled_by(width * height, i => u8(pixel(i % width, i / width))),
  }
}

// Each word is a row, and each character is a pixel.
pub fn art(rows: Str) -> Grid {
  words = rows.words().list()
  draw(words[0].size, words.size, (x, y) => words[y][x])
}

pub fn noise(width: Int, height: Int, labels: Int, seed: Int = 1) -> Grid {
  var rng = random.new(seed)
  draw(width, height, (_, _) => rng.below(labels))
}

type Length = Int where 1 <= it <= 40
type Ink = Int where 0 <= it <= 4

// A picture to generate: discs, some of them hollow, with specks on top.
pub data Sketch { width: Length, height: Length, discs: List<Disc>, specks: Ink, seed: u8 }
pub data Disc { x: Length, y: Length, radius: Length, is_hollow: Bool, ink: Ink }

fn Disc.covers(self, x: Int, y: Int) -> Bool {
  distance = ((x - @x).pow(2) + (y - @y).pow(2)).isqrt()
  if @is_hollow { distance == @radius / 2 } else { distance <= @radius / 2 }
}

pub fn Sketch.grid(self) -> Grid {
  var rng = random.new(@seed)
  draw(@width, @height, (x, y) => {
    if rng.below(64) < @specks.pow(3) { return rng.below(3) }
    @discs.last_where(disc => disc.covers(x, y))?.ink else 0
  })
}

// A sketch that's repeated and sheared, to a size that may span several tiles and strips.
pub data Poster { sketch: Sketch, width: Extent, height: Extent }
type Extent = Int where 1 <= it <= 140

pub fn Poster.grid(self) -> Grid {
  small = @sketch.grid()
  draw(@width, @height, (x, y) => small.at((3 * x + y) / 7 % small.width, y / 2 % small.height))
}

// A sketch that's repeated and sheared, to a size that has enough tiles for several cores. It's
// narrow or low, to keep it cheap, and a border runs along its whole length.
pub data Banner { sketch: Sketch, breadth: Breadth, extra_length: u8, is_tall: Bool }
type Breadth = Int where 2 <= it <= 6

pub fn Banner.grid(self) -> Grid {
  small = @sketch.grid()
  tile_length = if @is_tall { band_height } else { tile_width }
  length = min_tiles_for_threads * tile_length + @extra_length
  (width, height) = if @is_tall { (@breadth, length) } else { (length, @breadth) }
  draw(width, height, (x, y) => {
    (across, along) = if @is_tall { (x, y) } else { (y, x) }
    if across == 0 {
      9
    } else {
      small.at((across + along / 90) % small.width, along % small.height)
    }
  })
}

// Whether both pixels are in the picture, and differ.
pub fn Grid.differs(self, a: (Int, Int), b: (Int, Int)) -> Bool {
  [a, b].all(((x, y)) => 0 <= x < @width and 0 <= y < @height) and @at(a.0, a.1) != @at(b.0, b.1)
}

// The pixels that share a side with pixel i.
pub fn Grid.beside(self, i: Int) -> List<Int> {
  (x, y) = (i % @width, i / @width)
  [(x - 1, y), (x + 1, y), (x, y - 1), (x, y + 1)]
    .filter(((a, b)) => 0 <= a < @width and 0 <= b < @height)
    .map(((a, b)) => b * @width + a)
}

// Returns each pixel's region, by flooding from each pixel that has none yet.
pub fn Grid.flood(self) -> List<Int> {
  var regions = List.filled(@pixels.size, -1), count = 0
  for first in 0..@pixels.size {
    if regions[first] >= 0 { continue }
    var waiting: List<Int> = [first]
    while waiting.pop() is some(i) {
      regions[i] = count
      waiting.extend(@beside(i).filter(j => regions[j] < 0 and @pixels[j] == @pixels[i]))
    }

    count += 1
  }

  regions
}
