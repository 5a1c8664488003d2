// The runs that a strip holds, and what makes them a whole picture.
part of matte

pub spec data Run { length: Int, label: Int }

pub spec fn Runs.list(self, size: PixelSize) -> [Run] {
  runs_in(@lengths, @long_lengths, @pixels, size)
}

pub spec fn RunWriter.list(self, size: PixelSize) -> [Run] {
  runs_in(@lengths, @long_lengths, @pixels, size)
}

spec fn runs_in(short: [u8], long: [u32], pixels: [u8], size: PixelSize) -> [Run] {
  opaque

  claim result.size == short.size
  claim every run in 0..short.size {
    result[run]
      == Run { length: length_in(short, long, run), label: label_in(pixels, run * size, size) }
  }

  range_list(0, short.size).map(run => {
    Run { length: length_in(short, long, run), label: label_in(pixels, run * size, size) }
  })
}

spec fn length_in(short: [u8], long: [u32], run: Int) -> Int {
  claim 0 <= result < 1 << 32

  if not 0 <= run < short.size { return 0 }
  if short[run] != 0 { Int(short[run]) } else { Int(long.get(short[..run].count_of(0)) else 0) }
}

spec fn label_in(pixels: [u8], at: Int, size: PixelSize) -> Int {
  if 0 <= at <= pixels.size - size { big_endian(pixels[at..at + size]) } else { 0 }
}

// Whether there's one pixel of this size for each run.
pub spec fn Runs.has_labels_of(self, size: PixelSize) -> Bool {
  @pixels.size == @lengths.size * size + padding
}

pub spec fn RunWriter.has_labels_of(self, size: PixelSize) -> Bool {
  @pixels.size == @lengths.size * size
}

pub spec fn RunWriter.count(self) -> Int { @lengths.size }
pub spec fn RunWriter.is_empty(self) -> Bool { @lengths.is_empty() and @pixels.is_empty() }

pub spec fn Matte.can_be_painted(self) -> Bool {
  every runs in @strips { runs.has_labels_of(@shape.pixel_size()) }
}

// Whether the runs fill each row exactly, with these labels, and no two side by side are alike.
pub spec fn Matte.is_whole(self, labels: [Int]) -> Bool {
  @strips.size == @shape.strip_count() and every strip, runs in @strips {
    top = strip * strip_height
    is_strip(
      runs.list(@shape.pixel_size()),
      @shape.width,
      top,
      min(top + strip_height, @shape.height),
      labels,
    )
  }
}

spec fn is_strip(runs: [Run], width: Int, top: Int, bottom: Int, labels: [Int]) -> Bool {
  place_after(runs, runs.size, width, top) == (0, bottom)
    and every run in 0..runs.size { is_run(runs, run, width, top, bottom, labels) }
}

pub spec fn is_run(
  runs: [Run],
  run: Int,
  width: Int,
  top: Int,
  bottom: Int,
  labels: [Int],
) -> Bool {
  require 0 <= run < runs.size

  (x, y) = place_after(runs, run, width, top)
  y < bottom
    and 0 <= x < x + runs[run].length <= width
    and (any label in labels { label == runs[run].label })
    and (x == 0 or (run > 0 and runs[run].label != runs[run - 1].label))
}

// The column and the row of the pixel that comes after this many runs.
pub spec fn place_after(runs: [Run], count: Int, width: Int, top: Int) -> (Int, Int) {
  require count <= runs.size

  if count <= 0 { return (0, top) }
  (x, y) = place_after(runs, count - 1, width, top)
  end = x + runs[count - 1].length
  if end == width { (0, y + 1) } else { (end, y) }
}
