// A matte in memory. It's held as runs of equal pixels, so the memory that it takes follows the
// length of its borders and not its area.

// A pixel's bytes, read as one big-endian number. The widest pixel has three samples of 16 bits.
pub type Label = Int where 0 <= it < label_limit
pub const label_limit = 1 << 48

// Netpbm's own tools keep a width or a height in a signed 32-bit number.
pub type Side = Int where 1 <= it < 1 << 31
pub type MaxSample = Int where 1 <= it <= 65535

pub table Channels | count: Int {
  gray             | 1
  color            | 3
}

pub data Shape { width: Side, height: Side, channels: Channels, max_sample: MaxSample }

fn Shape.sample_size(self) -> Int {
  if @max_sample > 255 { 2 } else { 1 }
}

fn Shape.pixel_size(self) -> Int { @channels.count * @sample_size() }
pub fn Shape.area(self) -> Int { @width * @height }
pub fn Shape.row_size(self) -> Size { @width * @pixel_size() }

// Whether a pixel of this picture can hold the label.
pub fn Shape.allows(self, label: Label) -> Bool {
  bits = 8 * @sample_size()
  var rest: Int = label
  for _ in 0..@channels.count {
    if rest & ((1 << bits) - 1) > @max_sample { return false }
    rest >>= bits
  }

  rest == 0
}

// Where the runs lie, without their labels. Runs are numbered in reading order.
pub type Layout {
  pub readonly ends: List<u32>,  // the column after each run's last pixel
  first_runs: List<Size>,        // each row's first run, and then the unfinished row's
}

pub fn Layout.new() -> Layout { Layout { ends: [], first_runs: [0] } }
pub fn Layout.add_run(edit self, end: Int) { @ends.push(u32(end)) }
pub fn Layout.end_row(edit self) { @first_runs.push(@ends.size) }
pub fn Layout.height(self) -> Int { @first_runs.size - 1 }

// Row y has the runs from `first_run(y)` up to `first_run(y + 1)`.
pub fn Layout.first_run(self, y: Int) -> Size { @first_runs[y] }

// Returns none outside the picture.
pub fn Layout.run_at(self, x: Int, y: Int) -> Int? {
  if x < 0 or not 0 <= y < @height() { return none }
  ends = @ends[@first_run(y)..@first_run(y + 1)]
  passed = ends.partition_point(end => end <= x)
  if passed < ends.size { @first_run(y) + passed } else { none }
}

// Calls visit with each run of row y, its first column and the column after its last.
pub inline fn Layout.each_run<E>(self, y: Int, visit: fn(Int, Int, Int) fails E) {
  var start = 0
  for run in @first_run(y)..@first_run(y + 1) {
    end = Int(@ends[run])
    visit(run, start, end)
    start = end
  }
}

// Calls visit with each run of row y - 1 and run of row y that share some columns, and those
// columns.
pub inline fn Layout.each_overlap<E>(self, y: Int, visit: fn(Int, Int, Int, Int) fails E) {
  var above: Int = @first_run(y - 1), below: Int = @first_run(y), start = 0
  next_row = @first_run(y + 1)
  while below < next_row {
    end = Int(min(@ends[above], @ends[below]))
    visit(above, below, start, end)
    above += Int(@ends[above] == end)
    below += Int(@ends[below] == end)
    start = end
  }
}

// There's a label for each run, and runs that are side by side have different labels.
pub data Matte { shape: Shape, layout: Layout, labels: List<Label> }

pub data SampleTooLarge { x: Int, y: Int }

// Returns a matte whose rows are still to be added.
pub fn Matte.new(shape: Shape) -> Matte { Matte { shape, layout: Layout.new(), labels: [] } }

pub fn Matte.add_row(edit self, row: [u8]) fails SampleTooLarge {
  require row.size == @shape.row_size()

  size = @shape.pixel_size()
  var x = 0
  while x < @shape.width {
    rest = row[x * size..]
    label = read_label(rest[..size])
    if not @shape.allows(label) { fail SampleTooLarge { x, y: @layout.height() } }

    // A run lasts while each byte equals the one a pixel later, whatever the size of a pixel.
    x += 1 + rest.common_prefix(rest[size..]).size / size
    @layout.add_run(x)
    @labels.push(label)
  }

  @layout.end_row()
}

// Calls emit with the pixels of each row, from the top.
pub fn Matte.each_row<E>(self, emit: fn([u8]) fails E) {
  size = @shape.pixel_size()
  var row = List.filled(@shape.row_size(), u8(0))
  for y in 0..@shape.height {
    @layout.each_run(y, (run, start, end) => {
      paint(edit row[start * size..end * size], @labels[run], size)
    })

    emit(row)
  }
}

fn read_label(pixel: [u8]) -> Label {
  var label = 0
  for byte in pixel { label = (label << 8) | Int(byte) }
  label
}

fn paint(edit pixels: [u8], label: Label, pixel_size: Int) {
  if pixel_size == 1 {
    pixels.fill(u8(label))
    return
  }

  for i in 0..pixel_size { pixels[i] = u8.wrap(label >> (8 * (pixel_size - 1 - i))) }

  // Each copy doubles the part that's painted.
  var painted = pixel_size
  while painted < pixels.size {
    count = min(painted, pixels.size - painted)
    pixels.copy_items(0, painted, count)
    painted += count
  }
}
