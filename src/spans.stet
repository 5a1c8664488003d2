// Combines two pictures of one size, pixel by pixel, in a time that follows their runs.
import ./arithmetic { Malformed }
import ./cracks { Direction }
import ./matte { Bookmark, Label, Matte, PixelSize, RunWriter, Runs, Shape, Side, strip_height }

// A part of a row. Spans that are side by side have different values.
pub data Span { length: u32, value: Label }

// Calls visit with each row's number, the row above and the row itself. A pixel's value is what
// `combine` makes of its two labels. Fails if either picture's runs don't fill the rows.
pub inline fn each_row(
  one: Matte,
  other: Matte,
  combine: fn(Label, Label) -> Label,
  visit: fn(Int, [Span], [Span]) fails Malformed,
) fails Malformed {
  var above = List<Span>(), row = List<Span>()
  (width, a_size, b_size) = (one.shape.width, one.shape.pixel_size(), other.shape.pixel_size())
  for strip in 0..one.shape.strip_count() {
    ones = one.strips.get(strip) else fail Malformed {}
    others = other.strips.get(strip) else fail Malformed {}
    var a = Cursor {}, b = Cursor {}
    (top, bottom) = one.shape.rows_of(strip)
    for y in top..bottom {
      (a.end, b.end) = (0, 0)
      var start = 0, x = 0, value: Label = 0
      while x < width {
        if a.end == x { a.advance(ones, a_size, width) }
        if b.end == x { b.advance(others, b_size, width) }
        next = combine(a.label, b.label)
        if next != value and x > 0 {
          row.push(Span { length: u32(x - start), value })
          start = x
        }

        (x, value) = (min(a.end, b.end), next)
      }

      row.push(Span { length: u32(x - start), value })
      visit(y, above, row)
      swap(edit above, edit row)
      row.clear()
    }
  }
}

// The run that was read last, and the column after it.
data Cursor { at: Bookmark = Bookmark {}, label: Label = 0, end: Size = 0 }

inline fn Cursor.advance(edit self, runs: Runs, size: PixelSize, width: Side) fails Malformed {
  (length, label) = runs.next(edit @at, size) else fail Malformed {}
  if @end + length > width { fail Malformed {} }
  (@end, @label) = (@end + length, label)
}

// Returns the picture that has the values of `each_row` as its labels. Fails if its pixels can't
// hold one.
pub inline fn combined(
  one: Matte,
  other: Matte,
  shape: Shape,
  combine: fn(Label, Label) -> Label,
) -> Matte fails Malformed {
  var writer = RunWriter.new(), strips = List<Runs>()
  size = shape.pixel_size()
  each_row(one, other, combine, (y, _, row) => {
    invariant writer.has_labels_of(size), every runs in strips { runs.has_labels_of(size) }

    for span in row {
      invariant writer.has_labels_of(size)

      if not shape.allows(span.value) { fail Malformed {} }
      writer.add(span.length, span.value, size)
    }

    if (y + 1) % strip_height == 0 or y + 1 == shape.height { strips.push(writer.finish()) }
  })

  Matte { shape, strips }
}

// A straight line of cracks, which begins at the top left corner of a row's pixel x.
pub data Edge { x: Int, direction: Direction, length: Int, sides: (Label, Label) }

// Calls visit with each edge within the row, and each between it and the row above, if it has one.
pub inline fn each_edge(above: [Span], row: [Span], visit: fn(Edge)) {
  var x = 0, over = 0, over_start = 0
  for i, span in row {
    if i > 0 {
      visit(Edge { x, direction: :south, length: 1, sides: (row[i - 1].value, span.value) })
    }

    end = x + span.length
    while x < end and over < above.size {
      over_end = over_start + above[over].length
      length = min(end, over_end) - x
      sides = (above[over].value, span.value)
      if sides.0 != sides.1 { visit(Edge { x, direction: :east, length, sides }) }
      if over_end <= end { (over, over_start) = (over + 1, over_end) }
      x += length
    }

    x = end
  }
}
