// Combines two pictures of one size, pixel by pixel, in a time that follows their runs.
import ./arithmetic { Malformed }
import ./matte { Bookmark, Label, Matte, PixelSize, RunWriter, Runs, Shape, Side }

// A part of a row. Spans that are side by side have different values.
pub data Span<V> { length: u32, value: V }

// Calls visit with each of a strip's rows. A pixel's value is what `combine` makes of its two
// labels. Fails if either picture's runs don't fill the rows.
pub inline fn each_row<V: Plain + Equal>(
  one: Matte,
  other: Matte,
  strip: Int,
  combine: fn(Label, Label) -> V,
  visit: fn([Span<V>]) fails Malformed,
) fails Malformed {
  var row = List<Span<V>>(), a = Cursor {}, b = Cursor {}
  (width, a_size, b_size) = (one.shape.width, one.shape.pixel_size(), other.shape.pixel_size())
  ones = one.strips.get(strip) else fail Malformed {}
  others = other.strips.get(strip) else fail Malformed {}
  (top, bottom) = one.shape.rows_of(strip)
  for _ in top..bottom {
    (a.end, b.end) = (0, 0)
    a.advance(ones, a_size, width)
    b.advance(others, b_size, width)
    var start = 0, x = min(a.end, b.end), value = combine(a.label, b.label)
    while x < width {
      if a.end == x { a.advance(ones, a_size, width) }
      if b.end == x { b.advance(others, b_size, width) }
      next = combine(a.label, b.label)
      if next != value {
        row.push(Span { length: u32(x - start), value })
        start = x
      }

      (x, value) = (min(a.end, b.end), next)
    }

    row.push(Span { length: u32(x - start), value })
    visit(row)
    row.clear()
  }
}

// The run that was read last, and the column after it.
data Cursor { at: Bookmark = Bookmark {}, label: Label = 0, end: Size = 0 }

inline fn Cursor.advance(edit self, runs: Runs, size: PixelSize, width: Side) fails Malformed {
  (length, label) = runs.next(edit @at, size) else fail Malformed {}
  if @end + length > width { fail Malformed {} }
  (@end, @label) = (@end + length, label)
}

// Returns the picture that has the values of `each_row` as its labels. Fails if its pixels can't
// hold one.
pub inline fn combined(
  one: Matte,
  other: Matte,
  shape: Shape,
  combine: fn(Label, Label) -> Label,
) -> Matte fails Malformed {
  var writer = RunWriter.new(), strips = List<Runs>()
  size = shape.pixel_size()
  for strip in 0..one.shape.strip_count() {
    invariant writer.has_labels_of(size), every runs in strips { runs.has_labels_of(size) }

    each_row(one, other, strip, combine, row => {
      invariant writer.has_labels_of(size)

      for span in row {
        invariant writer.has_labels_of(size)

        if not shape.allows(span.value) { fail Malformed {} }
        writer.add(span.length, span.value, size)
      }
    })

    strips.push(writer.finish())
  }

  Matte { shape, strips }
}

// The columns that a span shares with one in the row above, and the indexes of the two.
pub data Contact { x: Int, length: Int, over: Int, under: Int }

// `above` is empty if the row has none.
pub inline fn each_contact<V>(above: [Span<V>], row: [Span<V>], visit: fn(Contact)) {
  var x = 0, over = 0, over_start = 0
  for under, span in row {
    end = x + span.length
    while x < end and over < above.size {
      over_end = over_start + above[over].length
      length = min(end, over_end) - x
      visit(Contact { x, length, over, under })
      if over_end <= end { (over, over_start) = (over + 1, over_end) }
      x += length
    }
  }
}

// Calls visit with the first column and the length of each line of cracks between two rows.
pub inline fn each_edge(above: [Span<Label>], row: [Span<Label>], visit: fn(Int, Int)) {
  each_contact(above, row, contact => {
    if above[contact.over].value != row[contact.under].value { visit(contact.x, contact.length) }
  })
}
