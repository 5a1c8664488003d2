// A patch is a picture that's laid over one drawing to make the next, like a cel. One of its labels
// is clear, and lets the earlier pixels show through, so the borders there aren't stored again.
import graph
import ./arithmetic { Malformed }
import ./container { Method }
import ./cracks { Vertex }
import ./matte { Label, Matte, Shape }
import ./palette { Palette, TooManyLabels }
import ./pieces { max_strip_runs }
import ./scanning { Scanner, Strip, Survey, Surveyor }
import ./shot { Body }
import ./spans { Span, combined, each_contact, each_edge, each_row }

pub data Patch { survey: Survey, clear: Label }

// A drawing may use every label that its own pixels can hold, so a patch has the widest kind.
pub fn patch_shape(drawing: Shape) -> Shape {
  Shape { ..drawing, channels: :color, max_sample: 65535 }
}

// Returns none if the patch would have too many runs or labels to be numbered.
pub fn between(before: Matte, after: Survey) -> Patch? {
  if is_too_busy(before) or is_too_busy(after.picture) { return none }
  cut(before, after) catch TooManyLabels(_) { none }
}

// About how many corners of an intricate drawing fit in a byte.
table corners_per_byte(method: Method) -> Int {
  :borders  => 3
  :row_runs => 1
}

// Whether the patch is likely to save a third of the whole drawing's size, and so to repay
// the time that coding it takes. Stripes and checks have many cracks that cost next to nothing, so
// it's enough to leave out a third of the corners, or of as many as that size could pay for.
pub fn Patch.is_promising(self, drawing: Survey, coded: Body) -> Bool {
  (own, whole) = (@survey.cracks, drawing.cracks)
  if 3 * own.count() < 2 * whole.count() { return true }

  corners = whole.corner_count()
  3 * (corners - own.corner_count())
    > min(corners, corners_per_byte(coded.method) * coded.bytes.size)
}

// A strip's spans are numbered in 32 bits.
fn is_too_busy(picture: Matte) -> Bool { picture.strips.any(runs => runs.count() > max_strip_runs) }

// Twice a pixel's new label, plus 1 if it has changed.
data Mark { code: Int }

fn Mark.of(was: Label, label: Label) -> Mark { Mark { code: 2 * label + Int(label != was) } }
fn Mark.label(self) -> Int { @code >> 1 }
fn Mark.is_still(self) -> Bool { @code & 1 == 0 }

// Pixels that haven't changed can be left clear, or painted again. A set is cheaper to leave clear.
// A character that has moved a little is cheaper to paint, or else the patch would trace its old
// outlines too. The two may share a label, as they do their ink, so the choice is made for each
// area: the pixels of a strip that are still, alike and joined.
data Census {
  spans: List<Span<Mark>> = [],  // in reading order
  areas: graph.UnionFind = graph.UnionFind.new(),

  // Twice the cracks that painting each span saves, less those that it may add, whose cost it
  // shares with the span on their other side. In the end, an area's first span has all of its sum.
  gains: List<Int> = [],
}

fn Census.of(before: Matte, after: Matte, strip: Int) -> Census {
  var census = Census {}, above = List<Span<Mark>>()
  each_row(before, after, strip, Mark.of, row => {
    first = census.spans.size
    census.spans.extend(row)
    census.gains.grow_by(row.size, 0)
    for span in first + 1..first + row.size { census.meet(span - 1, span, length: 1) }
    each_contact(above, row, contact => {
      census.meet(first - above.size + contact.over, first + contact.under, contact.length)
    })

    above.clear()
    above.extend(row)
  }) catch _ {
    panic("the drawings have one size")
  }

  for span in 0..census.spans.size {
    area = census.areas.find(span)
    if area != span { census.gains[area] += census.gains[span] }
  }

  census
}

// Counts two spans that touch along this many pixels.
inline fn Census.meet(edit self, a: Size, b: Size, length: Int) {
  (one, other) = (@spans[a].value, @spans[b].value)
  if one == other {
    if one.is_still() { _ = @areas.union(a, b) }
  } else if one.label() == other.label() {
    @gains[a] += 2 * length
    @gains[b] += 2 * length
  } else if one.is_still() and other.is_still() {
    @gains[a] -= length
    @gains[b] -= length
  }
}

inline fn Census.is_left_clear(edit self, span: Size) -> Bool {
  @spans[span].value.is_still() and @gains[@areas.find(span)] <= 0
}

// A strip of a patch, without the cracks along its top, which depend on the strip above.
data Cutting { strip: Strip, first_row: List<Span<Label>>, last_row: List<Span<Label>> }

fn cut_strip(before: Matte, after: Matte, strip: Int, clear: Label) -> Cutting {
  shape = patch_shape(before.shape)
  (top, bottom) = shape.rows_of(strip)
  var census = Census.of(before, after, strip), scanner = Scanner.new(shape), next = 0
  var first_row = List<Span<Label>>(), above = List<Span<Label>>(), row = List<Span<Label>>()
  for y in top..bottom {
    var x = 0
    while x < shape.width {
      Span { length, value: mark } = census.spans[next]
      value: Label = if census.is_left_clear(next) { clear } else { mark.label() }
      if edit row.last() is some(left) and left.value == value {
        left.length += length
      } else {
        row.push(Span { length, value })
      }

      (x, next) = (x + length, next + 1)
    }

    scanner.add_spans(y, above, row) catch _ { panic("a patch's pixels hold any label") }
    if y == top { first_row = copy row }
    swap(edit above, edit row)
    row.clear()
  }

  Cutting { strip: scanner.end_strip(), first_row, last_row: above }
}

fn cut(before: Matte, after: Survey) -> Patch fails TooManyLabels {
  (shape, clear) = (patch_shape(before.shape), first_unused(after.palette))
  cuttings =
    List.filled_by(shape.strip_count(), strip => cut_strip(before, after.picture, strip, clear))

  var surveyor = Surveyor.new(shape), above = List<Span<Label>>(), seams = List<(Vertex, Int)>()
  for strip, cutting in take cuttings {
    (y, _) = shape.rows_of(strip)
    each_edge(above, cutting.first_row, (x, length) => seams.push((Vertex { x, y }, length)))
    surveyor.add(take cutting.strip)
    above = take cutting.last_row
  }

  var survey = surveyor.finish()
  for (start, length) in seams { survey.cracks.add_eastward(start, length) }
  Patch { survey, clear }
}

fn first_unused(palette: Palette) -> Label {
  for index, label in palette.labels {
    if label != index { return index }
  }

  palette.labels.size
}

// Fails if the patch has a label that the drawing's pixels can't hold.
pub fn apply(before: Matte, patch: Matte, clear: Label) -> Matte fails Malformed {
  proved require before.can_be_painted(), patch.can_be_painted()
  claim never panics
  claim if succeeds { result.shape == before.shape and result.can_be_painted() }

  combined(before, patch, before.shape, (was, label) => if label == clear { was } else { label })
}
