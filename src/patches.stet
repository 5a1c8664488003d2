// A patch is a picture that's laid over one drawing to make the next, like a cel. One of its labels
// is clear, and lets the earlier pixels show through, so the borders there aren't stored again.
import graph
import parallel
import ./arithmetic { Malformed }
import ./container { Body, Method }
import ./matte { Label, Matte, Shape }
import ./palette { Palette, TooManyLabels }
import ./pieces { is_too_busy }
import ./pipeline { min_tiles_for_threads }
import ./scanning { Scanner, Strip, Survey, Surveyor }
import ./spans { Span, combined, each_contact, each_row }

pub data Patch { survey: Survey, clear: Label }

// A drawing may use every label that its own pixels can hold, so a patch has the widest kind.
pub fn patch_shape(drawing: Shape) -> Shape {
  Shape { ..drawing, channels: :color, max_sample: 65535 }
}

// Returns none if the patch would have too many runs or labels to be numbered.
pub fn between(before: Matte, after: Survey) -> Patch? {
  // A strip's spans are numbered in 32 bits, and it may have one for each run of either drawing.
  if is_too_busy(before) or is_too_busy(after.picture) { return none }
  cut(before, after) catch TooManyLabels(_) { none }
}

// About how many corners of an intricate drawing fit in a byte.
table corners_per_byte(method: Method) -> Int {
  :borders  => 3
  :row_runs => 1
}

// Whether the patch is likely to save a third of the whole drawing's size, and so to repay the time
// that coding it takes. It is if it leaves out over a third of the drawing's cracks. But stripes
// and checks have many cracks that cost next to nothing, so it's also enough to leave out over a
// third of the corners, or of as many corners as the drawing's size could pay for.
pub fn Patch.is_promising(self, drawing: Survey, coded: Body<List<u8>>) -> Bool {
  (own, whole) = (@survey.cracks, drawing.cracks)
  if 3 * own.count() < 2 * whole.count() { return true }

  corners = whole.corner_count()
  3 * (corners - own.corner_count())
    > min(corners, corners_per_byte(coded.method) * coded.bytes.size)
}

// Twice a pixel's new label, plus 1 if it has changed.
data Mark { code: Int }

fn Mark.of(was: Label, label: Label) -> Mark { Mark { code: 2 * label + Int(label != was) } }
fn Mark.label(self) -> Int { @code >> 1 }
fn Mark.is_still(self) -> Bool { @code & 1 == 0 }

// Equal rows that come one after another. The encoder is quickest for each run where rows repeat,
// so they're weighed once, to keep pace with it. `first` is its first span's number in the strip.
data RowGroup { spans: List<Span<Mark>>, first: Size, height: Int = 1 }

fn row_groups(before: Matte, after: Matte, strip: Int) -> List<RowGroup> {
  var groups = List<RowGroup>(), count = 0
  each_row(before, after, strip, Mark.of, row => {
    if edit groups.last() is some(group) and group.spans == row {
      group.height += 1
    } else {
      groups.push(RowGroup { spans: row, first: count })
      count += row.size
    }
  }) catch _ {
    panic("the drawings have one size")
  }

  groups
}

// A span's number in its strip, and its mark.
data NumberedSpan { number: Int, mark: Mark }

inline fn RowGroup.span(self, index: Int) -> NumberedSpan {
  NumberedSpan { number: @first + index, mark: @spans[index].value }
}

// Pixels that haven't changed can be left clear, or painted again. A set is cheaper to leave clear.
// A character that has moved a little is cheaper to paint, or else the patch would trace its old
// outlines too. The two may share a label, as they do their ink, so the choice is made for each
// area: the pixels of a strip that are still, alike and joined.
data AreaWeigher {
  areas: graph.UnionFind,

  // Twice the cracks that painting each span saves, less those that it may add, whose cost it
  // shares with the span on their other side.
  gains: List<Int>,
}

// Returns what painting gains for each span's whole area.
fn area_gains(groups: [RowGroup]) -> List<Int> {
  count = groups.sum(group => group.spans.size)
  var weigher = AreaWeigher { areas: graph.UnionFind.new(), gains: List.filled(count, 0) }
  for i, group in groups {
    for at in 1..group.spans.size {
      weigher.add_contact(group.span(at - 1), group.span(at), group.height)
    }

    above = groups.get(i - 1) else continue
    each_contact(above.spans, group.spans, contact => {
      weigher.add_contact(above.span(contact.over), group.span(contact.under), contact.length)
    })
  }

  var AreaWeigher { areas, gains } = weigher
  for span in 0..count {
    area = areas.find(span)
    if area != span { gains[area] += gains[span] }
  }

  for span in 0..count { gains[span] = gains[areas.find(span)] }
  gains
}

// The two spans touch along this many pixels, either side by side or one above the other.
inline fn AreaWeigher.add_contact(edit self, one: NumberedSpan, other: NumberedSpan, length: Int) {
  if one.mark == other.mark {
    if one.mark.is_still() { _ = @areas.union(one.number, other.number) }
  } else if one.mark.label() == other.mark.label() {
    @gains[one.number] += 2 * length
    @gains[other.number] += 2 * length
  } else if one.mark.is_still() and other.mark.is_still() {
    @gains[one.number] -= length
    @gains[other.number] -= length
  }
}

fn RowGroup.patch_row(self, gains: [Int], clear: Label) -> List<Span<Label>> {
  var row = List<Span<Label>>()
  row.reserve(@spans.size)
  for i, Span { length, value: mark } in @spans {
    value: Label = if mark.is_still() and gains[@first + i] <= 0 { clear } else { mark.label() }
    if edit row.last() is some(left) and left.value == value {
      left.length += length
    } else {
      row.push(Span { length, value })
    }
  }

  row
}

// A strip of a patch, without the cracks along its top, which depend on the strip above.
data Cutting { strip: Strip, first_row: List<Span<Label>>, last_row: List<Span<Label>> }

fn cut_strip(before: Matte, after: Matte, strip: Int, clear: Label) -> Cutting {
  groups = row_groups(before, after, strip)
  gains = area_gains(groups)
  var scanner = Scanner.new(patch_shape(before.shape)), y = before.shape.rows_of(strip).0
  var first_row = List<Span<Label>>(), above = List<Span<Label>>()
  for i, group in groups {
    row = group.patch_row(gains, clear)
    for repeat in 0..group.height {
      scanner.add_spans(y + repeat, if repeat == 0 { above[..] } else { [] }, row) catch _ {
        panic("a patch's pixels hold any label")
      }
    }

    if i == 0 { first_row = row }
    (y, above) = (y + group.height, row)
  }

  Cutting { strip: scanner.end_strip(), first_row, last_row: above }
}

fn cut(before: Matte, after: Survey) -> Patch fails TooManyLabels {
  (shape, clear) = (patch_shape(before.shape), first_unused(after.palette))
  count = shape.strip_count()
  cuttings = if after.cracks.tiles.size < min_tiles_for_threads {
    List.filled_by(count, strip => cut_strip(before, after.picture, strip, clear))
  } else {
    parallel.filled_by(count, strip => cut_strip(before, after.picture, strip, clear))
  }

  var surveyor = Surveyor.new(shape), above = List<Span<Label>>()
  for number, cutting in take cuttings {
    var strip = take cutting.strip
    strip.cracks.add_level(shape.rows_of(number).0, above, cutting.first_row)
    surveyor.add(strip)
    above = take cutting.last_row
  }

  Patch { survey: surveyor.finish(), clear }
}

fn first_unused(palette: Palette) -> Label {
  for index, label in palette.labels {
    if label != index { return index }
  }

  palette.labels.size
}

// Fails if the patch has a label that the drawing's pixels can't hold.
pub fn apply(before: Matte, patch: Matte, clear: Label) -> Matte fails Malformed {
  proved require before.can_be_painted(), patch.can_be_painted()
  claim never panics
  claim if succeeds { result.shape == before.shape and result.can_be_painted() }

  combined(before, patch, before.shape, (was, label) => if label == clear { was } else { label })
}
