// Reads the cracks back, by following each border as its turns are decoded.
import ./arithmetic { Decoder, Malformed }
import ./counts { count_is_full }
import ./courses { Course, exits_for, setting_out, straight, stride, way, ways_on }
import ./cracks { CrackMap, Tile, Vertex, band_height, tile_width }
import ./matte { Shape }
import ./trail { Outlook, Trail }
import ./turns { MoveModel, WayModel }
import ./walk { Model, Reached, ReachedTile, Waiting, first_position, has_one_around, start_exits }

type Tracer { shape: Shape, cracks: CrackMap, reached: Reached, waiting: Waiting, ways: WayModel }
  claim @reached.tiles.size == @cracks.tiles.size

pub fn read(edit decoder: Decoder, shape: Shape) -> CrackMap fails Malformed {
  claim never panics except [count_is_full]

  cracks = CrackMap.new(shape)
  var tracer = Tracer {
    shape,
    reached: Reached.new(cracks),
    cracks,
    waiting: Waiting.new(),
    ways: WayModel.new(),
  }

  var model = Model.new(), next = first_position
  while model.has_more.code(edit decoder, false) {
    invariant 0 < next <= shape.area(), tracer.shape == shape

    position = next + model.gaps.read(edit decoder, below: shape.area() - next)
    next = position + 1
    tracer.begin_network(Vertex { x: position % shape.width, y: position / shape.width })
    while tracer.waiting.pop() is some((vertex, heading)) {
      if tracer.reached.has(tracer.cracks.tile_number(vertex), vertex) { continue }
      tracer.follow(edit decoder, edit model.moves, Pen { vertex, course: setting_out(heading) })
    }
  }

  take tracer.cracks
}

inline fn Tracer.make_tile(edit self, vertex: Vertex) -> Int {
  claim 0 < result < @cracks.tiles.size, @cracks.tiles.size >= old @cracks.tiles.size

  number = @cracks.make_tile(vertex)
  @reached.keep_up_with(@cracks)
  number
}

// Fails if the new network would touch an earlier one.
fn Tracer.begin_network(edit self, start: Vertex) fails Malformed {
  proved require 0 <= start.x < @shape.width, 0 <= start.y < @shape.height
  claim never panics except [count_is_full]

  number = @make_tile(start)
  exits = start_exits(start)
  if @reached.has(number, start) or @reached.around(@cracks, start) & exits != 0 {
    fail Malformed {}
  }

  @reached.add(number, start)
  @cracks.add_own(number, start, exits)
  @waiting.begin_network(start)
}

spec fn surrounds(shape: Shape, vertex: Vertex) -> Bool {
  0 < vertex.x < shape.width and 0 < vertex.y < shape.height
}

data Pen { vertex: Vertex, course: Course }

// Follows one trail to its end.
simd fn Tracer.follow(edit self, edit decoder: Decoder, edit model: MoveModel, start: Pen)
    fails Malformed {
  proved require start.vertex.is_possible()
  claim never panics except [count_is_full]

  var pen = start, trail = Trail.new(), number = @make_tile(start.vertex)
  while pen.vertex.x < @shape.width and pen.vertex.y < @shape.height {
    invariant pen.vertex.is_possible(), 0 < number < @cracks.tiles.size

    decoder.check()
    around = if pen.vertex.is_inner() {
      @reached.inner_around(number, pen.vertex)
    } else {
      number = @make_tile(pen.vertex)
      if pen.vertex.x == 0 or pen.vertex.y == 0 {
        @reached.add(number, pen.vertex)
        @cracks.add_own(number, pen.vertex, exits_for(pen.course, 0))
        return
      }

      @reached.around(@cracks, pen.vertex)
    }

    settled = ways_on(pen.course, around)
    if settled == 0 {
      is_junction = follow_plainly(
        edit decoder,
        edit model,
        edit trail,
        edit pen,
        edit @cracks.tile(number),
        edit @reached.tile(number),
        @shape,
      )
      if not is_junction { continue }
    }

    Pen { vertex, course } = pen
    known = if vertex.is_inner() {
      @cracks.inner_exits(number, vertex)
    } else {
      @cracks.exits(vertex)
    }

    ways = @ways.code(edit decoder, trail, settled, ways_on(course, known))
    if ways == 0 { fail Malformed {} }  // The border has run into a dead end.
    @reached.add(number, vertex)
    @cracks.add_own(number, vertex, exits_for(course, ways))
    move = @waiting.choose_way(
      vertex,
      course,
      ways,
      settled,
      () => trail.is_turn_due(),
      direction => {
        @cracks.add_crack(vertex, direction)
        @reached.keep_up_with(@cracks)
      },
    )

    if settled & way(move) != 0 { return }
    trail.advance(move)
    taken = stride(course, move)
    pen = Pen {
      vertex: Vertex { x: vertex.x + taken.dx, y: vertex.y + taken.dy },
      course: taken.course,
    }
  }
}

// Most steps are taken here, in a loop that's small enough to keep its state in registers. It goes
// on while nothing is settled and the pen is well inside its tile, and returns true at a junction.
simd fn follow_plainly(
  edit decoder: Decoder,
  edit model: MoveModel,
  edit trail: Trail,
  edit pen: Pen,
  edit tile: Tile,
  edit reached: ReachedTile,
  shape: Shape,
) -> Bool {
  proved require surrounds(shape, pen.vertex)
  claim never panics except [count_is_full]
  claim pen.vertex.is_possible(), if result { surrounds(shape, pen.vertex) }

  var column = pen.vertex.column(), row = pen.vertex.row(), course = pen.course
  (left, top) = (pen.vertex.x - column, pen.vertex.y - row)
  (right, bottom) =
    (min(tile_width - 1, shape.width - left), min(band_height - 1, shape.height - top))
  var is_junction = false
  loop {
    // The pen stays inside the tile, which is why the indexes and shifts below are in range.
    invariant 0 <= column < tile_width, 0 <= row < band_height
    invariant surrounds(shape, Vertex { x: left + column, y: top + row }), not is_junction

    if not model.code_is_plain(edit decoder, 0, 0) {
      is_junction = true
      break
    }

    taken = stride(course, model.code_move(edit decoder, edit trail, straight))
    reached[row] |= u64(1) << column
    tile[row].east |= u64(taken.has_east) << column
    tile[row].south |= u64(taken.has_south) << column
    (column, row, course) = (column + taken.dx, row + taken.dy, taken.course)
    if not (0 < column < right and 0 < row < bottom and has_one_around(reached, column, row)) {
      break
    }
  }

  pen = Pen { vertex: Vertex { x: left + column, y: top + row }, course }
  is_junction
}
