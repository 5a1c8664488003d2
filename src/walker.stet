// Walks along a picture's cracks for the encoder, and writes down its steps a batch at a time.
import ./courses
import ./courses { Move, Ways, first_stride, setting_out, stride, way, ways_on }
import ./cracks { CrackMap, Place, Vertex, band_height, band_of }
import ./curve { Curves, Turns }
import ./matte { Shape }
import ./trail { quick_wobble }
import ./walk { Reached, Waiting, first_position }

// A vertex whose ways on have to be coded, and the move that the trail made from it.
pub data Step { ways: Ways, settled: Ways, move: Move, is_first: Bool }

// A network begins before this step, after skipping `gap` positions.
pub data Start { step: Int, gap: Int }

// A batch has whole trails.
pub data Batch { steps: List<Step>, starts: List<Start> }

pub type Walker {
  shape: Shape,
  reached: Reached,
  waiting: Waiting,
  next_position: Int = first_position,

  // The search for the next network has come to this row, and this tile of its band.
  row: Int = 0,
  tile: Int = 0,
}

pub fn Walker.new(cracks: CrackMap, shape: Shape) -> Walker {
  Walker { shape, reached: Reached.new(cracks), waiting: Waiting.new() }
}

pub fn Walker.is_done(self) -> Bool { @row == @shape.height }

// Walks until the batch has at least `size` steps and starts, or there are no more.
pub simd fn Walker.next_batch(edit self, cracks: CrackMap, places: [Place], size: Size) -> Batch {
  var steps = List<Step>(), starts = List<Start>()
  steps.reserve(size + size / 4)
  while steps.size + starts.size < size {
    if @waiting.pop() is some((vertex, heading)) {
      @follow(cracks, vertex, setting_out(heading), edit steps)
    } else {
      start = @find_start(cracks, places) else break
      position = start.y * @shape.width + start.x
      starts.push(Start { step: steps.size, gap: position - @next_position })
      @next_position = position + 1
      @begin_network(cracks, start)
    }
  }

  Batch { steps, starts }
}

fn Walker.begin_network(edit self, cracks: CrackMap, start: Vertex) {
  @reached.add(cracks.tile_number(start), start)
  @waiting.begin_network(start)
}

// Finds the first vertex that has a crack and hasn't been reached.
fn Walker.find_start(edit self, cracks: CrackMap, places: [Place]) -> Vertex? {
  while not @is_done() {
    band = band_of(places, @row)
    for y in @row..min(@row - @row % band_height + band_height, @shape.height) {
      row = y & (band_height - 1)
      for tile in @tile..band.size {
        number = Int(band[tile].number)
        own = cracks.tiles[number][row]
        unreached = (own.east | own.south) & ~@reached.row(number, row)
        if unreached != 0 {
          @tile = tile
          return Vertex { x: Int(band[tile].left) + unreached.trailing_zeros(), y }
        }
      }

      (@row, @tile) = (y + 1, 0)
    }
  }

  none
}

const turns: List<Turns<1>> = List.filled_by(3, move => Turns<1>.of([u32(move)]))

inline fn Walker.follow(
  edit self,
  cracks: CrackMap,
  first: Vertex,
  first_course: courses.Course,
  edit steps: List<Step>,
) {
  var vertex = first, course = first_course, number = cracks.tile_number(first), is_first = true
  if @reached.has(number, vertex) { return }

  // The curve only matters at some junctions, so it isn't brought up to date until then.
  var quick = Curves<1>.new(), fitted = steps.size
  (width, height) = (@shape.width, @shape.height)
  while vertex.x < width and vertex.y < height {
    (exits, around) = if vertex.is_inner() {
      (cracks.inner_exits(number, vertex), @reached.inner_around(number, vertex))
    } else {
      number = cracks.tile_number(vertex)
      cracks.tiles.prefetch(number)
      if vertex.x == 0 or vertex.y == 0 {
        @reached.add(number, vertex)
        return
      }

      (cracks.exits(vertex), @reached.around(cracks, vertex))
    }

    @reached.add(number, vertex)
    (ways, settled) = (ways_on(course, exits), ways_on(course, around))
    taken = if ways.count_ones() == 1 {
      first_stride(course, exits)
    } else {
      stride(
        course,
        @waiting.choose_way(
          vertex,
          course,
          ways,
          settled,
          () => {
            for step in steps[fitted..] { quick.advance_each(turns[step.move], [quick_wobble]) }
            fitted = steps.size
            quick.straight_margin(0) < 0.0
          },
          _ => {},
        ),
      )
    }

    steps.push(Step { ways, settled, move: taken.move, is_first })
    if settled & way(taken.move) != 0 { return }
    (course, is_first) = (taken.course, false)
    vertex = Vertex { x: vertex.x + taken.dx, y: vertex.y + taken.dy }
  }
}
