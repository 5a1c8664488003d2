// Reads the cracks back, by following each border as its turns are decoded.
import ./arithmetic { Decoder, Malformed }
import ./courses { Move, Ways, exits_for, setting_out, stride, way, ways_on }
import ./cracks { CrackMap, Direction, Vertex }
import ./matte { Shape }
import ./trail { Trail }
import ./walk { Model, Reached, Waiting, first_position, start_exits }

pub simd fn read(edit input: Decoder, shape: Shape) -> CrackMap fails Malformed {
  var cracks = CrackMap.new(shape)
  var reached = Reached.new(cracks), waiting = Waiting.new()
  var decoder = input, model = Model.new(), next = first_position
  while model.has_more.code(edit decoder, false) {
    position = next + model.gaps.read(edit decoder, below: shape.area() - next)
    next = position + 1
    start = Vertex { x: position % shape.width, y: position / shape.width }
    add_start(edit cracks, edit reached, start)
    waiting.begin_network(start)
    while waiting.pop() is some((first, heading)) {
      if reached.has(cracks.tile_number(first), first) { continue }

      var vertex = first, course = setting_out(heading), trail = Trail.new()
      var number = make_tile(edit cracks, edit reached, vertex)
      while vertex.x < shape.width and vertex.y < shape.height {
        around = if vertex.is_inner() {
          reached.inner_around(number, vertex)
        } else {
          number = make_tile(edit cracks, edit reached, vertex)
          if vertex.x == 0 or vertex.y == 0 {
            reached.add(number, vertex)
            cracks.add_own(number, vertex, exits_for(course, 0))
            break
          }

          reached.around(cracks, vertex)
        }

        settled = ways_on(course, around)
        known: Ways = if settled == 0 { 0 } else { ways_on(course, cracks.exits(vertex)) }
        ways = model.turns.code(edit decoder, trail.outlook(), settled, known)
        decoder.check()
        if ways == 0 { fail Malformed {} }  // The border has run into a dead end.
        reached.add(number, vertex)
        cracks.add_own(number, vertex, exits_for(course, ways))

        move: Move = if ways & (ways - 1) == 0 {
          ways >> 1
        } else {
          waiting.choose_way(
            vertex,
            course,
            ways,
            settled,
            () => trail.is_turn_due(),
            direction => {
              cracks.add_crack(vertex, direction)
              reached.keep_up_with(cracks)
            },
          )
        }

        if settled & way(move) != 0 { break }
        trail.advance(move)
        taken = stride(course, move)
        course = taken.course
        vertex = Vertex { x: vertex.x + taken.dx, y: vertex.y + taken.dy }
      }
    }
  }

  input = decoder
  cracks
}

inline fn make_tile(edit cracks: CrackMap, edit reached: Reached, vertex: Vertex) -> Int {
  number = cracks.make_tile(vertex)
  reached.keep_up_with(cracks)
  number
}

// Fails if the new network would touch an earlier one.
fn add_start(edit cracks: CrackMap, edit reached: Reached, start: Vertex) fails Malformed {
  number = make_tile(edit cracks, edit reached, start)
  exits = start_exits(start)
  if reached.has(number, start) or reached.around(cracks, start) & exits != 0 { fail Malformed {} }
  reached.add(number, start)
  cracks.add_own(number, start, exits)
}
