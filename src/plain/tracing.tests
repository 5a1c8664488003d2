// Stores the cracks by following them.
//
// Borders that are joined make a network. For each network, the position of its first vertex in
// reading order is stored, and then the exits of each of its other vertices as the walk reaches it.
// A border ends at the frame, or at a vertex that has been reached before. The decoder can see
// both, so an end costs nothing. Nor does a crack whose other end has been reached, so none is
// stored twice.
import ./adaptive { Estimate, Numbers }
import ./arithmetic { Decoder, Encoder, Malformed }
import ./cracks { CrackMap, Direction, Exits, Known, Move, Vertex, no_exits }
import ./matte { Layout, Shape }
import ./trail { Trail }
import ./turns { TurnModel }

type Model { has_more: Estimate, gaps: Numbers, turns: TurnModel }

fn Model.new() -> Model {
  Model { has_more: Estimate.new(), gaps: Numbers.new(), turns: TurnModel.new() }
}

pub fn write(edit encoder: Encoder, take cracks: CrackMap, layout: Layout, shape: Shape) {
  var model = Model.new(), next = first_position
  each_start(cracks, layout, (start, edit source, edit reached) => {
    position = start.y * shape.width + start.x
    _ = model.has_more.code(edit encoder, true)
    model.gaps.write(edit encoder, position - next)
    next = position + 1
    walk(edit reached, shape, start, (vertex, trail, known) => {
      source.go_to(vertex)
      model.turns.code(edit encoder, trail, known, source.exits(vertex))
    })
  })

  _ = model.has_more.code(edit encoder, false)
}

pub fn read(edit decoder: Decoder, shape: Shape) -> CrackMap fails Malformed {
  var reached = CrackMap.new(), model = Model.new(), next = first_position
  while model.has_more.code(edit decoder, false) {
    position = next + model.gaps.read(edit decoder, below: shape.area() - next)
    next = position + 1
    start = Vertex { x: position % shape.width, y: position / shape.width }
    if touches_earlier_network(reached, start) { fail Malformed {} }
    walk(edit reached, shape, start, (_, trail, known) => {
      exits = model.turns.code(edit decoder, trail, known, no_exits)
      decoder.check()
      if exits.count() < 2 { fail Malformed {} }  // The border has run into a dead end.
      exits
    })
  }

  reached
}

// Calls visit with each network's first vertex, all of the cracks, and those that have been
// reached. It has to walk that network.
fn each_start(
  take cracks: CrackMap,
  layout: Layout,
  visit: fn(Vertex, edit CrackMap, edit CrackMap),
) {
  var reached = CrackMap.new()
  for y in 0..layout.height() {
    // A network starts where a run does, since its first crack leads south or leaves the left side.
    layout.each_run(y, (_, x, _) => {
      start = Vertex { x, y }
      if reached.exits(start) == no_exits and cracks.exits(start) != no_exits {
        visit(start, edit cracks, edit reached)
      }
    })
  }
}

// No crack touches the picture's top left corner, whose position is 0.
const first_position = 1

// A network's first vertex has no cracks to the north or the west, so its position gives its exits.
fn start_exits(start: Vertex) -> Exits {
  if start.y == 0 { return Exits.only(:south) }
  if start.x == 0 { return Exits.only(:east) }
  Exits.only(:east).plus(:south)
}

fn touches_earlier_network(reached: CrackMap, start: Vertex) -> Bool {
  reached.exits(start) != no_exits or Direction.all.any(direction => {
    start_exits(start).has(direction) and reached.exits(start.step(direction)) != no_exits
  })
}

fn is_on_frame(vertex: Vertex, shape: Shape) -> Bool {
  not (0 < vertex.x < shape.width and 0 < vertex.y < shape.height)
}

// Follows each border of a network, and adds its vertices to `reached`. The encoder and the decoder
// share this, and differ only in how `code` finds the exits of a vertex.
fn walk<E>(
  edit reached: CrackMap,
  shape: Shape,
  start: Vertex,
  code: fn(Vertex, Trail, Known) -> Exits fails E,
) {
  reached.add(start, start_exits(start))
  var waiting = List<(Vertex, Direction)>()
  for direction in reverse Direction.all {
    if start_exits(start).has(direction) { waiting.push((start, direction)) }
  }

  while waiting.pop() is some((from, heading)) {
    var vertex = from.step(heading), trail = Trail.new(heading)
    while reached.exits(vertex) == no_exits {
      if is_on_frame(vertex, shape) {
        reached.add(vertex, Exits.only(trail.heading.opposite()))
        break
      }

      reached.go_to(vertex)
      exits = code(vertex, trail, reached.known_at(vertex))
      reached.add(vertex, exits)
      trail.advance(choose_way(vertex, trail, exits, edit waiting))
      vertex = vertex.step(trail.heading)
    }
  }
}

// At a junction, the trail goes on by the smoothest way, and the others wait.
inline fn choose_way(
  vertex: Vertex,
  trail: Trail,
  exits: Exits,
  edit waiting: List<(Vertex, Direction)>,
) -> Move {
  var chosen: Move? = none
  for move in trail.moves_by_smoothness() {
    direction = trail.direction(move)
    if not exits.has(direction) { continue }
    if chosen is none { chosen = move } else { waiting.push((vertex, direction)) }
  }

  chosen else panic("a border has no loose ends")
}
