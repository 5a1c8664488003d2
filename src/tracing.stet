// Stores the cracks by following them.
//
// Borders that are joined make a network. For each network, the position of its first vertex in
// reading order is stored, and then the exits of each of its other vertices as the walk reaches it.
// A border ends at the frame, or at a vertex that has been reached before. The decoder can see
// both, so an end costs nothing, and no border is stored twice.
import ./adaptive { Estimate, Numbers }
import ./arithmetic { Decoder, Encoder, Malformed }
import ./cracks { CrackMap, Direction, Exits, Move, Vertex, no_exits }
import ./matte { Layout, Shape }
import ./trail { Trail }
import ./turns { TurnModel }

type Model { has_more: Estimate, gaps: Numbers, turns: TurnModel }

fn Model.new() -> Model {
  Model { has_more: Estimate.new(), gaps: Numbers.new(), turns: TurnModel.new() }
}

pub fn write(edit encoder: Encoder, take cracks: CrackMap, layout: Layout, shape: Shape) {
  var model = Model.new(), next = first_position
  each_network(cracks, layout, (start, edit rest) => {
    position = start.y * shape.width + start.x
    _ = model.has_more.code(edit encoder, true)
    model.gaps.write(edit encoder, position - next)
    next = position + 1
    remove_network(edit rest, shape, start, (_, trail, exits) => {
      _ = model.turns.code(edit encoder, trail, exits)
    })
  })

  _ = model.has_more.code(edit encoder, false)
}

pub fn read(edit decoder: Decoder, shape: Shape) -> CrackMap fails Malformed {
  var cracks = CrackMap.new(), model = Model.new(), next = first_position
  while model.has_more.code(edit decoder, false) {
    position = next + model.gaps.read(edit decoder, below: shape.area() - next)
    next = position + 1
    start = Vertex { x: position % shape.width, y: position / shape.width }
    if cracks.exits(start) != no_exits { fail Malformed {} }
    cracks.add(start, start_exits(start))
    walk(
      start,
      (vertex, trail) => read_vertex(edit decoder, edit model, edit cracks, shape, vertex, trail),
    )
  }

  cracks
}

// Returns none at the end of a border.
inline fn read_vertex(
  edit decoder: Decoder,
  edit model: Model,
  edit cracks: CrackMap,
  shape: Shape,
  vertex: Vertex,
  trail: Trail,
) -> Exits? fails Malformed {
  back = trail.heading.opposite()
  known = cracks.exits(vertex)
  if known != no_exits {
    if not known.has(back) { fail Malformed {} }
    return none
  }

  if is_on_frame(vertex, shape) {
    cracks.add(vertex, Exits.only(back))
    return none
  }

  exits = model.turns.code(edit decoder, trail, no_exits)
  decoder.check()
  cracks.add(vertex, exits)
  exits
}

// Calls visit with each network's first vertex. It has to remove that network from the map.
fn each_network(take cracks: CrackMap, layout: Layout, visit: fn(Vertex, edit CrackMap)) {
  for y in 0..layout.height() {
    // A network starts where a run does, since its first crack leads south or leaves the left side.
    layout.each_run(y, (_, x, _) => {
      if cracks.exits(Vertex { x, y }) != no_exits { visit(Vertex { x, y }, edit cracks) }
    })
  }
}

// Calls store with each vertex whose exits the decoder has to be told.
fn remove_network(
  edit cracks: CrackMap,
  shape: Shape,
  start: Vertex,
  store: fn(Vertex, Trail, Exits),
) {
  _ = cracks.remove(start)
  walk(start, (vertex, trail) => {
    exits = cracks.remove(vertex)
    if exits == no_exits or is_on_frame(vertex, shape) { return none }
    store(vertex, trail, exits)
    exits
  })
}

// No crack touches the picture's top left corner, whose position is 0.
const first_position = 1

// A network's first vertex has no cracks to the north or the west, so its position gives its exits.
fn start_exits(start: Vertex) -> Exits {
  if start.y == 0 { return Exits.only(:south) }
  if start.x == 0 { return Exits.only(:east) }
  Exits.only(:east).plus(:south)
}

fn is_on_frame(vertex: Vertex, shape: Shape) -> Bool {
  not (0 < vertex.x < shape.width and 0 < vertex.y < shape.height)
}

// Follows each border of a network, in the order that the encoder and the decoder share. `arrive`
// returns the exits of a vertex, or none if the border ends there.
fn walk<E>(start: Vertex, arrive: fn(Vertex, Trail) -> Exits? fails E) {
  var waiting = List<(Vertex, Direction)>()
  for direction in reverse Direction.all {
    if start_exits(start).has(direction) { waiting.push((start, direction)) }
  }

  while waiting.pop() is some((from, heading)) {
    var vertex = from.step(heading), trail = Trail.new(heading)
    while arrive(vertex, trail) is some(exits) {
      // At a junction, the trail goes on by the smoothest way, and the others wait.
      var chosen: Move? = none
      for move in trail.moves_by_smoothness() {
        direction = trail.direction(move)
        if not exits.has(direction) { continue }
        if chosen is none { chosen = move } else { waiting.push((vertex, direction)) }
      }

      trail.advance(chosen else panic("a border has no loose ends"))
      vertex = vertex.step(trail.heading)
    }
  }
}
