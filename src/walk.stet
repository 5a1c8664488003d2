// The order in which cracks are followed, which the encoder and the decoder share.
//
// Borders that are joined make a network. For each network, the position of its first vertex in
// reading order is stored, and then the ways on from each of its other vertices as the walk reaches
// it. A border ends at the frame, or at a vertex that has been reached before. The decoder can see
// both, so an end costs nothing. Nor does a crack whose other end has been reached, so none is
// stored twice.
import ./adaptive { Estimate, Numbers }
import ./courses
import ./courses { Course, Move, Ways, curl, straight, way, zigzag }
import ./cracks { CrackMap, Direction, Exits, Vertex, band_height, bit_at }
import ./turns { MoveModel }

pub data Model { has_more: Estimate, gaps: Numbers, moves: MoveModel }

pub fn Model.new() -> Model {
  Model { has_more: Estimate.new(), gaps: Numbers.new(), moves: MoveModel.new() }
}

// No crack touches the picture's top left corner, whose position is 0.
pub const first_position = 1

// A network's first vertex has no cracks to the north or the west, so its position gives its exits.
pub fn start_exits(start: Vertex) -> Exits {
  (if start.y == 0 { 0 } else { Direction.east.bit })
    | (if start.x == 0 { 0 } else { Direction.south.bit })
}

// The vertices that have been reached, in tiles that are numbered as a CrackMap's are. Those on the
// right and bottom sides of the frame are left out, since only one crack can lead to each.
pub type Reached { pub readonly tiles: List<ReachedTile> }
pub type ReachedTile = [u64; band_height]

pub fn Reached.new(cracks: CrackMap) -> Reached {
  Reached { tiles: List.filled(cracks.tiles.size, [u64(0); band_height]) }
}

pub inline fn Reached.keep_up_with(edit self, cracks: CrackMap) {
  claim @tiles.size == max(old @tiles.size, cracks.tiles.size)

  while @tiles.size < cracks.tiles.size { @tiles.push([0; band_height]) }
}

pub inline fn Reached.tile(self, number: Int) -> edit ReachedTile { @tiles[number] }
pub inline fn Reached.row(self, number: Int, row: Int) -> u64 { @tiles[number][row] }

pub inline fn Reached.add(edit self, number: Int, vertex: Vertex) {
  @tiles[number][vertex.row()] |= u64(1) << vertex.column()
}

pub inline fn Reached.has(self, number: Int, vertex: Vertex) -> Bool {
  bit_at(@tiles[number][vertex.row()], vertex.column()) == 1
}

// The directions in which the vertex's neighbors have been reached.
pub inline fn Reached.around(self, cracks: CrackMap, vertex: Vertex) -> Exits {
  @toward(cracks, vertex, :west)
    | (@toward(cracks, vertex, :east) << 1)
    | (@toward(cracks, vertex, :north) << 2)
    | (@toward(cracks, vertex, :south) << 3)
}

inline fn Reached.toward(self, cracks: CrackMap, vertex: Vertex, direction: Direction) -> Int {
  neighbor = vertex.step(direction)
  bit_at(@tiles[cracks.tile_number(neighbor)][neighbor.row()], neighbor.column())
}

pub inline fn Reached.inner_around(self, number: Int, vertex: Vertex) -> Exits {
  require vertex.is_inner()

  tile = @tiles[number]
  (row, column) = (vertex.row(), vertex.column())
  level = tile[row] >> (column - 1)
  Int((level & 1) | ((level >> 1) & 2))
    | (bit_at(tile[row - 1], column) << 2)
    | (bit_at(tile[row + 1], column) << 3)
}

// Whether the vertex that the trail came from is the only neighbor that has been reached.
pub inline fn has_one_around(tile: ReachedTile, column: Int, row: Int) -> Bool {
  own = u64(1) << column
  beside = tile[row] & ((own <<% 1) | (own >> 1))
  neighbors = beside | (tile[row - 1] & own) | (tile[row + 1] & own).rotate_left(2)
  neighbors & (neighbors -% 1) == 0
}

// The cracks that are waiting to be followed. Each has the vertex that it leads to, in 31 bits for
// x and 31 for y, and then its direction.
pub type Waiting { cracks: List<u64> }

pub fn Waiting.new() -> Waiting { Waiting { cracks: [] } }

inline fn Waiting.push(edit self, from: Vertex, direction: Direction) {
  to = from.step(direction)
  @cracks.push((u64(to.x) << 33) | (u64(to.y) << 2) | u64(Int(direction)))
}

pub inline fn Waiting.pop(edit self) -> (Vertex, Direction)? {
  claim if result is some((vertex, _)) { vertex.is_possible() }

  crack = try @cracks.pop()
  (Vertex { x: Int(crack >> 33), y: Int(crack >> 2) & 0x7fff_ffff }, Direction.all[Int(crack & 3)])
}

pub fn Waiting.begin_network(edit self, start: Vertex) {
  for direction in [Direction.south, Direction.east] {
    if direction.is_in(start_exits(start)) { @push(start, direction) }
  }
}

// At a junction, the trail goes on by the smoothest way, which this returns. The others wait, and
// are passed to `on_wait`, unless they're settled.
pub inline fn Waiting.choose_way(
  edit self,
  vertex: Vertex,
  course: Course,
  ways: Ways,
  settled: Ways,
  is_turn_due: fn() -> Bool,
  on_wait: fn(Direction),
) -> Move {
  both = way(straight) | way(zigzag)
  chosen: Move = if ways & both == both and settled & both != both and is_turn_due() {
    zigzag
  } else {
    u8(ways.trailing_zeros())
  }

  var others = ways & ~settled & ~way(chosen)
  while others != 0 {
    direction = courses.heading(courses.stride(course, u8(others.trailing_zeros())).course)
    @push(vertex, direction)
    on_wait(direction)
    others &= others - 1
  }

  chosen
}
