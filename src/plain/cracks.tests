// The cracks between unlike pixels. A crack is one pixel long, and joins two vertices. Vertex (x,
// y) is the top left corner of pixel (x, y). The picture's frame has no cracks along it.
import ./matte { Layout, Matte, Shape }

// These go clockwise, since y grows downward.
pub table Direction | dx: Int | dy: Int {
  east              | 1       | 0
  south             | 0       | 1
  west              | -1      | 0
  north             | 0       | -1
}

pub fn Direction.turned(self, quarters: Int) -> Direction {
  Direction.all[(Int(self) + quarters) & 3]
}

pub fn Direction.opposite(self) -> Direction { @turned(2) }

// A zigzag turns the other way from the last turn, as on a staircase. A curl turns the same way
// again.
pub type Move = straight | zigzag | curl

pub data Vertex { x: Int, y: Int }

pub fn Vertex.step(self, direction: Direction) -> Vertex {
  Vertex { x: @x + direction.dx, y: @y + direction.dy }
}

// The directions in which cracks leave a vertex, as a bit for each.
pub data Exits { bits: Nibble }
type Nibble = Int where 0 <= it < 16

pub const no_exits = Exits { bits: 0 }

pub fn Exits.only(direction: Direction) -> Exits { Exits { bits: 1 << Int(direction) } }
pub fn Exits.has(self, direction: Direction) -> Bool { (@bits >> Int(direction)) & 1 == 1 }
pub fn Exits.count(self) -> Int { u8(@bits).count_ones() }

pub fn Exits.plus(self, direction: Direction) -> Exits {
  Exits { bits: @bits | Exits.only(direction).bits }
}

// A tile has the exits of 16 by 16 vertices, with a word for each row.
type Tile = [u64; 16]

// The exits of every vertex. Only the tiles that a border passes through exist.
pub type CrackMap {
  tiles: List<Tile>,
  tile_numbers: Map<Int, Int>,

  // A border stays in one tile for a dozen steps or so, which saves most lookups.
  last_key: Int,
  last_number: Int,
}

pub fn CrackMap.new() -> CrackMap {
  CrackMap { tiles: [], tile_numbers: Map(), last_key: -1, last_number: 0 }
}

// Keys sort in reading order.
fn tile_key(vertex: Vertex) -> Int { ((vertex.y >> 4) << 32) | (vertex.x >> 4) }
fn shift_in_row(vertex: Vertex) -> Int { 4 * (vertex.x & 15) }

// Makes the vertex's tile the one that's quick to reach, and creates it if need be.
pub inline fn CrackMap.go_to(edit self, vertex: Vertex) {
  key = tile_key(vertex)
  if key != @last_key { @go_to_tile(key) }
}

fn CrackMap.go_to_tile(edit self, key: Int) {
  @last_key = key
  @last_number = @tile_numbers.get_or_insert(key, @tiles.size)
  if @last_number == @tiles.size { @tiles.push([0; 16]) }
}

pub inline fn CrackMap.exits(self, vertex: Vertex) -> Exits {
  key = tile_key(vertex)
  number = if key == @last_key { @last_number } else { @tile_numbers.get(key) else return no_exits }
  Exits { bits: Int((@tiles[number][vertex.y & 15] >> shift_in_row(vertex)) & 15) }
}

// What a vertex's neighbors say of it. A neighbor with no exits says nothing.
pub data Known { settled: Exits, present: Exits }

pub inline fn CrackMap.known_at(self, vertex: Vertex) -> Known {
  var settled = 0, present = 0
  for i in 0..4 {
    direction = Direction.all[i]
    neighbor = @exits(vertex.step(direction))
    settled |= Int(neighbor != no_exits) << i
    present |= Int(neighbor.has(direction.opposite())) << i
  }

  Known { settled: Exits { bits: settled }, present: Exits { bits: present } }
}

pub fn CrackMap.add(edit self, vertex: Vertex, exits: Exits) {
  @go_to(vertex)
  @tiles[@last_number][vertex.y & 15] |= u64(exits.bits) << shift_in_row(vertex)
}

fn CrackMap.add_crack(edit self, from: Vertex, direction: Direction) {
  @add(from, Exits.only(direction))
  @add(from.step(direction), Exits.only(direction.opposite()))
}

pub fn CrackMap.of(picture: Matte) -> CrackMap {
  var cracks = CrackMap.new()
  for y in 0..picture.shape.height {
    picture.layout.each_run(y, (_, x, _) => {
      if x > 0 { cracks.add_crack(Vertex { x, y }, :south) }
    })

    if y == 0 { continue }
    picture.layout.each_overlap(y, (above, below, start, end) => {
      if picture.labels[above] != picture.labels[below] {
        for x in start..end { cracks.add_crack(Vertex { x, y }, :east) }
      }
    })
  }

  cracks
}

// Returns the runs that the upright cracks cut the rows into.
pub fn CrackMap.layout(self, shape: Shape) -> Layout {
  var places = @tile_numbers.entry_list()
  places.sort_by_int(place => place.key)

  var layout = Layout.new(), band_start = 0, band_end = 0
  for y in 0..shape.height {
    if y & 15 == 0 {
      band_start = band_end
      while band_end < places.size and places[band_end].key >> 32 == y >> 4 { band_end += 1 }
    }

    for place in places[band_start..band_end] {
      left = 16 * (place.key & 0xffff_ffff)
      var upright = (@tiles[place.value][y & 15] >> Int(Direction.south)) & 0x1111_1111_1111_1111
      while upright != 0 {
        layout.add_run(left + upright.trailing_zeros() / 4)
        upright &= upright - 1
      }
    }

    layout.add_run(shape.width)
    layout.end_row()
  }

  layout
}
