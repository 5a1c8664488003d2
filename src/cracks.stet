// The cracks between unlike pixels. A crack is one pixel long, and joins two vertices. Vertex (x,
// y) is the top left corner of pixel (x, y). The picture's frame has no cracks along it.
part specs/cracks

import ./counts { count_is_full }
import ./matte { Shape }

// The directions in which cracks leave a vertex, as a bit for each.
pub type Exits = Int where 0 <= it < 16

pub table Direction | dx: Int | dy: Int | bit: Exits {
  west              | -1      | 0       | 1
  east              | 1       | 0       | 2
  north             | 0       | -1      | 4
  south             | 0       | 1       | 8
}

pub fn Direction.is_in(self, exits: Exits) -> Bool { exits & @bit != 0 }
pub fn Direction.opposite(self) -> Direction { Direction.all[Int(self) ^ 1] }

pub data Vertex { x: Int, y: Int }

// Whether the vertex is in a picture of the largest size, or on its frame.
pub inline fn Vertex.is_possible(self) -> Bool { 0 <= @x < 1 << 31 and 0 <= @y < 1 << 31 }

pub inline fn Vertex.step(self, direction: Direction) -> Vertex {
  Vertex { x: @x + direction.dx, y: @y + direction.dy }
}

// Vertices are kept in tiles, with a word for each row. A row of tiles is a band.
pub const tile_width = 64
pub const band_height = 32

pub inline fn Vertex.column(self) -> Int { @x & (tile_width - 1) }
pub inline fn Vertex.row(self) -> Int { @y & (band_height - 1) }

// Whether all four of its neighbors are in its own tile.
pub inline fn Vertex.is_inner(self) -> Bool {
  0 < @column() < tile_width - 1 and 0 < @row() < band_height - 1
}

// Each crack is kept at its west or north end.
pub data CrackRow { east: u64, south: u64 }
pub type Tile = [CrackRow; band_height]
pub const blank_tile: Tile = [CrackRow { east: 0, south: 0 }; band_height]

// Only the tiles that a border passes through exist. All others have the number 0, a blank tile's.
pub type CrackMap {
  pub readonly tiles: List<Tile>,
  keys: List<Int>,  // each tile's place in the picture, in reading order
  pub readonly band_width: Int where 0 < it <= 1 << 25,

  // The number of the tile with each key. It's in the map if it's beyond the list.
  near_numbers: List<u32>,
  far_numbers: Map<Int, Int>,
}
  claim @keys.size == @tiles.size, 0 < @tiles.size <= max_tiles
  claim every row in @tiles[0] { row.south == 0 }

  // Each tile has a key of its own, by which it's found.
  claim every number in 1..@keys.size {
    is_key(@keys[number], @band_width)
      and number_in(@near_numbers, @far_numbers, @keys[number]) == number
  }
  claim every key, number in @near_numbers { number == 0 or @keys.get(number) == key }
  claim every key, number in @far_numbers { number > 0 and @keys.get(number) == key }

// That many would take two terabytes.
const max_tiles = (1 << 32) - 1

// This covers a billion pixels.
const max_near_keys = 1 << 20

pub fn CrackMap.new(shape: Shape) -> CrackMap {
  band_width = shape.width / tile_width + 1
  key_count = band_width * (shape.height / band_height + 1)
  near_numbers = List.filled(min(key_count, max_near_keys), u32(0))
  CrackMap { tiles: [blank_tile], keys: [-1], band_width, near_numbers, far_numbers: Map() }
}

inline fn CrackMap.key(self, vertex: Vertex) -> Int {
  (vertex.y >> band_height.trailing_zeros()) * @band_width
    + (vertex.x >> tile_width.trailing_zeros())
}

pub inline fn CrackMap.tile_number(self, vertex: Vertex) -> Int {
  require -1 <= vertex.x <= 1 << 31, -1 <= vertex.y <= 1 << 31
  claim never panics
  claim 0 <= result < @tiles.size, result == @number_at(vertex.x, vertex.y)

  key = @key(vertex)
  if 0 <= key < @near_numbers.size { Int(@near_numbers[key]) } else { @far_number(key) }
}

fn CrackMap.far_number(self, key: Int) -> Int { @far_numbers.get(key) else 0 }

// Returns the number of the vertex's tile, which it creates if need be.
pub inline fn CrackMap.make_tile(edit self, vertex: Vertex) -> Int {
  claim 0 < result < @tiles.size, @tiles.size >= old @tiles.size

  number = @tile_number(vertex)
  if number != 0 { number } else { @add_tile(vertex, blank_tile) }
}

pub fn CrackMap.add_tile(edit self, vertex: Vertex, tile: Tile) -> Int {
  require vertex.is_possible(), @tile_number(vertex) == 0
  claim never panics except [count_is_full]
  claim result == old @tiles.size, @tiles.size == result + 1

  key = @key(vertex)
  number = @tiles.size
  if number == max_tiles { count_is_full() }
  if key < @near_numbers.size {
    @near_numbers[key] = u32(number)
  } else {
    @far_numbers[key] = number
  }

  @keys.push(key)
  @tiles.push(tile)
  number
}

pub inline fn CrackMap.tile(self, number: Int) -> edit Tile { @tiles[number] }

pub inline fn bit_at(word: u64, column: Int) -> Int { Int((word >> column) & 1) }

// `number` is that of the vertex's tile.
pub inline fn CrackMap.inner_exits(self, number: Int, vertex: Vertex) -> Exits {
  require vertex.is_inner()

  tile = @tiles[number]
  (row, column) = (vertex.row(), vertex.column())
  Int((tile[row].east >> (column - 1)) & 3)
    | (bit_at(tile[row - 1].south, column) << 2)
    | (bit_at(tile[row].south, column) << 3)
}

inline fn CrackMap.row_at(self, vertex: Vertex) -> CrackRow {
  @tiles[@tile_number(vertex)][vertex.row()]
}

pub inline fn CrackMap.exits(self, vertex: Vertex) -> Exits {
  require vertex.is_possible()
  claim never panics

  (own, left) = (@row_at(vertex), vertex.step(:west))
  bit_at(@row_at(left).east, left.column())
    | (bit_at(own.east, vertex.column()) << 1)
    | (bit_at(@row_at(vertex.step(:north)).south, vertex.column()) << 2)
    | (bit_at(own.south, vertex.column()) << 3)
}

// Adds the exits that are kept at this vertex, which are the east and south ones.
pub inline fn CrackMap.add_own(edit self, number: Int, vertex: Vertex, exits: Exits) {
  proved require number != 0

  edit row = @tiles[number][vertex.row()]
  row.east |= u64((exits >> 1) & 1) << vertex.column()
  row.south |= u64(exits >> 3) << vertex.column()
}

pub fn CrackMap.add_crack(edit self, from: Vertex, direction: Direction) {
  proved require 0 < from.x < (1 << 31) - 1, 0 < from.y < (1 << 31) - 1
  claim never panics except [count_is_full]
  claim @tiles.size >= old @tiles.size

  to = from.step(direction)
  @add_own(@make_tile(from), from, direction.bit)
  @add_own(@make_tile(to), to, direction.opposite().bit)
}

pub fn CrackMap.count(self) -> Int {
  @tiles.sum(tile => tile.sum(row => row.east.count_ones() + row.south.count_ones()))
}

// Counts the vertices where a crack goes south from a level one, which is about half of all bends.
pub fn CrackMap.corner_count(self) -> Int {
  @tiles.sum(tile => tile.sum(row => (row.south & (row.east | (row.east <<% 1))).count_ones()))
}

// A tile, and the vertex at its top left corner.
pub data Place { number: u32, left: u32, top: u32 }

// Lists the tiles in reading order.
pub fn CrackMap.places(self) -> List<Place> {
  claim never panics
  claim @has_places(result)

  var numbers = List.filled_by(@keys.size - 1, i => i + 1)
  numbers.sort_by_int(number => @keys[number])
  prove every number in 1..@keys.size { numbers.has(number) }

  places = numbers.map(number => Place {
    number: u32(number),
    left: u32(@keys[number] % @band_width * tile_width),
    top: u32(@keys[number] / @band_width * band_height),
  })

  prove every j in 0..places.size {
    every i in 0..j {
      places[i].top < places[j].top
        or (places[i].top == places[j].top and places[i].left < places[j].left)
    }
  } by {
    keys_are_in_reading_order(@keys[numbers[i]], @keys[numbers[j]], @band_width)
  }

  places
}

// Returns the places that row y passes through.
pub fn band_of(places: [Place], y: Int) -> [Place] {
  claim if are_in_order(places) and y >= 0 { result == band_at(places, y) }

  rest = places[places.partition_point(place => Int(place.top) + band_height <= y)..]
  rest[..rest.partition_point(place => place.top <= y)]
}
