// The cracks of one strip. They're gathered apart from the picture's CrackMap, so that strips can
// be worked on at the same time.
import ./cracks { CrackMap, CrackRow, Tile, Vertex, band_height, blank_tile, tile_width }
import ./matte { Label, Side, strip_height }
import ./spans { Span, each_edge }

const bands_per_strip = strip_height / band_height

pub type StripCracks {
  width: Side,
  tiles: List<Tile> = [],
  vertices: List<Vertex> = [],  // one in each tile
  numbers: List<u32>,           // for each place that a tile could have, its index plus one, or 0
}

pub fn StripCracks.new(width: Side) -> StripCracks {
  StripCracks { width, numbers: List.filled(width.ceil_div(tile_width) * bands_per_strip, u32(0)) }
}

// Returns the index of the vertex's tile, which it adds if need be.
inline fn StripCracks.make_tile(edit self, vertex: Vertex) -> Int {
  require vertex.x >= 0, vertex.y >= 0

  place = vertex.x / tile_width * bands_per_strip + vertex.y / band_height % bands_per_strip
  if @numbers[place] == 0 { @add_tile(place, vertex) }
  @numbers[place] - 1
}

fn StripCracks.add_tile(edit self, place: Int, vertex: Vertex) {
  @tiles.push(blank_tile)
  @vertices.push(vertex)
  @numbers[place] = u32(@tiles.size)
}

// The vertex's row of its tile.
pub inline fn StripCracks.row_at(edit self, vertex: Vertex) -> edit CrackRow {
  index = @make_tile(vertex)
  @tiles[index][vertex.row()]
}

// Adds the level cracks along the top of row y. There are none if `above` is empty.
pub inline fn StripCracks.add_level(edit self, y: Int, above: [Span<Label>], row: [Span<Label>]) {
  each_edge(above, row, (start, length) => {
    for x in start..start + length {
      from = Vertex { x, y }
      @row_at(from).east |= u64(1) << from.column()
    }

    // The walk marks both ends of a crack.
    if start + length < @width { _ = @make_tile(Vertex { x: start + length, y }) }
  })
}

pub fn StripCracks.add_to(self, edit cracks: CrackMap) {
  for i, tile in @tiles { _ = cracks.add_tile(@vertices[i], tile) }
}
