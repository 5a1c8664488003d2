import ./pictures { Poster, Sketch }

test "there's a crack exactly where two pixels differ" (poster: Poster) {
  grid = each(poster.sketch.grid(), poster.grid())
  cracks = grid.survey().cracks
  for y in 0..=grid.height {
    for x in 0..=grid.width {
      vertex = Vertex { x, y }
      exits = cracks.exits(vertex)
      if vertex.is_inner() {
        expect cracks.inner_exits(cracks.tile_number(vertex), vertex) == exits
      }

      expect Direction.east.is_in(exits) == grid.differs((x, y - 1), (x, y))
      expect Direction.south.is_in(exits) == grid.differs((x - 1, y), (x, y))
      expect Direction.west.is_in(exits) == grid.differs((x - 1, y - 1), (x - 1, y))
      expect Direction.north.is_in(exits) == grid.differs((x - 1, y - 1), (x, y - 1))
    }
  }
}

test "tiles are told apart, even at the largest size" {
  near = Vertex { x: 15, y: 15 }
  far = Vertex { x: (1 << 31) - 1, y: (1 << 31) - 1 }
  var cracks = CrackMap.new(Shape { width: far.x, height: far.y, channels: :gray, max_sample: 1 })
  cracks.add_crack(near, :west)
  cracks.add_crack(far, :north)
  expect cracks.exits(near) == Direction.west.bit and cracks.exits(near.step(:east)) == 0
  expect cracks.exits(near.step(:west)) == Direction.east.bit
  expect cracks.exits(far) == Direction.north.bit
}
