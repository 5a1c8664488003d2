import ./pictures { Sketch }

test "there's a crack exactly where two pixels differ" (sketch: Sketch) {
  grid = sketch.grid()
  cracks = CrackMap.of(grid.matte())
  for y in 0..=grid.height {
    for x in 0..=grid.width {
      exits = cracks.exits(Vertex { x, y })
      expect exits.has(:east) == grid.differs((x, y - 1), (x, y))
      expect exits.has(:south) == grid.differs((x - 1, y), (x, y))
      expect exits.has(:west) == grid.differs((x - 1, y - 1), (x - 1, y))
      expect exits.has(:north) == grid.differs((x - 1, y - 1), (x, y - 1))
    }
  }
}

test "the cracks give back the runs" (sketch: Sketch) {
  picture = sketch.grid().matte()
  expect CrackMap.of(picture).layout(picture.shape) == picture.layout
}

test "tiles are told apart, even at the largest size" {
  near = Vertex { x: 15, y: 15 }
  far = Vertex { x: (1 << 31) - 1, y: (1 << 31) - 1 }
  var cracks = CrackMap.new()
  cracks.add_crack(near, :west)
  cracks.add_crack(far, :north)
  expect cracks.exits(near) == Exits.only(:west) and cracks.exits(near.step(:east)) == no_exits
  expect cracks.exits(near.step(:west)) == Exits.only(:east)
  expect cracks.exits(far) == Exits.only(:north)
}
