import ./pictures { Grid, Sketch, art }

fn regions_of(grid: Grid) -> Regions {
  picture = grid.matte()
  Regions.find(picture.layout, CrackMap.of(picture))
}

test "regions and their neighbors are those that flooding finds" (sketch: Sketch) {
  grid = sketch.grid()
  regions = regions_of(grid)
  flooded = grid.flood()

  layout = grid.matte().layout
  var of_pixel = List<Int>()
  for y in 0..grid.height {
    layout.each_run(y, (run, start, end) => of_pixel.grow_by(end - start, regions.of_run[run]))
  }

  expect of_pixel == flooded

  var expected = Set<(Int, Int)>(), found = Set<(Int, Int)>()
  for i, region in flooded {
    for j in grid.beside(i) {
      if flooded[j] < region { expected.add((region, flooded[j])) }
    }
  }

  for region in 0..regions.count() {
    regions.each_earlier_neighbor(region, neighbor => found.add((region, neighbor)))
  }

  expect found == expected
}

test "a hole is a region, a corner joins nothing, and arms that meet lower down are one" {
  expect regions_of(art("aaa aba aaa")).of_run == [0, 0, 1, 0, 0]
  expect regions_of(art("ab ba")).of_run == [0, 1, 2, 3]
  expect regions_of(art("aba aba aaa")).of_run == [0, 1, 0, 0, 1, 0, 0]
}

test "a crack through the middle of a region is malformed" {
  // Each of these joins the frame to the island.
  (from, direction) =
    each((Vertex { x: 1, y: 0 }, Direction.south), (Vertex { x: 0, y: 1 }, Direction.east))
  picture = art("aaa aba aaa").matte()
  var cracks = CrackMap.of(picture)
  cracks.add_crack(from, direction)
  expect Regions.find(cracks.layout(picture.shape), cracks) fails Malformed {}
}
