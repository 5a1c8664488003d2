import ./pictures { Grid, Sketch, art }

// Returns the vertices that are stored by their positions, and those stored by their exits.
fn stored_vertices(grid: Grid) -> (List<Vertex>, List<Vertex>) {
  picture = grid.matte()
  var starts = List<Vertex>(), others = List<Vertex>()
  each_network(CrackMap.of(picture), picture.layout, (start, edit rest) => {
    starts.push(start)
    remove_network(edit rest, picture.shape, start, (vertex, _, _) => others.push(vertex))
  })

  (starts, others)
}

test "each vertex of each border is stored once, and nothing else is" (sketch: Sketch) {
  grid = sketch.grid()
  (starts, others) = stored_vertices(grid)
  stored = Set.of(starts + others)
  expect stored.size == starts.size + others.size

  for y in 1..grid.height {
    for x in 1..grid.width {
      is_on_border =
        [(x - 1, y - 1), (x, y - 1), (x - 1, y)].any(other => grid.differs(other, (x, y)))
      expect stored.has(Vertex { x, y }) == is_on_border
    }
  }

  expect others.all(vertex => 0 < vertex.x < grid.width and 0 < vertex.y < grid.height)
}

test "only a network that's apart from the rest needs a position" {
  expect stored_vertices(art("aa aa")).0 == []
  expect stored_vertices(art("aaaa abaa aaca aaaa")).0 == [Vertex { x: 1, y: 1 }]
  expect stored_vertices(art("aaaaa bbbbb bbcbb bbbbb")).0
    == [Vertex { x: 0, y: 1 }, Vertex { x: 2, y: 2 }]
}

test "the cracks come back" (sketch: Sketch) {
  picture = sketch.grid().matte()
  cracks = CrackMap.of(picture)
  var encoder = Encoder.new()
  write(edit encoder, cracks, picture.layout, picture.shape)
  bytes = encoder.finish()

  var decoder = Decoder.new(bytes)
  decoded = read(edit decoder, picture.shape)
  decoder.finish()
  for y in 0..=sketch.height {
    for x in 0..=sketch.width {
      expect decoded.exits(Vertex { x, y }) == cracks.exits(Vertex { x, y })
    }
  }
}
