import ./pictures { Grid, Sketch, art }

// Returns where each network starts, and each crack or gap that the walk had to ask about, as the
// two vertices at its ends.
fn questions(grid: Grid) -> (List<Vertex>, List<(Vertex, Vertex)>) {
  picture = grid.matte()
  var starts = List<Vertex>(), asked = List<(Vertex, Vertex)>()
  each_start(CrackMap.of(picture), picture.layout, (start, edit cracks, edit reached) => {
    starts.push(start)
    walk(edit reached, picture.shape, start, (vertex, _, known) => {
      for direction in Direction.all {
        if not known.settled.has(direction) { asked.push(ends(vertex, direction)) }
      }

      cracks.exits(vertex)
    })
  })

  (starts, asked)
}

fn ends(from: Vertex, direction: Direction) -> (Vertex, Vertex) {
  if direction is :east | :south {
    (from, from.step(direction))
  } else {
    (from.step(direction), from)
  }
}

test "each crack is stored once, by a start or by a question" (sketch: Sketch) {
  grid = sketch.grid()
  var (starts, stored) = questions(grid)
  for start in starts {
    for direction in Direction.all {
      if start_exits(start).has(direction) { stored.push(ends(start, direction)) }
    }
  }

  distinct = Set.of(stored)
  expect distinct.size == stored.size
  for y in 0..grid.height {
    for x in 0..grid.width {
      if grid.differs((x, y - 1), (x, y)) { expect distinct.has(ends(Vertex { x, y }, :east)) }
      if grid.differs((x - 1, y), (x, y)) { expect distinct.has(ends(Vertex { x, y }, :south)) }
    }
  }
}

test "only a network that's apart from the rest needs a position" {
  expect questions(art("aa aa")).0 == []
  expect questions(art("aaaa abaa aaca aaaa")).0 == [Vertex { x: 1, y: 1 }]
  expect questions(art("aaaaa bbbbb bbcbb bbbbb")).0
    == [Vertex { x: 0, y: 1 }, Vertex { x: 2, y: 2 }]
}

test "the cracks come back" (sketch: Sketch) {
  picture = sketch.grid().matte()
  cracks = CrackMap.of(picture)
  var encoder = Encoder.new()
  write(edit encoder, cracks, picture.layout, picture.shape)
  bytes = encoder.finish()

  var decoder = Decoder.new(bytes)
  decoded = read(edit decoder, picture.shape)
  decoder.finish()
  for y in 0..=sketch.height {
    for x in 0..=sketch.width {
      expect decoded.exits(Vertex { x, y }) == cracks.exits(Vertex { x, y })
    }
  }
}
