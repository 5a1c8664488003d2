import ./arithmetic { Decoder, Encoder }
import ./cracks { Direction }
import ./pictures { Grid, Sketch, art, draw }
import ./recording { Completer, Drafter }
import ./scanning { Survey }
import ./tracing
import ./walk { start_exits }

// Returns where each network starts, and each crack or gap that the walk had to ask about, as the
// two vertices at its ends.
fn questions(grid: Grid) -> (List<Vertex>, List<(Vertex, Vertex)>) {
  Survey { picture, cracks, .. } = grid.survey()
  var walker = Walker.new(cracks, picture.shape)
  var starts = List<Vertex>(), asked = List<(Vertex, Vertex)>()
  while walker.find_start(cracks, cracks.places()) is some(start) {
    starts.push(start)
    walker.begin_network(cracks, start)
    while walker.waiting.pop() is some((first, heading)) {
      var vertex = first, course = setting_out(heading), steps = List<Step>()
      walker.follow(cracks, vertex, course, edit steps)
      for step in steps {
        for move in courses.straight..=courses.curl {
          direction = courses.heading(stride(course, move).course)
          if step.settled & way(move) == 0 { asked.push(ends(vertex, direction)) }
        }

        course = stride(course, step.move).course
        vertex = vertex.step(courses.heading(course))
      }
    }
  }

  (starts, asked)
}

fn ends(from: Vertex, direction: Direction) -> (Vertex, Vertex) {
  if direction is :east | :south {
    (from, from.step(direction))
  } else {
    (from.step(direction), from)
  }
}

test "each crack is stored once, by a start or by a question" (sketch: Sketch) {
  grid = sketch.grid()
  var (starts, stored) = questions(grid)
  for start in starts {
    for direction in Direction.all {
      if direction.is_in(start_exits(start)) { stored.push(ends(start, direction)) }
    }
  }

  distinct = Set.of(stored)
  expect distinct.size == stored.size
  for y in 0..grid.height {
    for x in 0..grid.width {
      if grid.differs((x, y - 1), (x, y)) { expect distinct.has(ends(Vertex { x, y }, :east)) }
      if grid.differs((x - 1, y), (x, y)) { expect distinct.has(ends(Vertex { x, y }, :south)) }
    }
  }
}

test "only a network that's apart from the rest needs a position" {
  expect questions(art("aa aa")).0 == []
  expect questions(art("aaaa abaa aaca aaaa")).0 == [Vertex { x: 1, y: 1 }]
  expect questions(art("aaaaa bbbbb bbcbb bbbbb")).0
    == [Vertex { x: 0, y: 1 }, Vertex { x: 2, y: 2 }]
}

test "only its last trail can take a batch over its size" (sketch: Sketch) {
  grid = sketch.grid()
  (width, height) = each((grid.width, grid.height), (grid.pixels.size, 1), (1, grid.pixels.size))
  Survey { picture, cracks, .. } = Grid { ..grid, width, height }.survey()
  size = each(1, 10, 100)
  var walker = Walker.new(cracks, picture.shape)
  while not walker.is_done() {
    Batch { steps, starts } = walker.next_batch(cracks, cracks.places(), size)
    earlier_steps = steps.find_last_where(step => step.is_first) else 0
    expect earlier_steps + starts.size <= size
  }
}

test "the cracks come back" (sketch: Sketch, batch_size: u8) {
  Survey { picture, cracks, .. } = sketch.grid().survey()
  var walker = Walker.new(cracks, picture.shape), encoder = Encoder.new()
  var drafter = Drafter.new(), completer = Completer.new()
  while not walker.is_done() {
    batch = walker.next_batch(cracks, cracks.places(), 1 + Int(batch_size))
    completer.complete(drafter.draft(batch, none)).play(edit encoder)
  }

  drafter.end_networks(edit encoder)
  bytes = encoder.finish()

  var decoder = Decoder.new(bytes)
  decoded = tracing.read(edit decoder, picture.shape)
  decoder.finish()
  for y in 0..=sketch.height {
    for x in 0..=sketch.width {
      expect decoded.exits(Vertex { x, y }) == cracks.exits(Vertex { x, y })
    }
  }
}
