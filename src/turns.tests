import ./arithmetic { Decoder, Encoder }
import ./cracks { no_exits }

data Step { move: Move, others: List<Move> = [], settled: List<Move> = [] }

fn Step.exits(self, trail: Trail) -> Exits {
  var exits = Exits.only(trail.heading.opposite()).plus(trail.direction(@move))
  for other in @others { exits = exits.plus(trail.direction(other)) }
  exits
}

fn Step.known(self, trail: Trail) -> Known {
  back = Exits.only(trail.heading.opposite())
  var known = Known { settled: back, present: back }
  for direction in @settled.map(move => trail.direction(move)) {
    known.settled = known.settled.plus(direction)
    if @exits(trail).has(direction) { known.present = known.present.plus(direction) }
  }

  known
}

fn encoded(steps: [Step]) -> List<u8> {
  var encoder = Encoder.new(), model = TurnModel.new(), trail = Trail.new(:east)
  for step in steps {
    _ = model.code(edit encoder, trail, step.known(trail), step.exits(trail))
    trail.advance(step.move)
  }

  encoder.finish()
}

test "every kind of vertex comes back" (steps: List<Step>) {
  bytes = encoded(steps)
  var decoder = Decoder.new(bytes), model = TurnModel.new(), trail = Trail.new(:east)
  for step in steps {
    expect model.code(edit decoder, trail, step.known(trail), no_exits) == step.exits(trail)
    trail.advance(step.move)
  }

  decoder.finish()
}

test "what's known costs nothing" (steps: List<Step>) {
  expect encoded(steps.map(step => Step { ..step, settled: Move.all })) == encoded([])

  // With two ways shut, the third has to be open.
  forced =
    steps.map(step => Step { move: step.move, settled: Move.all.filter(way => way != step.move) })
  expect encoded(forced) == encoded([])
}

test "a steady slope is soon learned" {
  slope = [Move.straight, Move.straight, Move.zigzag, Move.zigzag].map(move => Step { move })
  expect encoded(slope.repeat(1000)).size <= 12
}
