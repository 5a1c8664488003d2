import ./arithmetic { Decoder, Encoder }
import ./cracks { no_exits }

data Step { move: Move, others: List<Move> }

fn Step.exits(self, trail: Trail) -> Exits {
  var exits = Exits.only(trail.heading.opposite()).plus(trail.direction(@move))
  for other in @others { exits = exits.plus(trail.direction(other)) }
  exits
}

fn encoded(steps: [Step]) -> List<u8> {
  var encoder = Encoder.new(), model = TurnModel.new(), trail = Trail.new(:east)
  for step in steps {
    _ = model.code(edit encoder, trail, step.exits(trail))
    trail.advance(step.move)
  }

  encoder.finish()
}

test "every kind of vertex comes back" (steps: List<Step>) {
  bytes = encoded(steps)
  var decoder = Decoder.new(bytes), model = TurnModel.new(), trail = Trail.new(:east)
  for step in steps {
    expect model.code(edit decoder, trail, no_exits) == step.exits(trail)
    trail.advance(step.move)
  }

  decoder.finish()
}

test "a steady slope is soon learned" {
  slope =
    [Move.straight, Move.straight, Move.zigzag, Move.zigzag].map(move => Step { move, others: [] })
  expect encoded(slope.repeat(1000)).size <= 12
}
