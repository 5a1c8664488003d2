import ./arithmetic { Decoder, Encoder }
import ./trail { Trail }

data Step { move: Move, others: Ways = 0, settled: Ways = 0 }

fn Step.ways(self) -> Ways { way(@move) | @others }

fn encoded(steps: [Step]) -> List<u8> {
  var encoder = Encoder.new(), model = TurnModel.new(), trail = Trail.new()
  for step in steps {
    _ = model.code(edit encoder, trail.outlook(), step.settled, step.ways())
    trail.advance(step.move)
  }

  encoder.finish()
}

test "every kind of vertex comes back" (steps: List<Step>) {
  bytes = encoded(steps)
  var decoder = Decoder.new(bytes), model = TurnModel.new(), trail = Trail.new()
  for step in steps {
    known = step.ways() & step.settled
    expect model.code(edit decoder, trail.outlook(), step.settled, known) == step.ways()
    trail.advance(step.move)
  }

  decoder.finish()
}

test "what's known costs nothing" (steps: List<Step>) {
  expect encoded(steps.map(step => Step { ..step, settled: 7 })) == encoded([])

  // With two ways shut, the third has to be open.
  forced = steps.map(step => Step { move: step.move, settled: 7 ^ way(step.move) })
  expect encoded(forced) == encoded([])
}

test "a steady slope is soon learned" {
  slope = [straight, straight, zigzag, zigzag].map(move => Step { move })
  expect encoded(slope.repeat(1000)).size <= 12
}
