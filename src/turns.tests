import ./arithmetic { Decoder, Encoder }
import ./trail { Trail }

data TurnModel { moves: MoveModel, ways: WayModel }

fn TurnModel.new() -> TurnModel { TurnModel { moves: MoveModel.new(), ways: WayModel.new() } }

data Step { move: Move, others: Ways = 0, settled: Ways = 0 }

fn Step.ways(self) -> Ways { way(@move) | @others }

// Codes the step as `told`, which is all that the coder may know of it.
fn Step.code(
  self,
  edit coder: any Coder,
  edit model: TurnModel,
  edit trail: Trail,
  told: Ways,
) -> Ways {
  if model.moves.code_is_plain(edit coder, @settled, told) {
    return way(model.moves.code_move(edit coder, edit trail, told >> 1))
  }

  ways = model.ways.code(edit coder, trail, @settled, told)
  trail.advance(@move)
  ways
}

fn encoded(steps: [Step]) -> List<u8> {
  var encoder = Encoder.new(), model = TurnModel.new(), trail = Trail.new()
  for step in steps {
    _ = step.code(edit encoder, edit model, edit trail, step.ways())
  }

  encoder.finish()
}

test "every kind of vertex comes back" (steps: List<Step>) {
  bytes = encoded(steps)
  var decoder = Decoder.new(bytes), model = TurnModel.new(), trail = Trail.new()
  for step in steps {
    expect step.code(edit decoder, edit model, edit trail, step.ways() & step.settled)
      == step.ways()
  }

  decoder.finish()
}

test "what's known costs nothing" (steps: List<Step>) {
  expect encoded(steps.map(step => Step { ..step, settled: 7 })) == encoded([])

  // With two ways shut, the third has to be open.
  forced = steps.map(step => Step { move: step.move, settled: 7 ^ way(step.move) })
  expect encoded(forced) == encoded([])
}

test "a steady slope is soon learned" {
  slope = [straight, straight, zigzag, zigzag].map(move => Step { move })
  expect encoded(slope.repeat(1000)).size <= 12
}
