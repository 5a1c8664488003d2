const palette_size = 5

type Index = Int where 0 <= it < palette_size
data Step { index: Index, others: List<Index>, guesses: (Index?, Index?, Index?) }

fn Step.guess_list(self) -> List<Int?> { [@guesses.0, @guesses.1, @guesses.2] }

fn Step.rule_out_others(self, edit namer: Namer) {
  for other in @others {
    if other != @index { namer.rule_out(other) }
  }
}

fn encoded(steps: [Step]) -> List<u8> {
  var encoder = Encoder.new(), namer = Namer.new(palette_size)
  for step in steps {
    step.rule_out_others(edit namer)
    namer.write(edit encoder, step.index, step.guess_list())
  }

  encoder.finish()
}

test "indexes come back" (steps: List<Step>) {
  bytes = encoded(steps)
  var decoder = Decoder.new(bytes), namer = Namer.new(palette_size)
  for step in steps {
    step.rule_out_others(edit namer)
    expect namer.read(edit decoder, step.guess_list()) == step.index
  }

  decoder.finish()
}

test "no bytes decode to an index that's ruled out" (steps: List<Step>, bytes: List<u8>) {
  var decoder = Decoder.new(bytes), namer = Namer.new(palette_size)
  for step in steps {
    step.rule_out_others(edit namer)
    index = namer.read(edit decoder, step.guess_list()) catch _ { return }
    expect 0 <= index < palette_size
    expect index == step.index or not step.others.has(index)
  }
}

test "the only index that's left costs nothing" (steps: List<Step>) {
  expect encoded(steps.map(step => Step { ..step, others: [0, 1, 2, 3, 4] })) == encoded([])
}

test "a choice of two costs a bit, however large the palette" {
  steps = List.filled_by(800, i => {
    Step { index: if i % 2 == 0 { 1 } else { 4 }, others: [0, 2, 3], guesses: (none, none, none) }
  })

  expect 100 <= encoded(steps).size <= 102
}

test "it's malformed for every index to be ruled out" {
  var decoder = Decoder.new([0]), namer = Namer.new(1)
  namer.rule_out(0)
  expect namer.read(edit decoder, []) fails Malformed {}
}

test "the quick way for a run codes what the general way does" (
  runs: List<(Index, Index?, Index?)>,
) {
  var encoder = Encoder.new(), namer = Namer.new(palette_size), steps = List<Step>()
  for (index, beside, guess) in runs {
    left = if beside == index { none } else { beside }
    expect namer.code_beside(edit encoder, index, left else no_index, guess else no_index) == index
    steps.push(Step { index, others: [left else index], guesses: (guess, none, none) })
  }

  expect encoder.finish() == encoded(steps)
}
