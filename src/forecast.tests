import ./trail { Trail }

test "a forecast has the outlooks that a trail has, one step at a time" (
  pattern: List<Step>,
  repeats: u8,
) {
  var steps = pattern.repeat(1 + repeats % 8), trail = Trail.new(), expected = List<Forecast>()
  for i, edit step in steps {
    step.is_first = i == 0 or (step.is_first and step.settled == 0)
    if step.is_first { trail = Trail.new() }
    expected.push(Forecast.of(trail))
    trail.advance(step.move)
  }

  expect forecast(steps) == expected
}
