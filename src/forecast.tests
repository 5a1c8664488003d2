import ./trail { Trail }

fn all_of(outlook: any Outlook) -> (u32, u32, Hints, Hints, Situation) {
  (
    outlook.moves(),
    outlook.stretches(),
    outlook.straight_hints(),
    outlook.zigzag_hints(),
    outlook.steadiness(),
  )
}

test "a forecast has the outlooks that a trail has, one step at a time" (
  pattern: List<Step>,
  repeats: u8,
) {
  var steps = pattern.repeat(1 + repeats % 8), trail = Trail.new(), expected = List<Trail>()
  for i, edit step in steps {
    step.is_first = i == 0 or (step.is_first and step.settled == 0)
    if step.is_first { trail = Trail.new() }
    expected.push(trail)
    trail.advance(step.move)
  }

  expect forecast(steps).map(outlook => all_of(outlook)) == expected.map(outlook => all_of(outlook))
}
