// These test curves never change their bend, so the filter is given a long memory.
const long_memory = 1.0 / F64(1 << 40)

// Follows the pixels under the graph of a rising function, and returns how many of the moves that
// come after the first hundred weren't the expected ones.
fn surprises(steps: Int, height_at: fn(F64) -> F64) -> Int {
  var curve = Curves<1>.new(), x = 0.0, y = 0.0, was_across = true, count = 0
  for step in 0..steps {
    is_across = height_at(x + 0.5) < y + 0.5
    is_straight = is_across == was_across
    if step >= 100 and is_straight != (curve.straight_margin(0) > 0.0) { count += 1 }
    curve.advance(if is_straight { straight } else { zigzag }, [long_memory])
    if is_across { x += 1.0 } else { y += 1.0 }
    was_across = is_across
  }

  count
}

test "nearly every move along a line or a parabola is expected" {
  slope = each(0.071, 0.3183, 0.937, 2.718)
  expect surprises(1100, x => slope * x) <= 50
  expect surprises(1100, x => slope * x + x * x / 3000.0) <= 50
}

test "no series of moves spoils the filter" (pattern: List<Move>) {
  var curve = Curves<1>.new()
  wobble = 1.0 / F64(1 << each(19, 28))
  for move in pattern.repeat(20) {
    curve.advance(move, [wobble])
    expect curve.oo[0] > 0.0 and curve.bb[0] > 0.0 and curve.offset[0].abs() < 100.0
    expect 0 <= curve.precision(0) <= 1 << 30
  }
}

test "cutting a normal distribution in half has its known effect" {
  expect (cuts[nearest_cut(0.0)].shift - 0.7978846).abs() < 1e-6
  expect (cuts[nearest_cut(0.0)].variance_lost - 0.6366198).abs() < 1e-6
  expect cuts.all(cut => 0.0 < cut.variance_lost < 1.0)
}
