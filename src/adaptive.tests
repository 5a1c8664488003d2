type Natural = Int where it >= 0 and it < Int.max_value()

fn encoded(values: [Natural]) -> List<u8> {
  var encoder = Encoder.new(), numbers = Numbers.new()
  for value in values { numbers.write(edit encoder, value) }
  encoder.finish()
}

test "numbers come back" (values: List<Natural>) {
  bytes = encoded(values)
  var decoder = Decoder.new(bytes), numbers = Numbers.new()
  for value in values { expect numbers.read(edit decoder, below: value + 1) == value }
  decoder.finish()
}

test "a number that's out of range is refused" {
  bytes = each(encoded([5]), List.filled(20, u8(0)))
  var decoder = Decoder.new(bytes), numbers = Numbers.new()
  expect numbers.read(edit decoder, below: 5) fails Malformed {}
}

test "a number that keeps coming is nearly free" {
  expect encoded(List.filled(1000, 11)).size <= 10
}

test "an estimate follows its bits, and is never certain" {
  var estimate = Estimate.new()
  for _ in 0..9000 { estimate.learn(true) }
  expect estimate.chance() == certain - 1
  for _ in 0..9000 { estimate.learn(false) }
  expect estimate.chance() == 1
}
