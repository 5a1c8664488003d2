import ./arithmetic { Encoder }
import ./plain/adaptive as plain
import ./plain/arithmetic as plain_arithmetic

type Natural = Int where it >= 0 and it < Int.max_value()

fn encoded(values: [Natural]) -> List<u8> {
  var encoder = Encoder.new(), numbers = Numbers.new()
  for value in values { numbers.write(edit encoder, value) }
  encoder.finish()
}

test "numbers come back" (values: List<Natural>) {
  bytes = encoded(values)
  var decoder = Decoder.new(bytes), numbers = Numbers.new()
  for value in values { expect numbers.read(edit decoder, below: value + 1) == value }
  decoder.finish()
}

test "a number that's out of range is refused" {
  bytes = each(encoded([5]), List.filled(20, u8(0)))
  var decoder = Decoder.new(bytes), numbers = Numbers.new()
  expect numbers.read(edit decoder, below: 5) fails Malformed {}
}

test "a number that keeps coming is nearly free" {
  expect encoded(List.filled(1000, 11)).size <= 10
}

test "an estimate follows its bits, and is never certain" {
  var estimate = Estimate.new()
  for _ in 0..9000 { estimate.learn(true) }
  expect estimate.chance() == certain - 1
  for _ in 0..9000 { estimate.learn(false) }
  expect estimate.chance() == 1
}

test "numbers are coded as the plain version does, once their first bits are certain" {
  values = List.filled(9000, 2) + each([300], [70_000], [1 << 40]) + List.filled(9, 2)
  var encoder = plain_arithmetic.Encoder.new(), numbers = plain.Numbers.new()
  for value in values { numbers.write(edit encoder, value) }
  bytes = encoder.finish()
  expect encoded(values.map(value => Natural(value))) == bytes

  var decoder = Decoder.new(bytes), read_back = Numbers.new()
  for value in values {
    expect read_back.read(edit decoder, below: value + 1) == value
  }
}
