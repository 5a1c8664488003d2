fn encoded(bits: [(Bool, Chance)]) -> List<u8> {
  var encoder = Encoder.new()
  for (bit, chance) in bits { _ = code(edit encoder, bit, chance) }
  size = encoder.size()
  bytes = encoder.finish()
  expect bytes.size == size
  bytes
}

fn expect_decodes(bytes: [u8], bits: [(Bool, Chance)]) {
  var decoder = Decoder.new(bytes)
  for (bit, chance) in bits {
    expect code(edit decoder, false, chance) == bit
    decoder.check()
  }

  decoder.finish()
}

test "bits come back, however badly they were predicted" (bits: List<(Bool, Chance)>) {
  expect_decodes(encoded(bits), bits)
}

test "an interval of two numbers still has one for each bit" {
  var encoder = Encoder { interval: Interval { low: 0x7fff_ffff, high: 0x8000_0000 }, output: [] }
  bit = each(false, true)
  _ = code(edit encoder, bit, each(1, certain - 1))
  expect encoder.output == if bit { [0x7f, 0xff, 0xff, 0xff] } else { [0x80, 0, 0, 0] }
}

test "a bit costs what its chance says" {
  expect encoded(List.filled(8000, (true, Chance(certain / 2)))).size == 1001
  expect encoded(List.filled(8000, (false, Chance(1)))).size == 1
}

test "input that's too long or too short is noticed" {
  expect Decoder.new([1, 2]).finish() fails Malformed {}
  expect Decoder.new([]).check() fails Malformed {}
}
