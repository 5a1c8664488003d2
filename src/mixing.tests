import random
import ./arithmetic { Decoder, Encoder }

fn encoded(bits: [([Int; 2], Bool)]) -> List<u8> {
  var encoder = Encoder.new(), mixer = Mixer<2>.new(1)
  for (contexts, bit) in bits { _ = mixer.code(edit encoder, contexts, 0, bit) }
  encoder.finish()
}

test "bits come back" (bits: List<([Int; 2], Bool)>) {
  bytes = encoded(bits)
  var decoder = Decoder.new(bytes), mixer = Mixer<2>.new(1)
  for (contexts, bit) in bits { expect mixer.code(edit decoder, contexts, 0, false) == bit }
  decoder.finish()
}

test "one context that tells the answer is enough" {
  var rng = random.new(1)
  bits = List.filled_by(4000, _ => {
    telling = rng.below(2)
    ([rng.below(50), telling], telling == 1)
  })

  expect encoded(bits).size <= 10
}

test "the two tables undo each other" {
  for i, odds in odds_of {
    expect (Int(chance_of[odds + max_odds]) - (i << dropped_bits) - 8).abs() <= 40
  }

  expect chance_of.first() == 1 and chance_of.last() == certain - 1
}
