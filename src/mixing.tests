import random
import ./arithmetic { Decoder, Encoder }

fn encoded(bits: [([Slot; 3], Bool)]) -> List<u8> {
  var encoder = Encoder.new(), mixer = Mixer.new()
  for (contexts, bit) in bits { _ = mixer.code(edit encoder, contexts, (0, 0), 0, bit) }
  encoder.finish()
}

test "bits come back" (bits: List<([Slot; 3], Bool)>) {
  bytes = encoded(bits)
  var decoder = Decoder.new(bytes), mixer = Mixer.new()
  for (contexts, bit) in bits {
    expect mixer.code(edit decoder, contexts, (0, 0), 0, false) == bit
  }

  decoder.finish()
}

test "one context that tells the answer is enough" {
  var rng = random.new(1)
  bits = List.filled_by(4000, _ => {
    telling = rng.below(2)
    slots: [Slot; 3] = [rng.below(50), telling, 0]
    (slots, telling == 1)
  })

  expect encoded(bits).size <= 10
}

test "a hint that tells the answer is enough, even if it's backward" {
  var rng = random.new(1), encoder = Encoder.new(), mixer = Mixer.new()
  hint = each(-1000, 1000)
  for _ in 0..4000 {
    bit = rng.below(2) == 1
    _ = mixer.code(edit encoder, [0, 0, 0], if bit { (hint, hint) } else { (-hint, -hint) }, 0, bit)
  }

  // Without the hint, it would take 500 bytes. A backward one has to be unlearned first.
  expect encoder.size() <= if hint > 0 { 20 } else { 40 }
}

test "the two tables undo each other" {
  for i, odds in odds_of {
    expect (Int(chance_of[odds + max_odds]) - (i << (16 - rough_bits)) - 8).abs() <= 40
  }

  expect chance_of.first() == 1 and chance_of.last() == certain - 1
}

test "no two contexts below 256 share a slot" {
  expect Set.of(List.filled_by(256, context => slot_of(u32(context)))).size == 256
}
