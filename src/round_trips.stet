// What's written comes back. Nothing calls these functions. Each writes any values with the real
// encoder and reads them with the real decoder, and claims that it gets them all back.
import ./arithmetic { Chance, Decoder, Encoder, Malformed, code }
import ./counts { count_is_full }
import ./reader { Reader }

// Where a reader has come to after this many bits.
spec fn after_bits(file: [u8], bits: [(Bool, Chance)], count: Int) -> Reader {
  require count <= bits.size
  claim result.file == file

  if count <= 0 {
    Reader.start(file)
  } else {
    after_bits(file, bits, count - 1).after(bits[count - 1].1)
  }
}

// Any bits come back, however badly they were predicted, and the file ends where they do.
pub fn bits_come_back(bits: [(Bool, Chance)]) -> Bool fails Malformed {
  claim succeeds and result
  claim never panics except [count_is_full]

  var encoder = Encoder.new()
  for i, (bit, chance) in bits {
    invariant every file: List<u8> {
      if encoder.may_have(file) {
        encoder.reader(file) == after_bits(file, bits, i)
          and every k in 0..i { after_bits(file, bits, k).bit(bits[k].1) == bits[k].0 }
      }
    }

    _ = code(edit encoder, bit, chance)
  }

  written = encoder.finish()
  var decoder = Decoder.new(written)
  for i, (bit, chance) in bits {
    invariant decoder.may_have(written), decoder.reader(written) == after_bits(written, bits, i)

    if code(edit decoder, false, chance) != bit { return false }
  }

  decoder.finish()
  true
}
