// What's written comes back. Nothing calls these functions. Each writes any values with the real
// encoder and reads them with the real decoder, and claims that it gets them all back.
import ./adaptive { NumberReading, Numbers }
import ./arithmetic { Chance, Decoder, Encoder, Malformed, code }
import ./counts { count_is_full }
import ./reader { Reader }

// Where a reader has come to after this many bits.
spec fn after_bits(file: [u8], bits: [(Bool, Chance)], count: Int) -> Reader {
  require count <= bits.size
  claim result.file == file

  if count <= 0 {
    Reader.start(file)
  } else {
    after_bits(file, bits, count - 1).after(bits[count - 1].1)
  }
}

// Any bits come back, however badly they were predicted, and the file ends where they do.
pub fn bits_come_back(bits: [(Bool, Chance)]) -> Bool fails Malformed {
  claim succeeds and result
  claim never panics except [count_is_full]

  var encoder = Encoder.new()
  for i, (bit, chance) in bits {
    invariant every file: List<u8> {
      if encoder.may_have(file) {
        encoder.reader(file) == after_bits(file, bits, i)
          and every k in 0..i { after_bits(file, bits, k).bit(bits[k].1) == bits[k].0 }
      }
    }

    _ = code(edit encoder, bit, chance)
  }

  written = encoder.finish()
  var decoder = Decoder.new(written)
  for i, (bit, chance) in bits {
    invariant decoder.may_have(written), decoder.reader(written) == after_bits(written, bits, i)

    if code(edit decoder, false, chance) != bit { return false }
  }

  decoder.finish()
  true
}

spec fn after_numbers(file: [u8], start: Numbers, count: Int) -> NumberReading {
  claim result.reader.file == file

  if count <= 0 {
    return NumberReading { numbers: start, reader: Reader.start(file), value: 0 }
  }

  before = after_numbers(file, start, count - 1)
  before.numbers.reading(before.reader)
}

// Any numbers come back, whatever has been learned before them.
pub fn numbers_come_back(values: [Int], start: Numbers) -> Bool fails Malformed {
  require values.all(value => 0 <= value < Int.max_value())
  claim succeeds and result
  claim never panics except [count_is_full]

  var encoder = Encoder.new(), numbers = copy start
  for i, value in values {
    invariant every file: List<u8> {
      if encoder.may_have(file) {
        so_far = after_numbers(file, start, i)
        so_far.numbers == numbers and so_far.reader == encoder.reader(file) and every k in 1..=i {
          done = after_numbers(file, start, k)
          done.value == values[k - 1] + 1 and not done.reader.has_run_out()
        }
      }
    }

    numbers.write(edit encoder, value)
  }

  written = encoder.finish()
  var decoder = Decoder.new(written)
  numbers = start
  for i, value in values {
    spec so_far = after_numbers(written, start, i)

    invariant so_far.numbers == numbers, so_far.reader == decoder.progress()

    prove after_numbers(written, start, i + 1).value == value + 1
    if numbers.read(edit decoder, below: value + 1) != value { return false }
  }

  decoder.finish()
  true
}
