// The number that a file says next, and what's learned from it.
part of adaptive

pub spec fn Estimate.learned(self, bit: Bool) -> Estimate {
  opaque
  var next = self
  next.learn(bit)
  next
}

// A number that's being read from a file, or has been.
pub spec data NumberReading { numbers: Numbers, reader: Reader, value: Int }

// Returns the next number plus one.
pub spec fn Numbers.reading(self, reader: Reader) -> NumberReading {
  opaque

  claim result.value >= 1, result.reader.file == reader.file, result.reader.at >= reader.at

  found = NumberReading { numbers: self, reader, value: 1 }.down_to_position()
  position = found.value - 64
  NumberReading { ..found, value: 1 }.with_bits(position, position)
}

// Here the value is a node of the tree of positions.
spec fn NumberReading.down_to_position(self) -> NumberReading {
  require 1 <= @value < 128
  decreases 128 - @value
  claim 64 <= result.value < 128, result.reader.file == @reader.file, result.reader.at >= @reader.at

  if @value >= 64 { return self }
  @with_node().down_to_position()
}

spec fn NumberReading.with_node(self) -> NumberReading {
  require 1 <= @value < 64

  var numbers = @numbers
  estimate = numbers.positions[@value]
  bit = @reader.bit(estimate.chance())
  numbers.positions[@value] = estimate.learned(bit)
  NumberReading { numbers, reader: @reader.after(estimate.chance()), value: 2 * @value + Int(bit) }
}

spec fn NumberReading.with_bits(self, position: Int, count: Int) -> NumberReading {
  require 0 <= position < 64, @value >= 1
  decreases max(count, 0)
  claim result.value >= 1, result.reader.file == @reader.file, result.reader.at >= @reader.at

  if count <= 0 { self } else { @with_bit(position).with_bits(position, count - 1) }
}

spec fn NumberReading.with_bit(self, position: Int) -> NumberReading {
  require 0 <= position < 64, @value >= 1

  var numbers = @numbers, chance = certain / 2
  if @value < 1 << predicted_bits {
    estimate = numbers.top_bits[position][@value]
    chance = estimate.chance()
    numbers.top_bits[position][@value] = estimate.learned(@reader.bit(chance))
  }

  NumberReading {
    numbers,
    reader: @reader.after(chance),
    value: 2 * @value + Int(@reader.bit(chance)),
  }
}

pub spec fn Numbers.at<C: Coder>(self, coder: C, file: [u8], value: Int) -> NumberReading {
  NumberReading { numbers: self, reader: coder.reader(file), value }
}

// Whatever file the coder turns out to have, it leads from one node of the tree to the other.
spec fn has_descended<C: Coder>(before: (Numbers, C, Int), after: (Numbers, C, Int)) -> Bool {
  1 <= before.2 < 128 and 1 <= after.2 < 128 and every file: List<u8> {
    if after.1.may_have(file) {
      before.1.may_have(file)
        and before.0.at(before.1, file, before.2).down_to_position()
          == after.0.at(after.1, file, after.2).down_to_position()
    }
  }
}
