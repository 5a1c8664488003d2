// What a file says, bit by bit. Only claims use this. The encoder claims that its file says what it
// was given, and the decoder that it returns what its file says.

// The number that four bytes spell. Zeros come after the last byte.
pub spec fn window_at(file: [u8], at: Int) -> Int {
  claim 0 <= result <= 0xffff_ffff

  ((byte_at(file, at) * 256 + byte_at(file, at + 1)) * 256 + byte_at(file, at + 2)) * 256
    + byte_at(file, at + 3)
}

pub spec fn byte_at(file: [u8], at: Int) -> Int {
  claim 0 <= result < 256

  if 0 <= at < file.size { Int(file[at]) } else { 0 }
}

// The bytes before `at` are done with, and the next four lie in an interval.
pub spec data Reader { file: List<u8>, at: Int, low: Int, high: Int }

pub spec fn Reader.start(file: [u8]) -> Reader { Reader { file, at: 0, low: 0, high: 0xffff_ffff } }

// Whether `at` has come to the last byte, as it has when the encoder stops.
pub spec fn Reader.is_at_end(self) -> Bool { @at == @file.size - 1 }
pub spec fn Reader.has_run_out(self) -> Bool { @at >= @file.size }

// The last number of the part of the interval that stands for true.
pub spec fn Reader.split(self, chance: Int) -> Int { @low + (@high - @low) * chance / 65536 }

pub spec fn Reader.bit(self, chance: Int) -> Bool { window_at(@file, @at) <= @split(chance) }

pub spec fn Reader.after(self, chance: Int) -> Reader {
  opaque

  claim result.file == @file, result.at >= @at

  @narrowed(@bit(chance), @split(chance))
}

pub spec fn Reader.narrowed(self, bit: Bool, split: Int) -> Reader {
  claim result.file == @file, result.at >= @at

  (if bit { Reader { ..self, high: split } } else { Reader { ..self, low: split + 1 } }).settled()
}

// Moves past each byte that both ends begin with.
pub spec fn Reader.settled(self) -> Reader {
  decreases max(0x1_0000_0000 - (@high - @low), 0)
  claim result.file == @file, result.at >= @at

  if not (0 <= @low <= @high and @low / 0x100_0000 == @high / 0x100_0000) { return self }
  (low, high) = (@low % 0x100_0000 * 256, @high % 0x100_0000 * 256 + 255)
  Reader { ..self, at: @at + 1, low, high }.settled()
}
