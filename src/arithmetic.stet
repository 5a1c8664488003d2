// A binary arithmetic coder. Each bit narrows an interval in proportion to its predicted chance,
// and the bytes that are written spell a number inside the last interval.

// The chance that a bit is true, in 65,536ths. Nothing is certain, so any bit can be coded.
pub const certain = 1 << 16
pub type Chance = Int where 0 < it < certain

// The bytes can't have come from the encoder.
pub data Malformed {}

// Code that's generic in its Coder serves for both directions, so the two can't predict
// differently.
pub trait Coder {
  split(self, chance: Chance) -> Word
  choose(self, bit: Bool, split: Word) -> Bool
  narrow(edit self, bit: Bool, split: Word)
}

// An Encoder writes `bit` and returns it. A Decoder ignores `bit`, and returns the one that it
// reads.
pub inline fn code(edit coder: any Coder, bit: Bool, chance: Chance) -> Bool {
  split = coder.split(chance)
  coded = coder.choose(bit, split)
  coder.narrow(coded, split)
  coded
}

// Like `code`, and passes the result to `learn`, which is compiled once for each of its values.
// That's quicker if the bit is easy to predict, or if the caller branches on it anyway.
pub inline fn code_then(edit coder: any Coder, bit: Bool, chance: Chance, learn: fn(Bool)) -> Bool {
  split = coder.split(chance)
  if coder.choose(bit, split) {
    learn(true)
    coder.narrow(true, split)
    true
  } else {
    learn(false)
    coder.narrow(false, split)
    false
  }
}

pub type Word = Int where 0 <= it <= 0xffff_ffff

// The next four bytes of the interval's ends, which are both inside it.
data Interval { low: Word = 0, high: Word = 0xffff_ffff }

// Returns the last number of the part that stands for true.
inline fn Interval.split(self, chance: Chance) -> Word {
  require @low < @high

  // Neither value of the bit is left without a number to stand for it.
  claim @low <= result < @high

  @low + (((@high - @low) * chance) >> 16)
}

inline fn Interval.narrow(edit self, bit: Bool, split: Word) {
  (@low, @high) = (if bit { @low } else { split + 1 }, if bit { split } else { @high })
}

// Once both ends begin with the same byte, no later bit can change it.
fn Interval.has_settled_byte(self) -> Bool { @low ^ @high < 1 << 24 }

fn Interval.drop_byte(edit self) {
  @low = (@low & 0xff_ffff) << 8
  @high = ((@high & 0xff_ffff) << 8) | 0xff
}

pub type Encoder { interval: Interval, output: List<u8> }

pub fn Encoder.new() -> Encoder { Encoder { interval: Interval {}, output: [] } }

pub Encoder is Coder {
  inline fn split(self, chance: Chance) -> Word { @interval.split(chance) }
  inline fn choose(self, bit: Bool, _split: Word) -> Bool { bit }

  inline fn narrow(edit self, bit: Bool, split: Word) {
    @interval.narrow(bit, split)
    if not @interval.has_settled_byte() { return }
    loop {
      @output.push(u8(@interval.low >> 24))
      @interval.drop_byte()
      if not @interval.has_settled_byte() { return }
    }
  }
}

// How many bytes `finish` would return now. This never falls.
pub fn Encoder.size(self) -> Int { @output.size + 1 }

// The decoder supplies three zeros after the last byte, which makes a number inside the interval.
pub fn Encoder.finish(take self) -> List<u8> {
  @output.push(u8(@interval.high >> 24))
  take @output
}

const implied_zeros = 3

pub type Decoder { interval: Interval, input: [u8], position: Size, window: Word }

pub fn Decoder.new(input: [u8]) -> Decoder {
  var decoder = Decoder { interval: Interval {}, input, position: 0, window: 0 }
  for _ in 0..4 { decoder.read_byte() }
  decoder
}

// Past the end, this reads zeros, and `check` reports it if there were too many.
inline fn Decoder.read_byte(edit self) {
  @window = ((@window & 0xff_ffff) << 8) | Int(@input.get(@position) else 0)
  @position += 1
}

pub Decoder is Coder {
  inline fn split(self, chance: Chance) -> Word { @interval.split(chance) }
  inline fn choose(self, _bit: Bool, split: Word) -> Bool { @window <= split }

  inline fn narrow(edit self, bit: Bool, split: Word) {
    @interval.narrow(bit, split)
    if not @interval.has_settled_byte() { return }
    loop {
      @interval.drop_byte()
      @read_byte()
      if not @interval.has_settled_byte() { return }
    }
  }
}

// Fails if the input has run out. A loop whose length comes from the input has to call this.
pub fn Decoder.check(self) fails Malformed {
  if @position > @input.size + implied_zeros { fail Malformed {} }
}

// Fails unless exactly the whole input was read.
pub fn Decoder.finish(self) fails Malformed {
  if @position != @input.size + implied_zeros { fail Malformed {} }
}
