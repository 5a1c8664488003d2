// A binary arithmetic coder. Each bit narrows an interval in proportion to its predicted chance,
// and the bytes that are written spell a number inside the last interval.

// The chance that a bit is true, in 65,536ths. Nothing is certain, so any bit can be coded.
pub const certain = 1 << 16
pub type Chance = Int where 0 < it < certain

// The bytes can't have come from the encoder.
pub data Malformed {}

// Code that's generic in its Coder serves for both directions, so the two can't predict
// differently. An Encoder writes `bit` and returns it. A Decoder ignores `bit`, and returns the one
// that it reads.
pub trait Coder { code(edit self, bit: Bool, chance: Chance) -> Bool }

// The next four bytes of the interval's ends, which are both inside it.
data Interval { low: u32 = 0, high: u32 = 0xffff_ffff }

// Returns the last number of the part that stands for true.
inline fn Interval.split(self, chance: Chance) -> u32 {
  require @low < @high

  // Neither value of the bit is left without a number to stand for it.
  claim @low <= result < @high

  @low + u32((Int(@high - @low) * chance) >> 16)
}

fn Interval.narrow(edit self, bit: Bool, split: u32) {
  if bit { @high = split } else { @low = split + 1 }
}

// Once both ends begin with the same byte, no later bit can change it.
fn Interval.has_settled_byte(self) -> Bool { @low ^ @high < 1 << 24 }

fn Interval.drop_byte(edit self) {
  @low = @low <<% 8
  @high = (@high <<% 8) | 0xff
}

pub type Encoder { interval: Interval, output: List<u8> }

pub fn Encoder.new() -> Encoder { Encoder { interval: Interval {}, output: [] } }

pub Encoder is Coder {
  inline fn code(edit self, bit: Bool, chance: Chance) -> Bool {
    @interval.narrow(bit, @interval.split(chance))
    while @interval.has_settled_byte() {
      @output.push(u8(@interval.low >> 24))
      @interval.drop_byte()
    }

    bit
  }
}

// How many bytes `finish` would return now. This never falls.
pub fn Encoder.size(self) -> Int { @output.size + 1 }

// The decoder supplies three zeros after the last byte, which makes a number inside the interval.
pub fn Encoder.finish(take self) -> List<u8> {
  @output.push(u8(@interval.high >> 24))
  take @output
}

const implied_zeros = 3

pub type Decoder { interval: Interval, input: [u8], position: Int, window: u32 }

pub fn Decoder.new(input: [u8]) -> Decoder {
  var decoder = Decoder { interval: Interval {}, input, position: 0, window: 0 }
  for _ in 0..4 { decoder.read_byte() }
  decoder
}

// Past the end, this reads zeros, and `check` reports it if there were too many.
inline fn Decoder.read_byte(edit self) {
  @window = (@window <<% 8) | u32(@input.get(@position) else 0)
  @position += 1
}

pub Decoder is Coder {
  inline fn code(edit self, _bit: Bool, chance: Chance) -> Bool {
    split = @interval.split(chance)
    bit = @window <= split
    @interval.narrow(bit, split)
    while @interval.has_settled_byte() {
      @interval.drop_byte()
      @read_byte()
    }

    bit
  }
}

// Fails if the input has run out. A loop whose length comes from the input has to call this.
pub fn Decoder.check(self) fails Malformed {
  if @position > @input.size + implied_zeros { fail Malformed {} }
}

// Fails unless exactly the whole input was read.
pub fn Decoder.finish(self) fails Malformed {
  if @position != @input.size + implied_zeros { fail Malformed {} }
}
