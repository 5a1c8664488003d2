// A binary arithmetic coder. Each bit narrows an interval in proportion to its predicted chance,
// and the bytes that are written spell a number inside the last interval.
import ./counts { count_is_full }
import ./reader { Reader, byte_at, window_at }

// The chance that a bit is true, in 65,536ths. Nothing is certain, so any bit can be coded.
pub const certain = 1 << 16
pub type Chance = Int where 0 < it < certain

// The bytes can't have come from the encoder.
pub data Malformed {}

// Code that's generic in its Coder serves for both directions, so the two can't predict
// differently.
pub trait Coder {
  split(self, chance: Chance) -> Split
  choose(self, bit: Bool, split: Split) -> Bool

  narrow(edit self, bit: Bool, split: Split)
    proved require @can_split_at(split)

  spec can_split_at(self, split: Split) -> Bool

  // Whether it's given its bits, and doesn't read them.
  spec is_writer(self) -> Bool

  // Whether this may be the coder's file, and if so, how far through it the coder has come.
  spec may_have(self, file: [u8]) -> Bool
  spec reader(self, file: [u8]) -> Reader
}

// Whatever file the coder turns out to have, it says this bit here.
pub spec fn has_coded<C: Coder>(before: C, after: C, bit: Bool, chance: Chance) -> Bool {
  every file: List<u8> {
    if after.may_have(file) {
      before.may_have(file)
        and before.reader(file).bit(chance) == bit
        and before.reader(file).after(chance) == after.reader(file)
    }
  }
}

// An Encoder writes `bit` and returns it. A Decoder ignores `bit`, and returns the one that it
// reads.
pub inline fn code(edit coder: any Coder, bit: Bool, chance: Chance) -> Bool {
  claim has_coded(old coder, coder, result, chance)
  claim if coder.is_writer() { result == bit }

  split = coder.split(chance)
  coded = coder.choose(bit, split)
  coder.narrow(coded, split)
  coded
}

// Like `code`, and passes the result to `learn`, which is compiled once for each of its values.
// That's quicker if the bit is easy to predict, or if the caller branches on it anyway.
pub inline fn code_then(edit coder: any Coder, bit: Bool, chance: Chance, learn: fn(Bool)) -> Bool {
  claim has_coded(old coder, coder, result, chance)
  claim if coder.is_writer() { result == bit }

  split = coder.split(chance)
  if coder.choose(bit, split) {
    learn(true)
    coder.narrow(true, split)
    true
  } else {
    learn(false)
    coder.narrow(false, split)
    false
  }
}

// Codes the bit and returns true if it's false, and otherwise does nothing.
pub inline fn code_if_false(edit coder: any Coder, bit: Bool, chance: Chance) -> Bool {
  claim if result {
    has_coded(old coder, coder, false, chance)
  } else {
    identical(coder, old coder)
  }

  claim if coder.is_writer() { result != bit }

  split = coder.split(chance)
  if coder.choose(bit, split) { return false }
  coder.narrow(false, split)
  true
}

type Word = Int where 0 <= it <= 0xffff_ffff
pub type Split = Int where 0 <= it < 0xffff_ffff

// The next four bytes of the interval's ends, which are both inside it.
data Interval { low: Word = 0, high: Word = 0xffff_ffff }

// Between bits, its ends begin with different bytes, so it always has two numbers to split.
spec fn Interval.is_unsettled(self) -> Bool { @low / 0x100_0000 < @high / 0x100_0000 }

// Returns the last number of the part that stands for true.
inline fn Interval.split(self, chance: Chance) -> Split {
  require @low < @high

  // Neither value of the bit is left without a number to stand for it.
  claim @low <= result < @high

  @low + (((@high - @low) * chance) >> 16)
}

inline fn Interval.narrow(edit self, bit: Bool, split: Split) {
  (@low, @high) = (if bit { @low } else { split + 1 }, if bit { split } else { @high })
}

// Once both ends begin with the same byte, no later bit can change it.
fn Interval.has_settled_byte(self) -> Bool {
  claim result == (@low / 0x100_0000 == @high / 0x100_0000)

  @low ^ @high < 1 << 24
}

fn Interval.drop_byte(edit self) {
  claim @low == old @low % 0x100_0000 * 256, @high == old @high % 0x100_0000 * 256 + 255

  @low = (@low & 0xff_ffff) << 8
  @high = ((@high & 0xff_ffff) << 8) | 0xff
}

pub type Encoder { interval: Interval, output: List<u8> }
  claim @interval.is_unsettled()

pub fn Encoder.new() -> Encoder {
  claim every file: List<u8> { result.reader(file) == Reader.start(file) }

  Encoder { interval: Interval {}, output: [] }
}

spec fn leads_to(output: [u8], interval: Interval, file: [u8]) -> Bool {
  output.size < file.size
    and output.is_prefix_of(file)
    and interval.low <= window_at(file, output.size) <= interval.high
}

spec fn Interval.reader(self, file: [u8], at: Int) -> Reader {
  Reader { file, at, low: @low, high: @high }
}

pub Encoder is Coder {
  spec fn can_split_at(self, split: Split) -> Bool { @interval.low <= split < @interval.high }
  spec fn is_writer(self) -> Bool { true }
  spec fn may_have(self, file: [u8]) -> Bool { leads_to(@output, @interval, file) }
  spec fn reader(self, file: [u8]) -> Reader { @interval.reader(file, @output.size) }

  inline fn split(self, chance: Chance) -> Split { @interval.split(chance) }
  inline fn choose(self, bit: Bool, _split: Split) -> Bool { bit }

  inline fn narrow(edit self, bit: Bool, split: Split) {
    claim @size() >= (old self).size()
    claim every file: List<u8> {
      if @may_have(file) {
        (old self).may_have(file)
          and (window_at(file, old @output.size) <= split) == bit
          and (old self).reader(file).narrowed(bit, split) == @reader(file)
      }
    }

    @interval.narrow(bit, split)
    if not @interval.has_settled_byte() { return }
    spec narrowed = @interval
    loop {
      invariant @interval.low <= @interval.high, @interval.has_settled_byte()
      invariant every file: List<u8> {
        if leads_to(@output, @interval, file) { leads_to(old @output, narrowed, file) }
      }

      invariant every file: List<u8> {
        @interval.reader(file, @output.size).settled()
          == narrowed.reader(file, old @output.size).settled()
      }

      @output.push(u8(@interval.low >> 24))
      @interval.drop_byte()
      if not @interval.has_settled_byte() { return }
    }
  }
}

// How many bytes `finish` would return now. This never falls.
pub fn Encoder.size(self) -> Int { @output.size + 1 }

// The decoder supplies three zeros after the last byte, which makes a number inside the interval.
pub fn Encoder.finish(take self) -> List<u8> {
  claim (old self).may_have(result), (old self).reader(result).is_at_end()
  claim result.size == old @size()

  @output.push(u8(@interval.high >> 24))
  take @output
}

const implied_zeros = 3

// The four bytes of the input that come before `position`.
data Window { input: [u8], position: Size = 0, number: Word = 0 }

// Past the end, this reads zeros, and `Decoder.check` reports it if there were too many.
inline fn Window.slide(edit self) {
  claim @input == old @input, @position == old @position + 1
  claim @number == old @number % 0x100_0000 * 256 + byte_at(@input, old @position)

  @number = ((@number & 0xff_ffff) << 8) | Int(@input.get(@position) else 0)
  @position = Size.of(@position + 1) else count_is_full()
}

pub type Decoder { interval: Interval, window: Window }
  claim @interval.is_unsettled()
  claim @window.number == window_at(@window.input, @window.position - 4)

pub fn Decoder.new(input: [u8]) -> Decoder {
  claim result.may_have(input), result.reader(input) == Reader.start(input)

  var window = Window { input }
  for _ in 0..4 { window.slide() }
  Decoder { interval: Interval {}, window }
}

pub spec fn Decoder.progress(self) -> Reader {
  claim @may_have(result.file)

  @reader(@window.input)
}

pub Decoder is Coder {
  spec fn can_split_at(self, split: Split) -> Bool { @interval.low <= split < @interval.high }
  spec fn is_writer(self) -> Bool { false }
  spec fn may_have(self, file: [u8]) -> Bool { file == @window.input }
  spec fn reader(self, file: [u8]) -> Reader { @interval.reader(file, @window.position - 4) }

  inline fn split(self, chance: Chance) -> Split { @interval.split(chance) }
  inline fn choose(self, _bit: Bool, split: Split) -> Bool { @window.number <= split }

  inline fn narrow(edit self, bit: Bool, split: Split) {
    spec input = old @window.input
    claim @window.input == input
    claim (old self).reader(input).narrowed(bit, split) == @reader(input)

    @interval.narrow(bit, split)
    if not @interval.has_settled_byte() { return }
    loop {
      invariant @interval.low <= @interval.high, @interval.has_settled_byte()
      invariant @interval.reader(input, @window.position - 4).settled()
        == (old self).reader(input).narrowed(bit, split)

      @interval.drop_byte()
      @window.slide()
      if not @interval.has_settled_byte() { return }
    }
  }
}

// Fails if the input has run out. A loop whose length comes from the input has to call this.
pub fn Decoder.check(self) fails Malformed {
  claim fails == @progress().has_run_out()

  if @window.position > @window.input.size + implied_zeros { fail Malformed {} }
}

// Fails unless exactly the whole input was read.
pub fn Decoder.finish(self) fails Malformed {
  claim succeeds == @progress().is_at_end()

  if @window.position != @window.input.size + implied_zeros { fail Malformed {} }
}
