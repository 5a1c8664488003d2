// Predictions that learn from what has been coded so far.
import ./arithmetic { Chance, Coder, Decoder, Encoder, Malformed, certain }

// An estimate keeps more bits than a Chance has, so that small corrections aren't rounded away.
const extra_bits = 14
const one = certain << extra_bits

// An estimate averages its first bits evenly. After this many, older ones fade.
const memory = 255

// How far an estimate moves toward a bit, in 65,536ths, after seeing each number of them.
const rates: List<u16> = List.filled_by(memory + 1, seen => u16(2 * 65536 / (2 * seen + 3)))

// How far a chance is above a half. A new estimate is then all zeros, so the part of a large table
// that's never used takes no memory.
type Lean = i32 where -one / 2 <= it < one / 2

// The chance of one kind of bit.
pub type Estimate { lean: Lean, seen: u8 }

pub fn Estimate.new() -> Estimate { Estimate { lean: 0, seen: 0 } }

pub inline fn Estimate.chance(self) -> Chance { max((Int(@lean) >> extra_bits) + certain / 2, 1) }

// The chance's top bits.
pub const rough_bits = 12

pub inline fn Estimate.rough_chance(self) -> Int {
  (Int(@lean) >> (extra_bits + 16 - rough_bits)) + (1 << (rough_bits - 1))
}

pub inline fn Estimate.learn(edit self, bit: Bool) {
  target = Int(bit) * (one - 1) - one / 2
  @lean = i32(Int(@lean) + (((target - Int(@lean)) * rates[@seen]) >> 16))
  @seen += u8(Int(@seen < memory))
}

pub inline fn Estimate.code(edit self, edit coder: any Coder, bit: Bool) -> Bool {
  coded = coder.code(bit, @chance())
  @learn(coded)
  coded
}

// This many of a number's bits after its leading one are predicted. The rest cost a bit each.
const predicted_bits = 3

// The chances of one kind of number. The number plus one is coded as the position of its leading
// one, and then the bits below that. Both tables are binary trees, whose roots are at index 1.
pub type Numbers { positions: [Estimate; 64], top_bits: [[Estimate; 1 << predicted_bits]; 64] }

pub fn Numbers.new() -> Numbers {
  Numbers { positions: [Estimate.new(); 64], top_bits: [[Estimate.new(); 1 << predicted_bits]; 64] }
}

pub fn Numbers.write(edit self, edit encoder: Encoder, number: Int) {
  _ = @code(edit encoder, u64(number) + 1)
}

pub fn Numbers.read(edit self, edit decoder: Decoder, below: Int) -> Int fails Malformed {
  claim if succeeds { 0 <= result < below }

  number = Int.of(@code(edit decoder, 1) - 1) else fail Malformed {}
  decoder.check()
  if number >= below { fail Malformed {} }
  number
}

inline fn Numbers.code(edit self, edit coder: any Coder, number: u64) -> u64 {
  wanted_position = number.bit_width() - 1
  var node = 1
  for i in reverse 0..6 {
    node = 2 * node + Int(@positions[node].code(edit coder, (wanted_position >> i) & 1 == 1))
  }

  position = node - 64
  var coded = u64(1)
  for i in reverse 0..position {
    wanted = (number >> i) & 1 == 1
    bit = if coded < 1 << predicted_bits {
      @top_bits[position][Int(coded)].code(edit coder, wanted)
    } else {
      coder.code(wanted, certain / 2)
    }

    coded = 2 * coded + u64(Int(bit))
  }

  coded
}
