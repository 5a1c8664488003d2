// Predictions that learn from what has been coded so far.
part specs/adaptive

import ./arithmetic {
  Chance, Coder, Decoder, Malformed, certain, code, code_if_false, code_then, has_coded,
}
import ./reader { Reader }

// An estimate keeps more bits than a Chance has, so that small corrections aren't rounded away.
const extra_bits = 14
const one = certain << extra_bits

// An estimate averages its first bits evenly. After this many, older ones fade.
const memory = 255

// How far an estimate moves toward a bit, in 65,536ths, after seeing each number of them.
data Pace { rate: u16, next_seen: u8, padding: u8 = 0 }

const paces: List<Pace> = List.filled_by(memory + 1, seen => {
  Pace { rate: u16(2 * 65536 / (2 * seen + 3)), next_seen: u8(min(seen + 1, memory)) }
})

// How far a chance is above a half. A new estimate is then all zeros, so the part of a large table
// that's never used takes no memory.
type Lean = i32 where -one / 2 <= it < one / 2

// The chance of one kind of bit.
pub type Estimate { lean: Lean, seen: u8 }

pub fn Estimate.new() -> Estimate { Estimate { lean: 0, seen: 0 } }

pub inline fn Estimate.chance(self) -> Chance { max((Int(@lean) >> extra_bits) + certain / 2, 1) }

// The chance's top bits.
pub const rough_bits = 12

pub inline fn Estimate.rough_chance(self) -> Int {
  (Int(@lean) >> (extra_bits + 16 - rough_bits)) + (1 << (rough_bits - 1))
}

pub inline fn Estimate.learn(edit self, bit: Bool) {
  claim never panics

  pace = paces[@seen]
  target = Int(bit) * (one - 1) - one / 2
  @lean = i32(Int(@lean) + (((target - Int(@lean)) * pace.rate) >> 16))
  @seen = pace.next_seen
}

pub inline fn Estimate.code(edit self, edit coder: any Coder, bit: Bool) -> Bool {
  claim has_coded(old coder, coder, result, (old self).chance()), self == (old self).learned(result)
  claim if coder.is_writer() { result == bit }

  code_then(edit coder, bit, @chance(), coded => @learn(coded))
}

// The same, but with no branch on the bit.
inline fn Estimate.code_unsure(edit self, edit coder: any Coder, bit: Bool) -> Bool {
  claim has_coded(old coder, coder, result, (old self).chance()), self == (old self).learned(result)
  claim if coder.is_writer() { result == bit }

  coded = code(edit coder, bit, @chance())
  @learn(coded)
  coded
}

// Whether the chance is 1, and another false bit would change nothing.
inline fn Estimate.is_sure_of_false(self) -> Bool { @lean == -one / 2 and @seen == memory }

// This many of a number's bits after its leading one are predicted. The rest cost a bit each.
const predicted_bits = 3

// The chances of one kind of number. The number plus one is coded as the position of its leading
// one, and then the bits below that. Both tables are binary trees, whose roots are at index 1.
pub type Numbers { positions: [Estimate; 64], top_bits: [[Estimate; 1 << predicted_bits]; 64] }

pub fn Numbers.new() -> Numbers {
  claim never panics

  Numbers { positions: [Estimate.new(); 64], top_bits: [[Estimate.new(); 1 << predicted_bits]; 64] }
}

pub inline fn Numbers.write(edit self, edit encoder: any Coder, number: Int) {
  claim every file: List<u8> {
    if encoder.is_writer() and encoder.may_have(file) {
      (old encoder).may_have(file)
        and (old self).reading((old encoder).reader(file)) == @at(encoder, file, number + 1)
    }
  }

  _ = @code(edit encoder, u64(number) + 1)
}

pub inline fn Numbers.read(edit self, edit decoder: Decoder, below: Int) -> Int fails Malformed {
  spec expected = (old self).reading((old decoder).progress())
  claim if succeeds { 0 <= result < below }
  claim if succeeds {
    expected == NumberReading { numbers: self, reader: decoder.progress(), value: result + 1 }
  }

  claim fails == (expected.value > below or expected.reader.has_run_out())

  number = Int.of(@code(edit decoder, 1) - 1) else fail Malformed {}
  decoder.check()
  if number >= below { fail Malformed {} }
  number
}

inline fn Numbers.code(edit self, edit coder: any Coder, number: u64) -> u64 {
  claim result >= 1
  claim if coder.is_writer() and number >= 1 { result == number }
  claim every file: List<u8> {
    if coder.may_have(file) {
      (old coder).may_have(file)
        and (old self).reading((old coder).reader(file)) == @at(coder, file, Int(result))
    }
  }

  position = @code_position(edit coder, (number | 1).bit_width() - 1)
  edit top_bits = @top_bits[position]
  var coded = u64(1), mask = u64(1) << position
  spec var left: Int = position
  while mask > 1 {
    invariant 0 <= left <= position, mask == 1 << left, coded >> (position - left) == 1
    invariant if coder.is_writer() and number >= 1 { coded == number >> left }
    invariant every file: List<u8> {
      if coder.may_have(file) {
        (old coder).may_have(file)
          and (old self).reading((old coder).reader(file))
            == @at(coder, file, Int(coded)).with_bits(position, left)
      }
    }

    mask >>= 1
    spec left -= 1
    bit = if coded < 1 << predicted_bits {
      top_bits[Int(coded)].code_unsure(edit coder, number & mask != 0)
    } else {
      code(edit coder, number & mask != 0, certain / 2)
    }

    coded = (coded <<% 1) | u64(Int(bit))
  }

  coded
}

type Position = Int where 0 <= it < 64

inline fn Numbers.code_position(edit self, edit coder: any Coder, position: Position) -> Position {
  spec start = (old self, old coder, 1)
  claim if coder.is_writer() { result == position }
  claim has_descended(start, (self, coder, 64 + result))

  // If the numbers are small, then the first three bits soon have nothing left to learn.
  var node = 1
  if @skip_zero(edit coder, 1, position & 32 != 0) {
    node = 2
    if @skip_zero(edit coder, 2, position & 16 != 0) {
      node = if @skip_zero(edit coder, 4, position & 8 != 0) { 8 } else { 4 }
    }
  }

  while node < 8 {
    invariant 1 <= node < 16, has_descended(start, (self, coder, node))
    invariant if coder.is_writer() { node == (64 + position) >> (7 - node.bit_width()) }

    node = @code_node(edit coder, node, position & (64 >> node.bit_width()) != 0)
  }

  node = 2 * node + Int(@positions[node].code(edit coder, position & 4 != 0))
  node = @code_node(edit coder, node, position & 2 != 0)
  @code_node(edit coder, node, position & 1 != 0) - 64
}

// Returns the child that the bit leads to.
inline fn Numbers.code_node(edit self, edit coder: any Coder, node: Int, bit: Bool) -> Int {
  proved require 1 <= node < 64
  claim result / 2 == node, has_descended((old self, old coder, node), (self, coder, result))
  claim if coder.is_writer() { result == 2 * node + Int(bit) }

  2 * node + Int(@positions[node].code_unsure(edit coder, bit))
}

// Codes the bit if it's false and the node is sure of that, and otherwise does nothing.
inline fn Numbers.skip_zero(self, edit coder: any Coder, node: Int, bit: Bool) -> Bool {
  proved require 1 <= node < 64
  claim has_descended((self, old coder, node), (self, coder, if result { 2 * node } else { node }))
  claim if coder.is_writer() and result { not bit }

  @positions[node].is_sure_of_false() and code_if_false(edit coder, bit, 1)
}
