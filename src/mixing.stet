// Blends several estimates of one bit, and learns which of them to trust. It adds them up as
// log-odds, so a confident estimate outweighs one that knows nothing. Coding uses only integers.
import ./adaptive { Estimate, rough_bits }
import ./arithmetic { Chance, Coder, certain, code }

// Log-odds are in 256ths. Beyond this limit, a Chance can't tell them apart.
pub const odds_unit = 256
const max_odds = 11 * odds_unit
pub type Odds = i16 where -max_odds <= it <= max_odds

// The log-odds of each rough chance.
const odds_of: List<Odds> = List.filled_by(1 << rough_bits, i => {
  chance = (F64(i) + 0.5) / F64(1 << rough_bits)
  i16(rounded((chance / (1.0 - chance)).ln() * F64(odds_unit)))
})

// The chance for each log-odds, starting from `-max_odds`.
type ShortChance = u16 where it > 0

const chance_of: List<ShortChance> = List.filled_by(2 * max_odds + 1, i => {
  u16(rounded(F64(certain) / (1.0 + (F64(max_odds - i) / F64(odds_unit)).exp())))
})

fn rounded(x: F64) -> Int {
  x.round().to_int() else panic("the tables' values are small")
}

const weight_bits = 16
const max_weight = 16 << weight_bits
const learning_shift = 16

type Weight = i32 where -max_weight <= it <= max_weight

// A bit is predicted from three contexts and two hints.
const context_count = 3
const hint_count = 2
pub type Hint = Int where -max_odds <= it <= max_odds
pub type Hints = (Hint, Hint)

// Each context has its own table, with this many bits to a slot's number.
const slot_bits = 14
pub type Slot = Int where 0 <= it < 1 << slot_bits

// No two contexts below 256 share a slot, so a table that has only those needs no hash.
pub inline fn slot_of(context: u32) -> Slot {
  Int((u64(context) *% 0x9e37_79b9_7f4a_7c15) >> (64 - slot_bits))
}

pub const situation_count = 16
pub type Situation = Int where 0 <= it < situation_count

pub type Mixer {
  estimates: Box<[[Estimate; 1 << slot_bits]; context_count]>,
  weights: [Weight; situation_count * row_size],
}

// A situation's weights are padded to fill a vector. The contexts' start at 0, and the hints' at 4.
const row_size = 8

pub fn Mixer.new() -> Mixer {
  half = 1 << (weight_bits - 1)
  var weights: [Weight; situation_count * row_size] = [0; situation_count * row_size]
  for i, edit weight in weights {
    weight = i32(half / (if i % row_size < context_count { context_count } else { hint_count }))
  }

  Mixer { estimates: Box.of([[Estimate.new(); 1 << slot_bits]; context_count]), weights }
}

// A bit's chance, and all that went into it.
pub data Prediction {
  chance: Chance,
  slots: [Slot; context_count],
  inputs: [Odds; row_size],
  situation: Situation,
}

// Predicts a bit by what has followed each of its contexts before, and by the caller's own log-odds
// in `hints`, with the weights that have done best in this situation.
pub inline fn Mixer.predict(
  self,
  slots: [Slot; context_count],
  hints: Hints,
  situation: Situation,
) -> Prediction {
  table = odds_of[..1 << rough_bits]
  a = table[@estimates.value[0][slots[0]].rough_chance()]
  b = table[@estimates.value[1][slots[1]].rough_chance()]
  c = table[@estimates.value[2][slots[2]].rough_chance()]
  (d, e) = hints
  row = situation * row_size
  learned = Int(a) * @weights[row] + Int(b) * @weights[row + 1] + Int(c) * @weights[row + 2]
  sum = learned + d * @weights[row + 4] + e * @weights[row + 5]
  chance = Int(chance_of[(sum >> weight_bits).clamp(-max_odds, max_odds) + max_odds])
  Prediction { chance, slots, inputs: [a, b, c, 0, i16(d), i16(e), 0, 0], situation }
}

pub inline fn Mixer.learn(edit self, prediction: Prediction, bit: Bool) {
  row = prediction.situation * row_size
  edit weights = @weights[row..row + row_size]
  error = i32(Int(bit) * certain - prediction.chance)
  for k in 0..row_size {
    change = (i32(prediction.inputs[k]) * error + (1 << (learning_shift - 1))) >> learning_shift
    weights[k] = (weights[k] + change).clamp(-max_weight, max_weight)
  }

  for i in 0..context_count { @estimates.value[i][prediction.slots[i]].learn(bit) }
}

pub inline fn Mixer.code(
  edit self,
  edit coder: any Coder,
  slots: [Slot; context_count],
  hints: Hints,
  situation: Situation,
  bit: Bool,
) -> Bool {
  prediction = @predict(slots, hints, situation)
  coded = code(edit coder, bit, prediction.chance)
  @learn(prediction, coded)
  coded
}
