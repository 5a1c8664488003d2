// Blends several estimates of one bit, and learns which of them to trust. It adds them up as
// log-odds, so a confident estimate outweighs one that knows nothing. Coding uses only integers.
import ./adaptive { Estimate }
import ./arithmetic { Chance, Coder, certain }

// Log-odds are in 256ths. Beyond this limit, a Chance can't tell them apart.
pub const odds_unit = 256
const max_odds = 11 * odds_unit

// The log-odds of each chance, after dropping its lowest bits.
const dropped_bits = 4

const odds_of: List<i16> = List.filled_by(certain >> dropped_bits, i => {
  chance = (F64(i) + 0.5) / F64(certain >> dropped_bits)
  i16(rounded((chance / (1.0 - chance)).ln() * F64(odds_unit)))
})

// The chance for each log-odds, starting from `-max_odds`.
const chance_of: List<u16> = List.filled_by(2 * max_odds + 1, i => {
  u16(rounded(F64(certain) / (1.0 + (F64(max_odds - i) / F64(odds_unit)).exp())))
})

fn rounded(x: F64) -> Int {
  x.round().to_int() else panic("the tables' values are small")
}

const weight_bits = 16
const max_weight = 16 << weight_bits
const learning_shift = 16

// Each of the n contexts is hashed into its own table of this many bits.
const slot_bits = 14

data Weights<n, m> { contexts: [Int; n], hints: [Int; m] }

pub type Mixer<n, m> { estimates: List<Estimate>, weight_sets: List<Weights<n, m>> }

pub fn Mixer.new(situations: Size) -> Mixer<n, m> {
  half = 1 << (weight_bits - 1)
  Mixer {
    estimates: List.filled(n << slot_bits, Estimate.new()),
    weight_sets: List.filled(situations, Weights { contexts: [half / n; n], hints: [half / m; m] }),
  }
}

// Codes a bit by what has followed each of its contexts before, and by the caller's own log-odds in
// `hints`, with the weights that have done best in this situation. Then they all learn from it.
pub fn Mixer.code(
  edit self,
  edit coder: any Coder,
  contexts: [Int; n],
  hints: [Int; m],
  situation: Int,
  bit: Bool,
) -> Bool {
  edit weights = @weight_sets[situation]
  var slots = [0; n], odds = [0; n], sum = 0
  for i in 0..n {
    slots[i] = (i << slot_bits) + hash(contexts[i])
    odds[i] = odds_of[@estimates[slots[i]].chance() >> dropped_bits]
    sum += odds[i] * weights.contexts[i]
  }

  for i in 0..m { sum += hints[i] * weights.hints[i] }

  chance = Chance(chance_of[(sum >> weight_bits).clamp(-max_odds, max_odds) + max_odds])
  coded = coder.code(bit, chance)

  error = Int(coded) * certain - chance
  for i in 0..n {
    correct(edit weights.contexts[i], odds[i], error)
    @estimates[slots[i]].learn(coded)
  }

  for i in 0..m { correct(edit weights.hints[i], hints[i], error) }

  coded
}

fn correct(edit weight: Int, odds: Int, error: Int) {
  change = (odds * error + (1 << (learning_shift - 1))) >> learning_shift
  weight = (weight + change).clamp(-max_weight, max_weight)
}

fn hash(context: Int) -> Int {
  Int((u64.wrap(context) *% 0x9e37_79b9_7f4a_7c15) >> (64 - slot_bits))
}
