// Codes one palette index after another. Before each, the caller rules out the indexes that it
// can't be, and no space is spent on those.
//
// The caller's guesses are tried first. After that, an index's chance is in proportion to how often
// it has been needed.
import ./adaptive { Estimate }
import ./arithmetic { Coder, Decoder, Encoder, Malformed, certain }

pub const max_guesses = 3

// A guess is likelier when there are fewer indexes to choose from, so it has separate estimates for
// each number of them, up to this one.
const many_choices = 8

pub type Namer {
  // A binary tree with its root at 1. Leaf `first_leaf + i` has the weight of index i, and every
  // other node has the sum of its two children. Ruling an index out leaves the tree alone, since a
  // guess is usually right.
  weights: List<Int>,
  first_leaf: Size,
  is_out: List<Bool>,
  ruled_out: List<Int>,
  hits: [[Estimate; many_choices + 1]; max_guesses],
}

pub fn Namer.new(palette_size: Size) -> Namer {
  require palette_size > 0

  first_leaf = 1 << (palette_size - 1).bit_width()
  var weights = List.filled(2 * first_leaf, 0)
  weights[first_leaf..first_leaf + palette_size].fill(1)
  for node in reverse 1..first_leaf { weights[node] = weights[2 * node] + weights[2 * node + 1] }

  hits = [[Estimate.new(); many_choices + 1]; max_guesses]
  Namer { weights, first_leaf, is_out: List.filled(palette_size, false), ruled_out: [], hits }
}

// This lasts until the next index has been coded.
pub inline fn Namer.rule_out(edit self, index: Int) {
  if @is_out[index] { return }
  @is_out[index] = true
  @ruled_out.push(index)
}

pub inline fn Namer.write(edit self, edit encoder: Encoder, index: Int, guesses: [Int?]) {
  require @allows(index)

  _ = @code(edit encoder, index, guesses)
}

pub inline fn Namer.read(edit self, edit decoder: Decoder, guesses: [Int?]) -> Int fails Malformed {
  if @choices() == 0 { fail Malformed {} }
  index = @code(edit decoder, 0, guesses)
  decoder.check()
  index
}

pub fn Namer.allows(self, index: Int) -> Bool { not @is_out[index] }

fn Namer.choices(self) -> Int { @is_out.size - @ruled_out.size }

inline fn Namer.code(edit self, edit coder: any Coder, index: Int, guesses: [Int?]) -> Int {
  coded = @code_guesses(edit coder, index, guesses) else @code_by_weight(edit coder, index)
  for other in @ruled_out { @is_out[other] = false }
  @ruled_out.clear()
  coded
}

// Returns the guess that was right, if any was. Those that were wrong are ruled out.
inline fn Namer.code_guesses(
  edit self,
  edit coder: any Coder,
  index: Int,
  guesses: [Int?],
) -> Int? {
  for i, slot in guesses {
    guess = slot else continue
    if not @allows(guess) { continue }
    if @choices() == 1 { return guess }
    if @hits[i][min(@choices(), many_choices)].code(edit coder, guess == index) { return guess }
    @rule_out(guess)
  }

  none
}

// Walks down the tree, and codes a bit wherever both sides have weight that isn't ruled out.
inline fn Namer.code_by_weight(edit self, edit coder: any Coder, index: Int) -> Int {
  var node = 1, total = @weights[1]
  for other in @ruled_out { total -= @weights[@first_leaf + other] }

  for level in reverse 0..@first_leaf.trailing_zeros() {
    var right = @weights[2 * node + 1]
    for other in @ruled_out {
      leaf = @first_leaf + other
      right -= Int(leaf >> level == 2 * node + 1) * @weights[leaf]
    }

    goes_right = if right == 0 or right == total {
      right == total
    } else {
      coder.code((index >> level) & 1 == 1, max(right * certain / total, 1))
    }

    @weights[node] += 2
    total = if goes_right { right } else { total - right }
    node = 2 * node + Int(goes_right)
  }

  @weights[node] += 2
  node - @first_leaf
}
