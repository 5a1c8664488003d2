// Codes one palette index after another. Before each, the caller rules out the indexes that it
// can't be, and no space is spent on those.
//
// The caller's guesses are tried first. After that, an index's chance is in proportion to how often
// it has been needed.
import ./adaptive { Estimate }
import ./arithmetic { Coder, Decoder, Encoder, Malformed, certain }

pub const max_guesses = 3

// A guess is likelier when there are fewer indexes to choose from, so it has separate estimates for
// each number of them, up to this one.
const many_choices = 8

pub type Namer {
  // A binary tree with its root at 1. Leaf `first_leaf + i` has the weight of index i, or 0 while
  // it's ruled out, and every other node has the sum of its two children.
  weights: List<Int>,
  first_leaf: Int,
  palette_size: Int,
  ruled_out: List<(Int, Int)>,  // each index, with the weight to give back to it
  hits: [[Estimate; many_choices + 1]; max_guesses],
}

pub fn Namer.new(palette_size: Size) -> Namer {
  require palette_size > 0

  first_leaf = 1 << (palette_size - 1).bit_width()
  var weights = List.filled(2 * first_leaf, 0)
  weights[first_leaf..first_leaf + palette_size].fill(1)
  for node in reverse 1..first_leaf { weights[node] = weights[2 * node] + weights[2 * node + 1] }

  hits = [[Estimate.new(); many_choices + 1]; max_guesses]
  Namer { weights, first_leaf, palette_size, ruled_out: [], hits }
}

// This lasts until the next index has been coded.
pub fn Namer.rule_out(edit self, index: Int) {
  weight = @weight(index)
  if weight == 0 { return }
  @ruled_out.push((index, weight))
  @add_weight(index, -weight)
}

pub fn Namer.write(edit self, edit encoder: Encoder, index: Int, guesses: [Int?]) {
  require @allows(index)

  _ = @code(edit encoder, index, guesses)
}

pub fn Namer.read(edit self, edit decoder: Decoder, guesses: [Int?]) -> Int fails Malformed {
  if @choices() == 0 { fail Malformed {} }
  index = @code(edit decoder, 0, guesses)
  decoder.check()
  index
}

pub fn Namer.allows(self, index: Int) -> Bool { @weight(index) > 0 }

fn Namer.weight(self, index: Int) -> Int { @weights[@first_leaf + index] }
fn Namer.choices(self) -> Int { @palette_size - @ruled_out.size }

fn Namer.add_weight(edit self, index: Int, amount: Int) {
  var node = @first_leaf + index
  while node > 0 {
    @weights[node] += amount
    node >>= 1
  }
}

fn Namer.code(edit self, edit coder: any Coder, index: Int, guesses: [Int?]) -> Int {
  coded = @code_guesses(edit coder, index, guesses) else @code_by_weight(edit coder, index)
  for (other, weight) in @ruled_out.take() { @add_weight(other, weight) }
  coded
}

// Returns the guess that was right, if any was. Those that were wrong are ruled out.
fn Namer.code_guesses(edit self, edit coder: any Coder, index: Int, guesses: [Int?]) -> Int? {
  for i, slot in guesses {
    guess = slot else continue
    if not @allows(guess) { continue }
    if @choices() == 1 { return guess }
    if @hits[i][min(@choices(), many_choices)].code(edit coder, guess == index) { return guess }
    @rule_out(guess)
  }

  none
}

// Walks down the tree, and codes a bit wherever there's weight on both sides.
fn Namer.code_by_weight(edit self, edit coder: any Coder, index: Int) -> Int {
  var node = 1
  for level in reverse 0..@first_leaf.trailing_zeros() {
    (left, right) = (@weights[2 * node], @weights[2 * node + 1])
    goes_right = if left == 0 or right == 0 {
      left == 0
    } else {
      coder.code((index >> level) & 1 == 1, max(right * certain / (left + right), 1))
    }

    node = 2 * node + Int(goes_right)
  }

  coded = node - @first_leaf
  @add_weight(coded, 2)
  coded
}
