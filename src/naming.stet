// Codes one palette index after another. Before each, the caller rules out the indexes that it
// can't be, and no space is spent on those.
//
// The caller's guesses are tried first. After that, an index's chance is in proportion to how often
// it has been needed.
import ./adaptive { Estimate }
import ./arithmetic { Coder, Decoder, Encoder, Malformed, certain, code }

pub const max_guesses = 3

// A guess is likelier when there are fewer indexes to choose from, so it has separate estimates for
// each number of them, up to this one.
const many_choices = 8

pub type Namer {
  // A binary tree with its root at 1. Its second half has the weight of each index, and every
  // other node has the sum of its two children. Ruling an index out leaves the tree alone, since a
  // guess is usually right.
  weights: List<Int>,
  is_out: List<Bool>,
  ruled_out: List<Int>,
  hits: [[Estimate; many_choices + 1]; max_guesses],
}

pub fn Namer.new(palette_size: Size) -> Namer {
  require palette_size > 0

  first_leaf = 1 << (palette_size - 1).bit_width()
  var weights = List.filled(2 * first_leaf, 0)
  weights[first_leaf..first_leaf + palette_size].fill(1)
  for node in reverse 1..first_leaf { weights[node] = weights[2 * node] + weights[2 * node + 1] }

  hits = [[Estimate.new(); many_choices + 1]; max_guesses]
  Namer { weights, is_out: List.filled(palette_size, false), ruled_out: [], hits }
}

// This lasts until the next index has been coded.
pub inline fn Namer.rule_out(edit self, index: Int) {
  if @is_out[index] { return }
  @is_out[index] = true
  @ruled_out.push(index)
}

pub inline fn Namer.write(edit self, edit encoder: Encoder, index: Int, guesses: [Int?]) {
  require @allows(index)

  _ = @code(edit encoder, index, guesses)
}

pub inline fn Namer.read(edit self, edit decoder: Decoder, guesses: [Int?]) -> Int fails Malformed {
  if @choices() == 0 { fail Malformed {} }
  index = @code(edit decoder, 0, guesses)
  decoder.check()
  index
}

// Rules out `left`, and codes an index with one guess. Either may be `no_index`. This is the same
// as doing so by the other methods, but quicker if the guess is right. It returns `no_index` if no
// index is left.
pub inline fn Namer.code_beside(
  edit self,
  edit coder: any Coder,
  index: Int,
  left: Int,
  guess: Int,
) -> Int {
  choices = @is_out.size - Int(left != no_index)
  if guess != no_index and guess != left {
    if choices == 1 or @hits[0][min(choices, many_choices)].code(edit coder, guess == index) {
      return guess
    }

    @ruled_out.push(guess)
  }

  if choices == 0 { return no_index }
  if left != no_index { @ruled_out.push(left) }
  coded = code_by_weight(edit coder, edit @weights, edit @ruled_out, index)
  @ruled_out.clear()
  coded
}

pub const no_index = -1

pub fn Namer.allows(self, index: Int) -> Bool { not @is_out[index] }

fn Namer.choices(self) -> Int { @is_out.size - @ruled_out.size }

inline fn Namer.code(edit self, edit coder: any Coder, index: Int, guesses: [Int?]) -> Int {
  guessed = @code_guesses(edit coder, index, guesses)
  for other in @ruled_out { @is_out[other] = false }
  coded = guessed else code_by_weight(edit coder, edit @weights, edit @ruled_out, index)
  @ruled_out.clear()
  coded
}

// Returns the guess that was right, if any was. Those that were wrong are ruled out.
inline fn Namer.code_guesses(
  edit self,
  edit coder: any Coder,
  index: Int,
  guesses: [Int?],
) -> Int? {
  for i, slot in guesses {
    guess = slot else continue
    if not @allows(guess) { continue }
    if @choices() == 1 { return guess }
    if @hits[i][min(@choices(), many_choices)].code(edit coder, guess == index) { return guess }
    @rule_out(guess)
  }

  none
}

// Walks down the tree, and codes a bit wherever both sides have weight that isn't ruled out. It
// drops each index from `ruled_out` as the walk turns away from it.
inline fn code_by_weight(
  edit coder: any Coder,
  edit weights: [Int],
  edit ruled_out: List<Int>,
  index: Int,
) -> Int {
  first_leaf = weights.size / 2
  var node = 1, total = weights[1], bit = first_leaf / 2
  for other in ruled_out { total -= weights[first_leaf + other] }

  while bit > 0 and not ruled_out.is_empty() {
    var right = weights[2 * node + 1]
    for other in ruled_out {
      right -= weights[first_leaf + other] & -Int(other & bit != 0)
    }

    goes_right = code_side(edit coder, right, total, index & bit != 0)
    ruled_out.retain(other => (other & bit != 0) == goes_right)
    weights[node] += 2
    total = if goes_right { right } else { total - right }
    (node, bit) = (2 * node + Int(goes_right), bit >> 1)
  }

  while bit > 0 {
    goes_right = code_side(edit coder, weights[2 * node + 1], weights[node], index & bit != 0)
    weights[node] += 2
    (node, bit) = (2 * node + Int(goes_right), bit >> 1)
  }

  weights[node] += 2
  node - first_leaf
}

inline fn code_side(edit coder: any Coder, right: Int, total: Int, goes_right: Bool) -> Bool {
  if 0 < right < total {
    code(edit coder, goes_right, max(right * certain / total, 1))
  } else {
    right > 0
  }
}
