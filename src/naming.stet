// Codes one palette index after another. Before each, the caller rules out the indexes that it
// can't be, and no space is spent on those.
//
// The caller's guesses are tried first. After that, an index's chance is in proportion to how often
// it has been needed.
part specs/naming

import ./adaptive { Estimate }
import ./arithmetic { Coder, Decoder, Encoder, Malformed }
import ./palette { max_labels }
import ./reader { Reader }
import ./weights { Weights, are_distinct, descend, raised }

pub const max_guesses = 3

// A guess is likelier when there are fewer indexes to choose from, so it has separate estimates for
// each number of them, up to this one.
const many_choices = 8

type Hits = [[Estimate; many_choices + 1]; max_guesses]

pub type Namer {
  weights: Weights,
  is_out: List<Bool>,
  pub readonly ruled_out: List<Int>,
  hits: Hits,
}
  claim @weights.count == @is_out.size

  // The flags and the list say the same.
  claim are_distinct(@ruled_out), @ruled_out.size == @is_out.count(flag => flag)
  claim every index in @ruled_out { @is_out.get(index) == true }
  claim every index, flag in @is_out { not flag or @ruled_out.has(index) }

pub spec fn Namer.count(self) -> Int { @is_out.size }

// Whether the index is one of the palette's, and isn't ruled out.
pub spec fn Namer.is_open(self, index: Int) -> Bool {
  0 <= index < @count() and not @ruled_out.has(index)
}

pub fn Namer.new(palette_size: Size) -> Namer {
  require 0 < palette_size <= max_labels
  claim never panics
  claim result.count() == palette_size, result.ruled_out.is_empty()

  weights = Weights.new(palette_size)
  hits = [[Estimate.new(); many_choices + 1]; max_guesses]
  Namer { weights, is_out: List.filled(palette_size, false), ruled_out: [], hits }
}

// This lasts until the next index has been coded.
pub inline fn Namer.rule_out(edit self, index: Int) {
  claim @ruled_out
    == if (old @ruled_out).has(index) { old @ruled_out } else { old @ruled_out + [index] }
  claim identical(@weights, old @weights), @hits == old @hits

  if @is_out[index] { return }
  @is_out[index] = true
  @ruled_out.push(index)
}

pub inline fn Namer.write(edit self, edit encoder: Encoder, index: Int, guesses: [Int?]) {
  require @allows(index)
  proved require guesses.size <= max_guesses
  claim @count() == (old self).count(), @ruled_out.is_empty()
  claim every file: List<u8> {
    if encoder.may_have(file) {
      (old encoder).may_have(file)
        and (old self).at((old encoder).reader(file), no_index)
            .next(@count(), old @ruled_out, guesses, 0)
          == @at(encoder.reader(file), index)
    }
  }

  _ = @code(edit encoder, index, guesses)
}

pub inline fn Namer.read(edit self, edit decoder: Decoder, guesses: [Int?]) -> Int fails Malformed {
  spec expected = (old self).at((old decoder).progress(), no_index)
    .next((old self).count(), old @ruled_out, guesses, 0)
  proved require guesses.size <= max_guesses

  // No file, however it was made, gives a name that has been ruled out.
  claim if succeeds { (old self).is_open(result) and @ruled_out.is_empty() }
  claim if succeeds { expected == @at(decoder.progress(), result) }
  claim if any index in 0..@count() { (old self).is_open(index) } {
    fails == expected.reader.has_run_out()
  }

  claim @count() == (old self).count()

  prove every index in 0..@count() {
    if @is_open(index) { @choices() > 0 }
  } by {
    two_are_left(@is_out, index, index)
  }

  if @choices() == 0 { fail Malformed {} }
  index = @code(edit decoder, 0, guesses)
  decoder.check()
  index
}

// Rules out `left`, and codes an index with one guess. Either may be `no_index`. This is the same
// as doing so by the other methods, but quicker if the guess is right. It returns `no_index` if no
// index is left.
pub inline fn Namer.code_beside(
  edit self,
  edit coder: any Coder,
  index: Int,
  left: Int,
  guess: Int,
) -> Int {
  proved require @ruled_out.is_empty(), no_index <= left < @count(), no_index <= guess < @count()
  claim @count() == (old self).count(), @ruled_out.is_empty()
  claim if @count() == 1 and left == 0 {
    result == no_index
  } else {
    @is_open(result) and result != left
  }

  claim if coder.is_writer() and @is_open(index) and index != left { result == index }
  claim every file: List<u8> {
    if result != no_index and coder.may_have(file) {
      (old coder).may_have(file)
        and (old self).at((old coder).reader(file), no_index).next_beside(@count(), left, guess)
          == @at(coder.reader(file), result)
    }
  }

  choices = @is_out.size - Int(left != no_index)
  if guess != no_index and guess != left {
    if choices == 1 or @hits[0][min(choices, many_choices)].code(edit coder, guess == index) {
      return guess
    }

    @ruled_out.push(guess)
  }

  if choices == 0 { return no_index }
  if left != no_index { @ruled_out.push(left) }
  spec spare = if not @ruled_out.has(0) { 0 } else if not @ruled_out.has(1) { 1 } else { 2 }
  prove spare < @is_out.size and not @ruled_out.has(spare)
  coded = @weights.code(edit coder, edit @ruled_out, index)
  @ruled_out.clear()
  coded
}

pub const no_index = -1

pub fn Namer.allows(self, index: Int) -> Bool { not @is_out[index] }

fn Namer.choices(self) -> Int { @is_out.size - @ruled_out.size }

inline fn Namer.code(edit self, edit coder: any Coder, index: Int, guesses: [Int?]) -> Int {
  proved require @choices() > 0, guesses.size <= max_guesses
  claim (old self).is_open(result), @count() == (old self).count(), @ruled_out.is_empty()
  claim if coder.is_writer() and (old self).is_open(index) { result == index }
  claim every file: List<u8> {
    if coder.may_have(file) {
      (old coder).may_have(file)
        and (old self).at((old coder).reader(file), no_index)
            .next(@count(), old @ruled_out, guesses, 0)
          == @at(coder.reader(file), result)
    }
  }

  guessed = @code_guesses(edit coder, index, guesses)
  proof one_is_left(@is_out)
  for done, other in @ruled_out {
    invariant @is_out.size == @weights.count
    invariant every i, flag in @is_out { not flag or @ruled_out[done..].has(i) }

    @is_out[other] = false
  }

  prove every flag in @is_out { not flag }
  prove @is_out.count(flag => flag) == 0
  coded = guessed else @weights.code(edit coder, edit @ruled_out, index)
  @ruled_out.clear()
  coded
}

// Returns the guess that was right, if any was. Those that were wrong are ruled out.
inline fn Namer.code_guesses(
  edit self,
  edit coder: any Coder,
  index: Int,
  guesses: [Int?],
) -> Int? {
  spec is_told = (old coder).is_writer() and (old self).is_open(index)
  proved require @choices() > 0, guesses.size <= max_guesses
  claim @choices() > 0, identical(@weights, old @weights), (old @ruled_out).is_prefix_of(@ruled_out)
  claim if result is some(guess) { @is_open(guess) }
  claim if is_told { @is_open(index) and (result else index) == index }
  claim every file: List<u8> {
    if coder.may_have(file) {
      (old coder).may_have(file)
        and (old self).at((old coder).reader(file), no_index)
            .next(@count(), old @ruled_out, guesses, 0)
          == match result {
            some(guess) => @at(coder.reader(file), guess)
            none => @at(coder.reader(file), no_index).by_weight(@ruled_out)
          }
    }
  }

  for i, slot in guesses {
    invariant @choices() > 0,
      identical(@weights, old @weights),
      (old @ruled_out).is_prefix_of(@ruled_out)
    invariant if is_told { @is_open(index) }
    invariant every file: List<u8> {
      if coder.may_have(file) {
        (old coder).may_have(file)
          and (old self).at((old coder).reader(file), no_index)
              .next(@count(), old @ruled_out, guesses, 0)
            == @at(coder.reader(file), no_index).next(@count(), @ruled_out, guesses, i)
      }
    }

    guess = slot else continue
    if not @allows(guess) { continue }
    proof two_are_left(@is_out, guess, index)
    if @choices() == 1 { return guess }
    if @hits[i][min(@choices(), many_choices)].code(edit coder, guess == index) { return guess }
    @rule_out(guess)
  }

  none
}
