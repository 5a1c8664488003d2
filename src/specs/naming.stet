// The name that a file says next, and what's learned from it.
part of naming

pub spec data NameReading { tree: List<Int>, hits: Hits, reader: Reader, index: Int }

pub spec fn Namer.at(self, reader: Reader, index: Int) -> NameReading {
  NameReading { tree: @weights.nodes, hits: @hits, reader, index }
}

// Asks about each guess from number i on, among `count` indexes, and then goes by weight.
pub spec fn NameReading.next(self, count: Int, out: [Int], guesses: [Int?], i: Int) -> NameReading {
  require i >= 0
  decreases max(max_guesses - i, 0)
  claim result.reader.file == @reader.file, result.reader.at >= @reader.at

  if i >= min(guesses.size, max_guesses) { return @by_weight(out) }
  guess = guesses[i] else return @next(count, out, guesses, i + 1)
  if out.has(guess) { return @next(count, out, guesses, i + 1) }

  (is_right, asked) = @ask(i, count - out.size)
  if is_right {
    NameReading { ..asked, index: guess }
  } else {
    asked.next(count, out + [guess], guesses, i + 1)
  }
}

// The same for a run, which has one guess, and may have a neighbor to its left.
pub spec fn NameReading.next_beside(self, count: Int, left: Int, guess: Int) -> NameReading {
  claim result.reader.file == @reader.file, result.reader.at >= @reader.at

  out: List<Int> = if left == no_index { [] } else { [left] }
  if guess == no_index or guess == left { return @by_weight(out) }

  (is_right, asked) = @ask(0, count - out.size)
  if is_right { NameReading { ..asked, index: guess } } else { asked.by_weight([guess] + out) }
}

// Returns whether guess number i is right. That takes no bit if there's no other choice.
spec fn NameReading.ask(self, i: Int, choices: Int) -> (Bool, NameReading) {
  require 0 <= i < max_guesses

  if choices <= 1 { return (true, self) }
  var hits = @hits
  estimate = hits[i][min(choices, many_choices)]
  is_right = @reader.bit(estimate.chance())
  hits[i][min(choices, many_choices)] = estimate.learned(is_right)
  (is_right, NameReading { ..self, hits, reader: @reader.after(estimate.chance()) })
}

spec fn NameReading.by_weight(self, out: [Int]) -> NameReading {
  (index, reader) = descend(@tree, out, 1, @reader)
  NameReading { tree: raised(@tree, @tree.size / 2 + index), hits: @hits, reader, index }
}

proof fn one_is_left(is_out: [Bool]) {
  require is_out.count(flag => flag) < is_out.size
  claim any index in 0..is_out.size { not is_out[index] }
}

proof fn two_are_left(is_out: [Bool], one: Int, other: Int) {
  claim if 0 <= one < is_out.size
      and 0 <= other < is_out.size
      and not is_out[one]
      and not is_out[other] {
    is_out.count(flag => flag) <= is_out.size - 1 - Int(one != other)
  }
}
