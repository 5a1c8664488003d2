// What's written comes back. Nothing calls these functions. Each writes any values with the real
// encoder and reads them with the real decoder, and claims that it gets them all back.
import ./adaptive { NumberReading, Numbers }
import ./arithmetic { Chance, Decoder, Encoder, Malformed, code }
import ./container { BadFile, Body, TooManyPixels, decompress, wrap }
import ./counts { count_is_full }
import ./matte { Matte }
import ./naming { NameReading, Namer, max_guesses, no_index }
import ./weights { are_distinct }
import ./palette { Palette, are_labels_of }
import ./reader { Reader }
import ./row_runs

// Where a reader has come to after this many bits.
spec fn after_bits(file: [u8], bits: [(Bool, Chance)], count: Int) -> Reader {
  require count <= bits.size
  claim result.file == file

  if count <= 0 {
    Reader.start(file)
  } else {
    after_bits(file, bits, count - 1).after(bits[count - 1].1)
  }
}

// Any bits come back, however badly they were predicted, and the file ends where they do.
pub fn bits_come_back(bits: [(Bool, Chance)]) -> Bool fails Malformed {
  claim succeeds and result
  claim never panics except [count_is_full]

  var encoder = Encoder.new()
  for i, (bit, chance) in bits {
    invariant every file: List<u8> {
      if encoder.may_have(file) {
        encoder.reader(file) == after_bits(file, bits, i)
          and every k in 0..i { after_bits(file, bits, k).bit(bits[k].1) == bits[k].0 }
      }
    }

    _ = code(edit encoder, bit, chance)
  }

  written = encoder.finish()
  var decoder = Decoder.new(written)
  for i, (bit, chance) in bits {
    invariant decoder.may_have(written), decoder.reader(written) == after_bits(written, bits, i)

    if code(edit decoder, false, chance) != bit { return false }
  }

  decoder.finish()
  true
}

spec fn after_numbers(file: [u8], start: Numbers, count: Int) -> NumberReading {
  claim result.reader.file == file

  if count <= 0 {
    return NumberReading { numbers: start, reader: Reader.start(file), value: 0 }
  }

  before = after_numbers(file, start, count - 1)
  before.numbers.reading(before.reader)
}

// Any numbers come back, whatever has been learned before them.
pub fn numbers_come_back(values: [Int], start: Numbers) -> Bool fails Malformed {
  require values.all(value => 0 <= value < Int.max_value())
  claim succeeds and result
  claim never panics except [count_is_full]

  var encoder = Encoder.new(), numbers = copy start
  for i, value in values {
    invariant every file: List<u8> {
      if encoder.may_have(file) {
        so_far = after_numbers(file, start, i)
        so_far.numbers == numbers and so_far.reader == encoder.reader(file) and every k in 1..=i {
          done = after_numbers(file, start, k)
          done.value == values[k - 1] + 1 and not done.reader.has_run_out()
        }
      }
    }

    numbers.write(edit encoder, value)
  }

  written = encoder.finish()
  var decoder = Decoder.new(written)
  numbers = start
  for i, value in values {
    spec so_far = after_numbers(written, start, i)

    invariant so_far.numbers == numbers, so_far.reader == decoder.progress()

    if numbers.read(edit decoder, below: value + 1) != value { return false }
  }

  decoder.finish()
  true
}

// A region's name, the names of its earlier neighbors, and the guesses at it.
pub data Naming { index: Int, neighbors: List<Int>, guesses: [Int?; max_guesses] }

spec fn Naming.suits(self, namer: Namer) -> Bool {
  namer.is_open(@index)
    and are_distinct(@neighbors)
    and (every other in @neighbors { namer.is_open(other) and other != @index })
    and every guess in @guesses { namer.is_open(guess else 0) }
}

spec fn after_names(file: [u8], start: Namer, names: [Naming], count: Int) -> NameReading {
  require count <= names.size
  claim result.reader.file == file

  if count <= 0 { return start.at(Reader.start(file), no_index) }
  before = NameReading { ..after_names(file, start, names, count - 1), index: no_index }
  before.next(start.count(), names[count - 1].neighbors, names[count - 1].guesses, 0)
}

fn Naming.rule_out_neighbors(self, edit namer: Namer) {
  spec start = Reader.start([])
  proved require namer.ruled_out.is_empty(), are_distinct(@neighbors)
  proved require every other in @neighbors { 0 <= other < namer.count() }
  claim never panics
  claim namer.ruled_out == @neighbors, namer.count() == (old namer).count()
  claim namer.at(start, 0) == (old namer).at(start, 0)

  for done, other in @neighbors {
    invariant namer.ruled_out == @neighbors[..done], namer.count() == (old namer).count()
    invariant namer.at(start, 0) == (old namer).at(start, 0)

    namer.rule_out(other)
  }
}

// Any names come back, whatever is ruled out or guessed.
pub fn names_come_back(names: [Naming], start: Namer) -> Bool fails Malformed {
  proved require start.ruled_out.is_empty(), every name in names { name.suits(start) }
  claim succeeds and result
  claim never panics except [count_is_full]

  var encoder = Encoder.new(), namer = copy start
  for i, name in names {
    invariant namer.ruled_out.is_empty(), namer.count() == start.count()
    invariant every file: List<u8> {
      if encoder.may_have(file) {
        so_far = after_names(file, start, names, i)
        so_far == namer.at(encoder.reader(file), so_far.index) and every k in 1..=i {
          done = after_names(file, start, names, k)
          done.index == names[k - 1].index and not done.reader.has_run_out()
        }
      }
    }

    prove name.suits(start)
    name.rule_out_neighbors(edit namer)
    prove every guess in name.guesses { 0 <= (guess else 0) < namer.count() }
    namer.write(edit encoder, name.index, name.guesses)
  }

  written = encoder.finish()
  var decoder = Decoder.new(written)
  namer = start
  for i, name in names {
    spec so_far = after_names(written, start, names, i)

    invariant namer.ruled_out.is_empty(), namer.count() == start.count()
    invariant so_far == namer.at(decoder.progress(), so_far.index)

    prove after_names(written, start, names, i + 1).index == name.index
    prove name.suits(start)
    name.rule_out_neighbors(edit namer)
    prove namer.is_open(name.index)
    prove namer.at(decoder.progress(), no_index)
        .next(namer.count(), namer.ruled_out, name.guesses, 0)
      == after_names(written, start, names, i + 1)
    if namer.read(edit decoder, name.guesses) != name.index { return false }
  }

  decoder.finish()
  true
}

// Every run of any picture comes back from a file of row runs, with its length and its exact label.
pub fn row_runs_come_back(picture: Matte, palette: Palette) -> Matte fails BadFile | TooManyPixels {
  spec size = picture.shape.pixel_size()
  proved require picture.is_whole(palette.labels), are_labels_of(picture.shape, palette.labels)
  claim succeeds and result.shape == picture.shape and result.strips.size == picture.strips.size
  claim if succeeds {
    every strip, runs in picture.strips { result.strips[strip].list(size) == runs.list(size) }
  }

  written = row_runs.encode_all(picture, palette)
  file = wrap(picture.shape, Body { method: :row_runs, bytes: written })
  decompress(file, max_pixels: picture.shape.area())
}
