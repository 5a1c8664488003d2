// Stores a matte as each run's label and length, in reading order. This suits speckle, where a
// border turns at random and most regions are a pixel or two.
part specs/row_runs

import ./adaptive { Numbers }
import ./arithmetic { Coder, Decoder, Encoder, Malformed }
import ./counts { count_is_full }
import ./matte { Matte, Run, RunWriter, Runs, Shape, is_run, place_after, strip_height }
import ./naming { NameReading, Namer, no_index }
import ./palette { Finder, Palette, are_labels_of, max_labels, palette_at }
import ./reader { Reader }

// Lengths are learned apart for this many labels, so that specks don't spoil the background's.
// Later labels share the last set.
const length_sets = 16

type Model {
  namer: Namer,
  lengths: List<Numbers>,
  previous: Int = no_index,
  before_previous: Int = no_index,  // The guess, since a row usually goes back to it after a speck.
}
  claim @namer.ruled_out.is_empty(), @lengths.size == length_sets
  claim no_index <= @previous < @namer.count(), no_index <= @before_previous < @namer.count()

fn Model.new(palette: Palette) -> Model {
  Model { namer: Namer.new(palette.labels.size), lengths: List.filled(length_sets, Numbers.new()) }
}

// Codes the index of the run that starts at column x.
inline fn Model.code_index(edit self, edit coder: any Coder, x: Int, index: Int) -> Int {
  left = if x > 0 { @previous } else { no_index }
  coded = @namer.code_beside(edit coder, index, left, guess: @before_previous)
  (@before_previous, @previous) = (@previous, coded)
  coded
}

inline fn Model.lengths_of(self, index: Int) -> edit Numbers {
  @lengths[min(index, length_sets - 1)]
}

inline fn Model.write_run(edit self, edit encoder: Encoder, x: Int, index: Int, length: Int) {
  spec is_allowed = 0 <= index < (old @namer).count() and (x <= 0 or index != old @previous)
  claim @namer.count() == (old @namer).count(), encoder.size() >= (old encoder).size()
  claim if is_allowed { @previous == index }
  claim every file: List<u8> {
    if is_allowed and encoder.may_have(file) {
      (old encoder).may_have(file)
        and (old self).state((old encoder).reader(file)).next(x)
          == (@state(encoder.reader(file)), length)
    }
  }

  _ = @code_index(edit encoder, x, index)
  @lengths_of(index).write(edit encoder, length - 1)
}

// Returns the index and the length.
inline fn Model.read_run(edit self, edit decoder: Decoder, x: Int, width: Int) -> (Int, Int)
    fails Malformed {
  spec expected = (old self).state((old decoder).progress()).next(x)
  proved require 0 <= x < width
  claim never panics except [count_is_full]
  claim if 0 < expected.1 <= width - x and not expected.0.names.reader.has_run_out() { succeeds }
  claim @namer.count() == (old @namer).count()
  claim if succeeds {
    result.0 == @previous
      and @previous >= 0
      and 0 < result.1 <= width - x
      and expected == (@state(decoder.progress()), result.1)
  }

  index = @code_index(edit decoder, x, 0)
  if index == no_index { fail Malformed {} }
  (index, 1 + @lengths_of(index).read(edit decoder, below: width - x))
}

// Codes a strip at a time, so that it can be given up once it's larger than the borders.
pub type RowCoder { encoder: Encoder, model: Model, finder: Finder, strips_left: Size }

pub fn RowCoder.new(picture: Matte, palette: Palette) -> RowCoder {
  claim result.is_coding(picture, palette)

  var encoder = Encoder.new()
  palette.write(edit encoder)
  RowCoder {
    encoder,
    model: Model.new(palette),
    finder: Finder.new(palette),
    strips_left: picture.strips.size,
  }
}

pub fn RowCoder.size(self) -> Int { @encoder.size() }
pub fn RowCoder.is_done(self) -> Bool { @strips_left == 0 }

// Whether the row runs are known to take fewer bytes than this.
pub fn RowCoder.beats(self, size: Int) -> Bool { @is_done() and @size() < size }

pub simd fn RowCoder.add_strip(edit self, picture: Matte, palette: Palette) {
  spec is_sound = picture.is_whole(palette.labels) and (old self).is_coding(picture, palette)
  claim @strips_left == old @strips_left - 1, @size() >= (old self).size()
  claim if is_sound { @is_coding(picture, palette) }

  runs = picture.strips[picture.strips.size - @strips_left]
  (width, size) = (picture.shape.width, picture.shape.pixel_size())
  spec strip = picture.strips.size - @strips_left
  spec list = runs.list(size)
  spec top = picture.shape.rows_of(strip).0
  spec bottom = picture.shape.rows_of(strip).1

  // A local stays in registers.
  var encoder = replace(edit @encoder, Encoder.new()), x = 0
  runs.each((run, length) => {
    spec place = place_after(list, run, width, top)

    invariant @model.namer.count() == (old @model).namer.count(),
      encoder.size() >= (old self).size()
    invariant if is_sound {
      x == place.0 and (x == 0 or palette.labels.get(@model.previous) == list[run - 1].label)
    }

    invariant every file: List<u8> {
      if is_sound and encoder.may_have(file) {
        (old @encoder).may_have(file)
          and after_strips(file, picture.shape, strip + 1)
            == @model.at(encoder.reader(file), place, list[..run])
              .down_to(bottom, width, palette.labels)
      }
    }

    prove length == list[run].length
    prove if is_sound { is_run(list, run, width, top, bottom, palette.labels) }
    index = @finder.index_of(palette, runs.label(run, size))
    @model.write_run(edit encoder, x, index, length)
    x = if x + length == width { 0 } else { x + length }
  })

  @encoder = encoder
  @strips_left -= 1
}

// Codes the rest. Returns none as soon as it's clear that the result would be over `max_size`
// bytes.
pub fn RowCoder.finish(take self, picture: Matte, palette: Palette, max_size: Int) -> List<u8>? {
  spec is_sound = picture.is_whole(palette.labels) and (old self).is_coding(picture, palette)
  spec full_size = (old self).full_size(picture, palette)
  claim if result is some(bytes) { bytes.size <= max_size }
  claim if result is some(bytes) { bytes.size == full_size } else { full_size > max_size }
  claim if is_sound and result is some(bytes) { says_picture(bytes, picture, palette) }

  while @size() <= max_size {
    invariant if is_sound { @is_coding(picture, palette) }
    invariant @full_size(picture, palette) == full_size

    if @is_done() { return (take @encoder).finish() }
    @add_strip(picture, palette)
  }

  none
}

pub fn encode_all(picture: Matte, palette: Palette) -> List<u8> {
  RowCoder.new(picture, palette).finish(picture, palette, Int.max_value())
    else panic("there's no limit")
}

pub fn decode(input: [u8], shape: Shape) -> Matte fails Malformed {
  spec size = shape.pixel_size()
  claim never panics except [count_is_full]
  claim if is_well_formed(input, shape) { succeeds }
  claim if succeeds { result.can_be_painted() and describes(input, shape, result) }

  var decoder = Decoder.new(input)
  proof strips_go_on(input, shape, 0, shape.strip_count())
  palette = Palette.read(edit decoder, shape)
  var model = Model.new(palette), writer = RunWriter.new(), strips = List<Runs>()
  for strip in 0..shape.strip_count() {
    invariant writer.is_empty(), model.namer.count() == palette.labels.size, strips.size == strip
    invariant says_strips(input, shape, strips)
    invariant after_strips(input, shape, strip).emptied()
      == model.at(decoder.progress(), (0, min(strip * strip_height, shape.height)), [])

    (top, bottom) = shape.rows_of(strip)
    proof strips_go_on(input, shape, strip + 1, shape.strip_count())
    for y in top..bottom {
      invariant writer.has_labels_of(size), model.namer.count() == palette.labels.size
      invariant after_strips(input, shape, strip + 1)
        == model.at(decoder.progress(), (0, y), writer.list(size))
          .down_to(bottom, shape.width, palette.labels)

      proof row_is_passed(
        model.at(decoder.progress(), (0, y), writer.list(size)),
        bottom,
        shape.width,
        palette.labels,
      )
      decode_row(edit decoder, edit model, palette, shape, edit writer, proof_only(y))
    }

    strips.push(writer.finish())
  }

  decoder.finish()
  Matte { shape, strips }
}

simd fn decode_row(
  edit decoder: Decoder,
  edit model: Model,
  palette: Palette,
  shape: Shape,
  edit writer: RunWriter,
  y: ProofOnly<Int>,
) fails Malformed {
  spec start =
    (old model).at((old decoder).progress(), (0, y), (old writer).list(shape.pixel_size()))
  spec expected = start.down_to(y + 1, shape.width, palette.labels)
  proved require model.namer.count() == palette.labels.size,
    writer.has_labels_of(shape.pixel_size())
  proved require are_labels_of(shape, palette.labels)
  claim never panics except [count_is_full]
  claim if expected.is_sound() { succeeds }
  claim if succeeds {
    model.namer.count() == palette.labels.size
      and writer.has_labels_of(shape.pixel_size())
      and expected == model.at(decoder.progress(), (0, y + 1), writer.list(shape.pixel_size()))
  }

  (width, size) = (shape.width, shape.pixel_size())
  var x = 0
  while x < width {
    spec place = if x == width { (0, y + 1) } else { (x, y + 0) }

    invariant expected == model.at(decoder.progress(), place, writer.list(size))
      .down_to(y + 1, width, palette.labels)

    (index, length) = model.read_run(edit decoder, x, width)
    writer.add(length, palette.labels[index], size)
    x += length
  }
}
