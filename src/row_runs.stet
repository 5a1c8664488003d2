// Stores a matte as each run's label and length, in reading order. This suits speckle, where a
// border turns at random and most regions are a pixel or two.
import ./adaptive { Numbers }
import ./arithmetic { Coder, Decoder, Encoder, Malformed }
import ./matte { Matte, RunWriter, Runs, Shape }
import ./naming { Namer, no_index }
import ./palette { Finder, Palette }

// Lengths are learned apart for this many labels, so that specks don't spoil the background's.
// Later labels share the last set.
const length_sets = 16

type Model {
  namer: Namer,
  lengths: List<Numbers>,
  previous: Int = no_index,
  before_previous: Int = no_index,  // The guess, since a row usually goes back to it after a speck.
}
  claim @namer.ruled_out.is_empty(), @lengths.size == length_sets
  claim no_index <= @previous < @namer.count(), no_index <= @before_previous < @namer.count()

fn Model.new(palette: Palette) -> Model {
  Model { namer: Namer.new(palette.labels.size), lengths: List.filled(length_sets, Numbers.new()) }
}

// Codes the index of the run that starts at column x.
inline fn Model.code_index(edit self, edit coder: any Coder, x: Int, index: Int) -> Int {
  left = if x > 0 { @previous } else { no_index }
  coded = @namer.code_beside(edit coder, index, left, guess: @before_previous)
  (@before_previous, @previous) = (@previous, coded)
  coded
}

inline fn Model.lengths_of(self, index: Int) -> edit Numbers {
  @lengths[min(index, length_sets - 1)]
}

// Codes a strip at a time, so that it can be given up once it's larger than the borders.
pub type RowCoder { encoder: Encoder, model: Model, finder: Finder, strips_left: Size }

pub fn RowCoder.new(picture: Matte, palette: Palette) -> RowCoder {
  var encoder = Encoder.new()
  palette.write(edit encoder)
  RowCoder {
    encoder,
    model: Model.new(palette),
    finder: Finder.new(palette),
    strips_left: picture.strips.size,
  }
}

pub fn RowCoder.size(self) -> Int { @encoder.size() }
pub fn RowCoder.is_done(self) -> Bool { @strips_left == 0 }

// Whether the row runs are known to take fewer bytes than this.
pub fn RowCoder.beats(self, size: Int) -> Bool { @is_done() and @size() < size }

pub simd fn RowCoder.add_strip(edit self, picture: Matte, palette: Palette) {
  runs = picture.strips[picture.strips.size - @strips_left]
  (width, size) = (picture.shape.width, picture.shape.pixel_size())

  // A local stays in registers.
  var encoder = replace(edit @encoder, Encoder.new()), x = 0
  runs.each((run, length) => {
    index = @finder.index_of(palette, runs.label(run, size))
    _ = @model.code_index(edit encoder, x, index)
    @model.lengths_of(index).write(edit encoder, length - 1)
    x = if x + length == width { 0 } else { x + length }
  })

  @encoder = encoder
  @strips_left -= 1
}

// Codes the rest. Returns none as soon as it's clear that the result would be over `max_size`
// bytes.
pub fn RowCoder.finish(take self, picture: Matte, palette: Palette, max_size: Int) -> List<u8>? {
  claim if result is some(bytes) { bytes.size <= max_size }

  while @size() <= max_size {
    if @is_done() { return (take @encoder).finish() }
    @add_strip(picture, palette)
  }

  none
}

pub fn decode(input: [u8], shape: Shape) -> Matte fails Malformed {
  var decoder = Decoder.new(input)
  palette = Palette.read(edit decoder, shape)
  var model = Model.new(palette), writer = RunWriter.new(), strips = List<Runs>()
  for strip in 0..shape.strip_count() {
    (top, bottom) = shape.rows_of(strip)
    for _ in top..bottom {
      decode_row(edit decoder, edit model, palette, shape, edit writer)
    }

    strips.push(writer.finish())
  }

  decoder.finish()
  Matte { shape, strips }
}

simd fn decode_row(
  edit decoder: Decoder,
  edit model: Model,
  palette: Palette,
  shape: Shape,
  edit writer: RunWriter,
) fails Malformed {
  (width, size) = (shape.width, shape.pixel_size())
  var x = 0
  while x < width {
    index = model.code_index(edit decoder, x, 0)
    if index == no_index { fail Malformed {} }
    writer.add_label(palette.labels[index], size)
    length = 1 + model.lengths_of(index).read(edit decoder, below: width - x)
    writer.add_length(length)
    x += length
  }
}
