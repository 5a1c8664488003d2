// Stores a matte as each run's label and length, in reading order. This suits speckle, where a
// border turns at random and most regions are a pixel or two.
import ./adaptive { Numbers }
import ./arithmetic { Decoder, Encoder, Malformed }
import ./matte { Matte, RunWriter, Runs, Shape }
import ./naming { Namer }
import ./palette { Finder, Palette }

// Lengths are learned apart for this many labels, so that specks don't spoil the background's.
// Later labels share the last set.
const length_sets = 16

type Model {
  namer: Namer,
  lengths: List<Numbers>,
  previous: Int? = none,
  before_previous: Int? = none,  // The guess, since a row usually goes back to it after a speck.
}

fn Model.new(palette: Palette) -> Model {
  Model { namer: Namer.new(palette.labels.size), lengths: List.filled(length_sets, Numbers.new()) }
}

fn Model.begin_run(edit self, start: Int) {
  if start > 0 and @previous is some(left) { @namer.rule_out(left) }
}

fn Model.lengths_of(self, index: Int) -> edit Numbers { @lengths[min(index, length_sets - 1)] }

fn Model.end_run(edit self, index: Int) {
  @before_previous = @previous
  @previous = index
}

// Codes a strip at a time, so that it can be given up once it's larger than the borders.
pub type RowCoder { encoder: Encoder, model: Model, finder: Finder, strips_left: Size }

pub fn RowCoder.new(picture: Matte, palette: Palette) -> RowCoder {
  var encoder = Encoder.new()
  palette.write(edit encoder)
  RowCoder {
    encoder,
    model: Model.new(palette),
    finder: Finder.new(palette),
    strips_left: picture.strips.size,
  }
}

pub fn RowCoder.size(self) -> Int { @encoder.size() }
pub fn RowCoder.is_done(self) -> Bool { @strips_left == 0 }

// Whether the row runs are known to take fewer bytes than this.
pub fn RowCoder.beats(self, size: Int) -> Bool { @is_done() and @size() < size }

pub fn RowCoder.add_strip(edit self, picture: Matte, palette: Palette) {
  runs = picture.strips[picture.strips.size - @strips_left]
  (width, size) = (picture.shape.width, picture.shape.pixel_size())
  var x = 0
  runs.each((run, length) => {
    index = @finder.index_of(palette, runs.label(run, size))
    @model.begin_run(x)
    @model.namer.write(edit @encoder, index, [@model.before_previous])
    @model.lengths_of(index).write(edit @encoder, length - 1)
    @model.end_run(index)
    x = if x + length == width { 0 } else { x + length }
  })

  @strips_left -= 1
}

// Codes the rest. Returns none as soon as it's clear that the result would be over `max_size`
// bytes.
pub fn RowCoder.finish(take self, picture: Matte, palette: Palette, max_size: Int) -> List<u8>? {
  claim if result is some(bytes) { bytes.size <= max_size }

  while @size() <= max_size {
    if @is_done() { return (take @encoder).finish() }
    @add_strip(picture, palette)
  }

  none
}

pub fn decode(input: [u8], shape: Shape) -> Matte fails Malformed {
  var decoder = Decoder.new(input)
  palette = Palette.read(edit decoder, shape)
  size = shape.pixel_size()
  var model = Model.new(palette), writer = RunWriter.new(), strips = List<Runs>()
  for strip in 0..shape.strip_count() {
    (top, bottom) = shape.rows_of(strip)
    for _ in top..bottom {
      var x = 0
      while x < shape.width {
        model.begin_run(x)
        index = model.namer.read(edit decoder, [model.before_previous])
        length = 1 + model.lengths_of(index).read(edit decoder, below: shape.width - x)
        model.end_run(index)
        writer.add_length(length)
        writer.add_label(palette.labels[index], size)
        x += length
      }
    }

    strips.push(writer.finish())
  }

  decoder.finish()
  Matte { shape, strips }
}
