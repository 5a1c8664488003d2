// Stores a matte as each run's label and length, in reading order. This suits speckle, where a
// border turns at random and most regions are a pixel or two.
import ./adaptive { Numbers }
import ./arithmetic { Decoder, Encoder, Malformed }
import ./matte { Matte, Shape }
import ./naming { Namer }
import ./palette { Palette }

// Lengths are learned apart for this many labels, so that specks don't spoil the background's.
// Later labels share the last set.
const length_sets = 16

type Model {
  namer: Namer,
  lengths: List<Numbers>,
  previous: Int? = none,
  before_previous: Int? = none,  // The guess, since a row usually goes back to it after a speck.
}

fn Model.new(palette: Palette) -> Model {
  Model { namer: Namer.new(palette.labels.size), lengths: List.filled(length_sets, Numbers.new()) }
}

fn Model.begin_run(edit self, start: Int) {
  if start > 0 and @previous is some(left) { @namer.rule_out(left) }
}

fn Model.lengths_of(self, index: Int) -> edit Numbers { @lengths[min(index, length_sets - 1)] }

fn Model.end_run(edit self, index: Int) {
  @before_previous = @previous
  @previous = index
}

// Returns none as soon as it's clear that the result would be over `max_size` bytes.
pub fn encode(picture: Matte, palette: Palette, max_size: Int) -> List<u8>? {
  var encoder = Encoder.new(), model = Model.new(palette)
  palette.write(edit encoder)
  for y in 0..picture.shape.height {
    picture.layout.each_run(y, (run, start, end) => {
      index = palette.index_of(picture.labels[run])
      model.begin_run(start)
      model.namer.write(edit encoder, index, [model.before_previous])
      model.lengths_of(index).write(edit encoder, end - start - 1)
      model.end_run(index)
    })

    if encoder.size() > max_size { return none }
  }

  encoder.finish()
}

pub fn decode(input: [u8], shape: Shape) -> Matte fails Malformed {
  var decoder = Decoder.new(input), picture = Matte.new(shape)
  palette = Palette.read(edit decoder, shape)
  var model = Model.new(palette)
  for _ in 0..shape.height {
    var x = 0
    while x < shape.width {
      model.begin_run(x)
      index = model.namer.read(edit decoder, [model.before_previous])
      x += 1 + model.lengths_of(index).read(edit decoder, below: shape.width - x)
      model.end_run(index)
      picture.layout.add_run(x)
      picture.labels.push(palette.labels[index])
    }

    picture.layout.end_row()
  }

  decoder.finish()
  picture
}
