// The labels that a picture uses. Everything after the palette refers to a label by its place here.
import ./adaptive { Numbers }
import ./arithmetic { Decoder, Encoder, Malformed }
import ./matte { Label, Shape, label_limit }

// The labels are in rising order.
pub type Palette { pub readonly labels: List<Label> } where labels.size > 0

pub fn Palette.of(used: [Label]) -> Palette {
  require used.size > 0

  Palette { labels: Set.of(used).keys().sorted() }
}

// The label has to be one of the palette's.
pub fn Palette.index_of(self, label: Label) -> Int {
  @labels.partition_point(other => other < label)
}

// Writes the count, and then how many unused labels come before each used one.
pub fn Palette.write(self, edit encoder: Encoder) {
  var numbers = Numbers.new(), next = 0
  numbers.write(edit encoder, @labels.size - 1)
  for label in @labels {
    numbers.write(edit encoder, label - next)
    next = label + 1
  }
}

pub fn Palette.read(edit decoder: Decoder, shape: Shape) -> Palette fails Malformed {
  var numbers = Numbers.new(), labels = List<Label>(), next = 0
  count = 1 + numbers.read(edit decoder, below: shape.area())
  for _ in 0..count {
    label = next + numbers.read(edit decoder, below: label_limit - next)
    if not shape.allows(label) { fail Malformed {} }
    labels.push(label)
    next = label + 1
  }

  Palette { labels }
}
