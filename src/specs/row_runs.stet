// The runs that a file of row runs says.
part of row_runs

// All that has been learned, and how far through the file that is.
spec data State { count: Int, names: NameReading, lengths: List<Numbers>, before_previous: Int }

spec fn Model.state(self, reader: Reader) -> State {
  State {
    count: @namer.count(),
    names: @namer.at(reader, @previous),
    lengths: @lengths,
    before_previous: @before_previous,
  }
}

// Reads the run that starts at column x, and returns its length, or 0 if it can have no label. Its
// index is the state's.
spec fn State.next(self, x: Int) -> (State, Int) {
  opaque

  claim result.0.names.reader.file == @names.reader.file,
    result.0.names.reader.at >= @names.reader.at

  left = if x > 0 { @names.index } else { no_index }
  if @count == 1 and left == 0 { return (self, 0) }

  named = NameReading { ..@names, index: no_index }.next_beside(@count, left, @before_previous)
  set = min(named.index, length_sets - 1)
  numbers = @lengths.get(set) else return (self, 0)
  length = numbers.reading(named.reader)
  next = State {
    count: @count,
    names: NameReading { ..named, reader: length.reader },
    lengths: @lengths.with_item_at(set, length.numbers),
    before_previous: @names.index,
  }

  (next, length.value)
}

// The runs of a strip so far, and the pixel that they've come to.
spec data StripReading { state: State, place: (Int, Int), runs: List<Run>, has_fit: Bool }

spec fn Model.at(self, reader: Reader, place: (Int, Int), runs: [Run]) -> StripReading {
  StripReading { state: @state(reader), place, runs, has_fit: true }
}

spec fn StripReading.reader(self) -> Reader { @state.names.reader }
spec fn StripReading.is_sound(self) -> Bool { @has_fit and not @reader().has_run_out() }
spec fn StripReading.emptied(self) -> StripReading { StripReading { ..self, runs: [] } }

spec fn StripReading.leads_to(self, later: StripReading) -> Bool {
  later.reader().file == @reader().file
    and later.reader().at >= @reader().at
    and (@has_fit or not later.has_fit)
}

spec fn StripReading.with_run(self, width: Int, labels: [Int]) -> StripReading {
  (x, y) = @place
  (state, length) = @state.next(x)
  StripReading {
    state,
    place: if x + length == width { (0, y + 1) } else { (x + length, y) },
    runs: @runs + [Run { length, label: labels.get(state.names.index) else 0 }],
    has_fit: 0 < length <= width - x,
  }
}

// Reads runs until it comes to this row, or one doesn't fit.
spec fn StripReading.down_to(self, bottom: Int, width: Int, labels: [Int]) -> StripReading {
  decreases (Int(@has_fit), max(bottom - @place.1, 0), max(width - @place.0, 0))
  claim @leads_to(result)

  if not @has_fit or @place.1 >= bottom { return self }
  @with_run(width, labels).down_to(bottom, width, labels)
}

// Its runs are those of the last of these strips.
spec fn after_strips(file: [u8], shape: Shape, count: Int) -> StripReading {
  palette = palette_at(Reader.start(file))
  if count > 0 {
    bottom = min(count * strip_height, shape.height)
    return after_strips(file, shape, count - 1)
      .emptied()
      .down_to(bottom, shape.width, palette.labels)
  }

  namer = Namer.new(Size(palette.labels.size.clamp(1, max_labels)))
  state = State {
    count: namer.count(),
    names: namer.at(palette.reader, no_index),
    lengths: List.filled(length_sets, Numbers.new()),
    before_previous: no_index,
  }

  StripReading { state, place: (0, 0), runs: [], has_fit: true }
}

pub spec fn is_well_formed(file: [u8], shape: Shape) -> Bool {
  end = after_strips(file, shape, shape.strip_count())
  are_labels_of(shape, palette_at(Reader.start(file)).labels)
    and end.has_fit
    and end.reader().is_at_end()
}

// Whether the file begins with these strips.
pub spec fn says_strips(file: [u8], shape: Shape, strips: [Runs]) -> Bool {
  every strip, runs in strips {
    after_strips(file, shape, strip + 1).runs == runs.list(shape.pixel_size())
  }
}

// Whether the picture has this shape, and each of its strips is the file's.
pub spec fn describes(file: [u8], shape: Shape, picture: Matte) -> Bool {
  picture.shape == shape
    and picture.strips.size == shape.strip_count()
    and says_strips(file, shape, picture.strips)
}

pub spec fn says_picture(file: [u8], picture: Matte, palette: Palette) -> Bool {
  says_strips(file, picture.shape, picture.strips)
    and if are_labels_of(picture.shape, palette.labels) { is_well_formed(file, picture.shape) }
}

// Whether it has coded the palette and some of the strips, and nothing else.
pub spec fn RowCoder.is_coding(self, picture: Matte, palette: Palette) -> Bool {
  done = picture.strips.size - @strips_left
  done >= 0
    and @finder.suits(palette)
    and @model.namer.count() == palette.labels.size
    and every file: List<u8> {
      if @encoder.may_have(file) {
        palette_at(Reader.start(file)).labels == palette.labels
          and says_strips(file, picture.shape, picture.strips[..done])
          and after_strips(file, picture.shape, done).emptied() == @model.at(
            @encoder.reader(file),
            (0, min(done * strip_height, picture.shape.height)),
            [],
          )
      }
    }
}

// The size that it comes to if it's never given up.
pub spec fn RowCoder.full_size(self, picture: Matte, palette: Palette) -> Int {
  decreases @strips_left
  claim result >= @size(), if @is_done() { result == @size() }

  if @is_done() { return @size() }
  next = @with_strip(picture, palette) else return @size()
  next.full_size(picture, palette)
}

// To a proof, this is none if the call panics.
fn RowCoder.with_strip(self, picture: Matte, palette: Palette) -> RowCoder? {
  var next = copy self
  next.add_strip(picture, palette)
  next
}

proof fn strips_go_on(file: [u8], shape: Shape, some_count: Int, more: Int) {
  require 0 <= some_count <= more
  decreases more
  claim after_strips(file, shape, some_count).leads_to(after_strips(file, shape, more))

  if more > some_count { strips_go_on(file, shape, some_count, more - 1) }
}

proof fn row_is_passed(from: StripReading, bottom: Int, width: Int, labels: [Int]) {
  require from.place.1 < bottom
  decreases (Int(from.has_fit), max(width - from.place.0, 0))
  claim from.down_to(bottom, width, labels)
    == from.down_to(from.place.1 + 1, width, labels).down_to(bottom, width, labels)

  next = from.with_run(width, labels)
  if from.has_fit and next.place.1 == from.place.1 { row_is_passed(next, bottom, width, labels) }
}
