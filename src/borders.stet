// Stores a matte as its borders, and then a name for each region that they enclose.
import ./arithmetic { Decoder, Encoder, Malformed }
import ./matte { Matte, RunWriter, Runs, Shape }
import ./palette { Finder, Palette }
import ./pieces { Division, Outline, Pieces, divide }
import ./recording { Recorder }
import ./regions { Regions }
import ./scanning { Survey }
import ./tracing
import ./walker { Walker }

pub fn encode(survey: Survey) -> List<u8> {
  Survey { picture, cracks, palette } = survey
  var encoder = Encoder.new()
  palette.write(edit encoder)
  var walker = Walker.new(cracks, picture.shape), recorder = Recorder.new(encoder)
  while not walker.is_done() { recorder.add(walker.next_batch(cracks, 8192)) }
  encoder = recorder.finish()

  places = cracks.places()
  var outlines = List<Outline>(), all_pieces = List<Pieces>()
  for strip in 0..picture.strips.size {
    Division { outline, pieces, .. } = divide(cracks, places, picture.shape, strip) catch _ {
      panic("a crack lies between unlike pixels")
    }

    outlines.push(outline)
    all_pieces.push(pieces)
  }

  var regions = Regions.join(outlines, palette.labels.size) catch _ {
    panic("a crack lies between unlike pixels")
  }

  finder = Finder.new(palette)
  size = picture.shape.pixel_size()
  for strip, runs in picture.strips {
    _ = regions.name_strip(strip, all_pieces[strip], (run, edit namer, guesses) => {
      index = finder.index_of(palette, runs.label(run, size))
      namer.write(edit encoder, index, guesses)
      index
    })
  }

  encoder.finish()
}

// A strip that's waiting for its pieces' names.
data Unnamed { pieces: Pieces, piece_of_run: List<u32>, lengths: RunWriter }

pub fn decode(input: [u8], shape: Shape) -> Matte fails Malformed {
  var decoder = Decoder.new(input)
  palette = Palette.read(edit decoder, shape)
  (outlines, all_unnamed) = read_borders(edit decoder, shape)

  var regions = Regions.join(outlines, palette.labels.size), strips = List<Runs>()
  size = shape.pixel_size()
  for unnamed in take all_unnamed {
    names = regions.name_strip(strips.size, unnamed.pieces, (_, edit namer, guesses) => {
      namer.read(edit decoder, guesses)
    })

    var writer = take unnamed.lengths
    for piece in unnamed.piece_of_run { writer.add_label(palette.labels[names[piece]], size) }
    strips.push(writer.finish())
  }

  decoder.finish()
  Matte { shape, strips }
}

fn read_borders(edit decoder: Decoder, shape: Shape) -> (List<Outline>, List<Unnamed>)
    fails Malformed {
  cracks = tracing.read(edit decoder, shape)
  places = cracks.places()
  var outlines = List<Outline>(), all_unnamed = List<Unnamed>()
  for strip in 0..shape.strip_count() {
    Division { outline, pieces, runs } = divide(cracks, places, shape, strip)
    var lengths = RunWriter.new(), start = 0
    for run in runs {
      lengths.add_length(run.end - start)
      start = if run.end == shape.width { 0 } else { run.end }
    }

    outlines.push(outline)
    all_unnamed.push(Unnamed { pieces, piece_of_run: runs.map(run => run.piece), lengths })
  }

  (outlines, all_unnamed)
}
