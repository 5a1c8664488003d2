// Stores a matte as its borders, and then a name for each region that they enclose.
import parallel
import ./arithmetic { Decoder, Encoder, Malformed }
import ./cracks { CrackMap, Place }
import ./matte { Matte, RunWriter, Runs, Shape }
import ./palette { Finder, Palette }
import ./pieces { Division, Outline, Pieces, divide }
import ./pipeline { GivenUp, divide_own, min_tiles_for_threads, trace_all, usual_batch_size }
import ./regions { Regions }
import ./row_runs { RowCoder }
import ./scanning { Survey }
import ./tracing

// Gives up as soon as it's clear that the rival's row runs are smaller.
pub fn encode(
  survey: Survey,
  edit rival: RowCoder?,
  batch_size: Size = usual_batch_size,
) -> List<u8> fails GivenUp {
  // The borders are only given up once they have really lost.
  claim if fails borders { borders.has_lost_to(rival) }

  Survey { picture, cracks, palette } = survey
  places = cracks.places()
  var start = Encoder.new()
  palette.write(edit start)
  var traced = trace_all(survey, places, start, edit rival, batch_size)
  var regions = Regions.join(take traced.outlines, palette.labels.size) catch _ {
    panic("a crack lies between unlike pixels")
  }

  finder = Finder.new(palette)
  size = picture.shape.pixel_size()
  for strip, runs in picture.strips {
    if rival is some(rows) and rows.beats(traced.encoder.size()) {
      fail GivenUp { so_far: take traced.encoder }
    }

    pieces = traced.pieces[strip].take() else divide_own(survey, places, strip).pieces
    _ = regions.name_strip(strip, pieces, (run, edit namer, guesses) => {
      index = finder.index_of(palette, runs.label(run, size))
      namer.write(edit traced.encoder, index, guesses)
      index
    })
  }

  (take traced.encoder).finish()
}

// A strip that's waiting for its pieces' names.
data Unnamed { pieces: Pieces, piece_of_run: List<u32>, lengths: RunWriter }

pub fn decode(input: [u8], shape: Shape) -> Matte fails Malformed {
  var decoder = Decoder.new(input)
  palette = Palette.read(edit decoder, shape)
  (outlines, all_unnamed) = read_borders(edit decoder, shape)

  var regions = Regions.join(outlines, palette.labels.size), strips = List<Runs>()
  size = shape.pixel_size()
  for unnamed in take all_unnamed {
    names = regions.name_strip(strips.size, unnamed.pieces, (_, edit namer, guesses) => {
      namer.read(edit decoder, guesses)
    })

    labels = names.map(name => palette.labels[name])
    strips.push((take unnamed.lengths).finish_with(size, run => labels[unnamed.piece_of_run[run]]))
  }

  decoder.finish()
  Matte { shape, strips }
}

fn read_borders(edit decoder: Decoder, shape: Shape) -> (List<Outline>, List<Unnamed>)
    fails Malformed {
  cracks = tracing.read(edit decoder, shape)
  places = cracks.places()
  count = shape.strip_count()
  divided = if places.size < min_tiles_for_threads {
    List.filled_by(count, strip => unnamed_strip(cracks, places, shape, strip))
  } else {
    parallel.filled_by(count, strip => unnamed_strip(cracks, places, shape, strip))
  }

  var outlines = List<Outline>(), all_unnamed = List<Unnamed>()
  for (outline, unnamed) in take divided {
    outlines.push(outline)
    all_unnamed.push(unnamed)
  }

  (outlines, all_unnamed)
}

fn unnamed_strip(cracks: CrackMap, places: [Place], shape: Shape, strip: Int) -> (Outline, Unnamed)
    fails Malformed {
  proved require cracks.has_places(places)

  Division { outline, pieces, runs } = divide(cracks, places, shape, strip)
  var lengths = RunWriter.new(), start = 0
  for run in runs {
    lengths.add_length(run.end - start)
    start = if run.end == shape.width { 0 } else { run.end }
  }

  (outline, Unnamed { pieces, piece_of_run: runs.map(run => run.piece), lengths })
}
