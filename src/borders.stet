// Stores a matte as its borders, and then a name for each region that they enclose.
import parallel
import ./arithmetic { Decoder, Encoder, Malformed }
import ./counts { count_is_full }
import ./cracks { CrackMap, Place }
import ./matte { Matte, RunWriter, Runs, Shape }
import ./palette { Finder, Palette }
import ./pieces { Division, Outline, Pieces, divide, fits_strip }
import ./pipeline {
  GivenUp, Traced, divide_own, min_tiles_for_threads, trace_all, usual_batch_size,
}
import ./regions { Regions, do_outlines_meet }
import ./row_runs { RowCoder }
import ./scanning { Survey }
import ./tracing

// Gives up as soon as it's clear that the rival's row runs are smaller.
pub fn encode(
  survey: Survey,
  edit rival: RowCoder?,
  batch_size: Size = usual_batch_size,
) -> List<u8> fails GivenUp {
  // The borders are only given up once they have really lost.
  claim if fails borders { borders.has_lost_to(rival) }

  Survey { picture, cracks, palette } = survey
  places = cracks.places()
  var start = Encoder.new()
  palette.write(edit start)
  var Traced { encoder, outlines, kept } = trace_all(survey, places, start, edit rival, batch_size)
  var regions = Regions.join(outlines, palette.labels.size) catch _ {
    panic("a crack lies between unlike pixels")
  }

  finder = Finder.new(palette)
  size = picture.shape.pixel_size()
  for strip, runs in picture.strips {
    if rival is some(rows) and rows.beats(encoder.size()) { fail GivenUp { so_far: encoder } }

    pieces = kept[strip].take() else divide_own(survey, places, strip).pieces
    _ = regions.name_strip(strip, pieces, (run, edit namer, guesses) => {
      index = finder.index_of(palette, runs.label(run, size))
      namer.write(edit encoder, index, guesses)
      index
    })
  }

  encoder.finish()
}

// With no rival, it never gives up.
pub fn encode_all(survey: Survey, batch_size: Size = usual_batch_size) -> List<u8> {
  var rival: RowCoder? = none
  encode(survey, edit rival, batch_size) catch GivenUp(_) { panic("there's no rival") }
}

// A strip that's waiting for its pieces' names.
data Unnamed { pieces: Pieces, piece_of_run: List<u32>, lengths: RunWriter }

spec fn Unnamed.is_sound(self) -> Bool {
  @piece_of_run.size == @lengths.count()
    and every piece in @piece_of_run { piece < @pieces.seeds.size }
}

pub fn decode(input: [u8], shape: Shape) -> Matte fails Malformed {
  claim never panics except [count_is_full]
  claim if succeeds { result.shape == shape and result.can_be_painted() }

  var decoder = Decoder.new(input)
  palette = Palette.read(edit decoder, shape)
  (outlines, all_unnamed) = divide_all(tracing.read(edit decoder, shape), shape)

  var regions = Regions.join(outlines, palette.labels.size), strips = List<Runs>()
  size = shape.pixel_size()
  for strip, unnamed in take all_unnamed {
    names = regions.name_strip(strip, unnamed.pieces, (_, edit namer, guesses) => {
      namer.read(edit decoder, guesses)
    })

    labels = names.map(name => palette.labels[name])
    strips.push((take unnamed.lengths).finish_with(size, run => labels[unnamed.piece_of_run[run]]))
  }

  decoder.finish()
  Matte { shape, strips }
}

fn divide_all(take cracks: CrackMap, shape: Shape) -> (List<Outline>, List<Unnamed>)
    fails Malformed {
  claim never panics
  claim if succeeds {
    result.0.size == result.1.size == shape.strip_count()
      and do_outlines_meet(result.0)
      and every unnamed in result.1 { unnamed.is_sound() }
  }

  places = cracks.places()
  count = shape.strip_count()
  divided = if places.size < min_tiles_for_threads {
    List.filled_by(count, strip => unnamed_strip(cracks, places, shape, strip))
  } else {
    parallel.filled_by(count, strip => unnamed_strip(cracks, places, shape, strip))
  }

  var outlines = List<Outline>(), all_unnamed = List<Unnamed>()
  spec all = divided
  prove every strip, (outline, unnamed) in all {
    fits_strip(outline, cracks, places, shape, strip) and unnamed.is_sound()
  }

  for strip, (outline, unnamed) in take divided {
    invariant outlines.size == strip == all_unnamed.size
    invariant every done in 0..strip {
      identical(outlines[done], all[done].0) and all_unnamed[done].is_sound()
    }

    outlines.push(outline)
    all_unnamed.push(unnamed)
  }

  (outlines, all_unnamed)
}

fn unnamed_strip(cracks: CrackMap, places: [Place], shape: Shape, strip: Int) -> (Outline, Unnamed)
    fails Malformed {
  proved require cracks.has_places(places), 0 <= strip < shape.strip_count()
  claim never panics
  claim if succeeds {
    fits_strip(result.0, cracks, places, shape, strip) and result.1.is_sound()
  }

  Division { outline, pieces, runs } = divide(cracks, places, shape, strip)
  var lengths = RunWriter.new(), start = 0
  for done, run in runs {
    invariant lengths.count() == done, start >= 0

    if run.end < start { fail Malformed {} }
    lengths.add_length(run.end - start)
    start = if run.end == shape.width { 0 } else { run.end }
  }

  (outline, Unnamed { pieces, piece_of_run: runs.map(run => run.piece), lengths })
}
