// Codes a picture's cracks on several cores. Batches of steps are walked, forecast, drafted,
// completed and played into the encoder. Each of those but the forecast has to take them in order,
// so they're passed along a line. Cores that are free meanwhile divide the strips into pieces, and
// code the row runs that the borders have to beat.
import parallel
import ./arithmetic { Encoder }
import ./cracks { Place }
import ./forecast { Forecast, forecast }
import ./pieces { Division, Outline, Pieces, divide }
import ./recording { Completer, Draft, Drafter, Tape }
import ./row_runs { RowCoder }
import ./scanning { Survey }
import ./walker { Batch, Walker }

pub const usual_batch_size = 8192
const max_batches = 8
const max_jobs = 8

// A forecast is several times the size of its batch, so one very long trail goes without.
const max_forecast_size = 8 * usual_batch_size

// A speckled strip's pieces are found again if they're needed, since row runs usually win there.
const max_kept_pieces = 4096

// With fewer tiles than this, starting threads takes longer than the work.
pub const min_tiles_for_threads = 256

pub data Traced { encoder: Encoder, outlines: List<Outline>, kept: List<Pieces?> }

// The borders weren't finished.
pub data GivenUp { so_far: Encoder }

// Whether all of the row runs take fewer bytes than a part of the borders does.
pub spec fn GivenUp.has_lost_to(self, rival: RowCoder?) -> Bool {
  rival is some(rows) and rows.is_done() and rows.size() < @so_far.size()
}

// Adds the cracks to the encoder, unless the rival turns out to be smaller than they are.
pub fn trace_all(
  survey: Survey,
  places: [Place],
  take encoder: Encoder,
  edit rival: RowCoder?,
  batch_size: Size,
) -> Traced fails GivenUp {
  proved require survey.cracks.has_places(places)
  claim if fails borders { borders.has_lost_to(rival) }
  claim if succeeds { result.outlines.size == result.kept.size }

  agenda = parallel.work_through(
    Agenda.new(survey, encoder, rival.take()),
    at_once: if places.size < min_tiles_for_threads { 1 } else { max_jobs },
    next: (edit waiting) => waiting.next(),
    run: (take job) => run(job, survey, places, batch_size),
    finish: (edit waiting, take done) => waiting.finish(done),
  )

  agenda.close(edit rival)
}

pub fn divide_own(survey: Survey, places: [Place], strip: Int) -> Division {
  proved require survey.cracks.has_places(places)

  divide(survey.cracks, places, survey.picture.shape, strip) catch _ {
    panic("a crack lies between unlike pixels")
  }
}

data Ready { batch: Batch, outlooks: List<Forecast>? }

type Job =
  | walk(Walker)
  | forecast(number: Int, Batch)
  | draft(Box<Drafter>, Ready)
  | complete(Box<Completer>, Draft)
  | play(Encoder, Tape)
  | code_rows(RowCoder)
  | divide(strip: Int)

type Done =
  | walked(Walker, Batch)
  | forecast(number: Int, Ready)
  | drafted(Box<Drafter>, Draft)
  | completed(Box<Completer>, Tape)
  | played(Encoder)
  | coded_rows(RowCoder)
  | divided(strip: Int, Outline, Pieces?)

fn run(take job: Job, survey: Survey, places: [Place], batch_size: Size) -> Done {
  proved require survey.cracks.has_places(places)

  match take job {
    :walk(given) => {
      var walker = given
      batch = walker.next_batch(survey.cracks, places, batch_size)
      :walked(walker, batch)
    }
    :forecast(number, batch) => {
      outlooks: List<Forecast>? = if batch.steps.size <= max_forecast_size {
        forecast(batch.steps)
      } else {
        none
      }

      :forecast(number, Ready { batch, outlooks })
    }
    :draft(given, ready) => {
      var drafter = given
      draft = drafter.value.draft(ready.batch, ready.outlooks)
      :drafted(drafter, draft)
    }
    :complete(given, draft) => {
      var completer = given
      tape = completer.value.complete(draft)
      :completed(completer, tape)
    }
    :play(given, tape) => {
      var encoder = given
      tape.play(edit encoder)
      :played(encoder)
    }
    :code_rows(given) => {
      var rival = given
      rival.add_strip(survey.picture, survey.palette)
      :coded_rows(rival)
    }
    :divide(strip) => {
      Division { outline, pieces, .. } = divide_own(survey, places, strip)
      :divided(strip, outline, if pieces.seeds.size <= max_kept_pieces { pieces } else { none })
    }
  }
}

// A worker and what's waiting for it. The worker is none while a job has it.
type Stage<W, T> { worker: W?, waiting: Deque<T> = Deque() }

fn Stage.next(edit self) -> (W, T)? {
  if @worker is none or @waiting.is_empty() { return none }
  (try @worker.take(), try @waiting.pop_front())
}

type Agenda {
  walker: Walker?,
  walked: Deque<Batch> = Deque(),

  // The forecasts that have begun and haven't been passed on. The last has this number, less one.
  forecasts: Deque<Ready?> = Deque(),
  forecast_count: Int = 0,

  drafting: Stage<Box<Drafter>, Ready>,
  completing: Stage<Box<Completer>, Draft>,
  playing: Stage<Encoder, Tape>,
  batch_count: Int = 0,  // those that have been walked, and not played
  coded_size: Int,

  rival: RowCoder?,
  strips: List<(Outline, Pieces?)?>,
  next_strip: Size = 0,
}
  claim if @playing.worker is some(encoder) { encoder.size() == @coded_size }

fn Agenda.new(survey: Survey, take encoder: Encoder, take rival: RowCoder?) -> Agenda {
  Agenda {
    walker: Walker.new(survey.cracks, survey.picture.shape),
    drafting: Stage { worker: Box.of(Drafter.new()) },
    completing: Stage { worker: Box.of(Completer.new()) },
    coded_size: encoder.size(),
    playing: Stage { worker: encoder },
    rival,
    strips: List.filled(survey.picture.strips.size, none),
  }
}

fn Agenda.has_lost(self) -> Bool { @rival is some(rival) and rival.beats(@coded_size) }

// The slowest stages come first.
fn Agenda.next(edit self) -> Job? {
  if @has_lost() { return none }
  if @batch_count < max_batches and @walker is some(walker) and not walker.is_done() {
    return :walk(try @walker.take())
  }

  if @drafting.next() is some((drafter, ready)) { return :draft(drafter, ready) }
  if @completing.next() is some((completer, draft)) { return :complete(completer, draft) }
  if @playing.next() is some((encoder, tape)) { return :play(encoder, tape) }
  @next_forecast() else @next_rows() else @next_division()
}

fn Agenda.next_forecast(edit self) -> Job? {
  batch = try @walked.pop_front()
  @forecasts.push_back(none)
  @forecast_count += 1
  :forecast(@forecast_count - 1, batch)
}

// The rival stays a little ahead, since the names are still to be added to the borders.
fn Agenda.next_rows(edit self) -> Job? {
  rival = try @rival
  if rival.is_done() or rival.size() > @coded_size + @coded_size / 8 { return none }
  :code_rows(try @rival.take())
}

fn Agenda.next_division(edit self) -> Job? {
  if @next_strip == @strips.size { return none }
  @next_strip += 1
  :divide(@next_strip - 1)
}

fn Agenda.finish(edit self, take done: Done) {
  match take done {
    :walked(walker, batch) => {
      @walker = walker
      @walked.push_back(batch)
      @batch_count += 1
    }
    :forecast(number, ready) => {
      @forecasts[@forecasts.size - (@forecast_count - number)] = ready
      while not @forecasts.is_empty() and @forecasts[0].take() is some(next) {
        @drafting.waiting.push_back(next)
        _ = @forecasts.pop_front()
      }
    }
    :drafted(drafter, draft) => {
      @drafting.worker = drafter
      @completing.waiting.push_back(draft)
    }
    :completed(completer, tape) => {
      @completing.worker = completer
      @playing.waiting.push_back(tape)
    }
    :played(encoder) => {
      @coded_size = encoder.size()
      @playing.worker = encoder
      @batch_count -= 1
    }
    :coded_rows(rival) => @rival = rival
    :divided(strip, outline, pieces) => @strips[strip] = (outline, pieces)
  }
}

// This comes after the last job, and gives the rival back.
fn Agenda.close(take self, edit rival: RowCoder?) -> Traced fails GivenUp {
  claim if fails borders { borders.has_lost_to(rival) }
  claim if succeeds { result.outlines.size == result.kept.size }

  has_lost = @has_lost()
  rival = @rival.take()
  (some(drafter), some(played)) =
    (@drafting.worker.take(), @playing.worker.take()) else panic("every job has ended")
  if has_lost { fail GivenUp { so_far: played } }

  var outlines = List<Outline>(), all_pieces = List<Pieces?>()
  for strip in take @strips {
    (outline, pieces) = take strip else panic("every strip has been divided")
    outlines.push(outline)
    all_pieces.push(pieces)
  }

  var finished = played
  drafter.value.end_networks(edit finished)
  Traced { encoder: finished, outlines, kept: all_pieces }
}
