// Codes a picture's cracks on several cores. The walk and the recording each have to go in order,
// so they pass batches along, with the forecasts made in between. Cores that are free meanwhile
// divide the strips into pieces, and code the row runs that the borders have to beat.
import parallel
import ./arithmetic { Encoder }
import ./cracks { Place }
import ./forecast { Forecast, forecast }
import ./pieces { Division, Outline, Pieces, divide }
import ./recording { Recorder }
import ./row_runs { RowCoder }
import ./scanning { Survey }
import ./walker { Batch, Walker }

pub const usual_batch_size = 4096
const max_batches = 8

// A forecast is several times the size of its batch, so one very long trail goes without.
const max_forecast_size = 16 * usual_batch_size

// A speckled strip's pieces are found again if they're needed, since row runs usually win there.
const max_kept_pieces = 4096

// With fewer tiles than this, starting threads takes longer than the work.
pub const min_tiles_for_threads = 256

pub data Traced { encoder: Encoder, outlines: List<Outline>, pieces: List<Pieces?> }

// Adds the cracks to the encoder. Returns none if the rival turns out to be smaller than they are.
pub fn trace_all(
  survey: Survey,
  places: [Place],
  take encoder: Encoder,
  edit rival: RowCoder?,
  batch_size: Size,
) -> Traced? {
  strip_count = survey.picture.strips.size
  var agenda = parallel.work_through(
    Agenda {
      walker: Walker.new(survey.cracks, survey.picture.shape),
      recorded_size: encoder.size(),
      recorder: Recorder.new(encoder),
      rival: rival.take(),
      strips: List.filled(strip_count, none),
    },
    at_once: if places.size < min_tiles_for_threads { 1 } else { 8 },
    next: (edit waiting) => waiting.next(),
    run: (take job) => run(job, survey, places, batch_size),
    finish: (edit waiting, take done) => waiting.finish(done),
  )

  has_lost = agenda.has_lost()
  rival = agenda.rival.take()
  if has_lost { return none }

  var outlines = List<Outline>(), all_pieces = List<Pieces?>()
  for strip in take agenda.strips {
    (outline, pieces) = take strip else panic("every strip has been divided")
    outlines.push(outline)
    all_pieces.push(pieces)
  }

  recorder = agenda.recorder.take() else panic("every job has ended")
  Traced { encoder: recorder.finish(), outlines, pieces: all_pieces }
}

pub fn divide_own(survey: Survey, places: [Place], strip: Int) -> Division {
  divide(survey.cracks, places, survey.picture.shape, strip) catch _ {
    panic("a crack lies between unlike pixels")
  }
}

data Ready { batch: Batch, outlooks: List<Forecast>? }

type Job =
  | walk(Walker)
  | forecast(number: Int, Batch)
  | record(Recorder, Ready)
  | code_rows(RowCoder)
  | divide(strip: Int)

type Done =
  | walked(Walker, Batch)
  | forecast(number: Int, Ready)
  | recorded(Recorder)
  | coded_rows(RowCoder)
  | divided(strip: Int, Outline, Pieces?)

fn run(take job: Job, survey: Survey, places: [Place], batch_size: Size) -> Done {
  match take job {
    :walk(given) => {
      var walker = given
      batch = walker.next_batch(survey.cracks, places, batch_size)
      :walked(walker, batch)
    }
    :forecast(number, batch) => {
      outlooks: List<Forecast>? = if batch.steps.size <= max_forecast_size {
        forecast(batch.steps)
      } else {
        none
      }

      :forecast(number, Ready { batch, outlooks })
    }
    :record(given, ready) => {
      var recorder = given
      recorder.add(ready.batch, ready.outlooks)
      :recorded(recorder)
    }
    :code_rows(given) => {
      var rival = given
      rival.add_strip(survey.picture, survey.palette)
      :coded_rows(rival)
    }
    :divide(strip) => {
      Division { outline, pieces, .. } = divide_own(survey, places, strip)
      :divided(strip, outline, if pieces.seeds.size <= max_kept_pieces { pieces } else { none })
    }
  }
}

// The walker, the recorder and the rival are none while a job has them.
type Agenda {
  walker: Walker?,
  recorder: Recorder?,
  rival: RowCoder?,
  recorded_size: Int,

  // Batches are numbered in the order of the walk.
  walked: Deque<Batch> = Deque(),
  next_to_forecast: Int = 0,
  ready: Deque<Ready?> = Deque(),  // those just before that one, with none for a forecast under way

  strips: List<(Outline, Pieces?)?>,
  next_strip: Size = 0,
}

fn Agenda.has_lost(self) -> Bool { @rival is some(rival) and rival.beats(@recorded_size) }

// The jobs that others wait for come first.
fn Agenda.next(edit self) -> Job? {
  if @has_lost() { return none }
  @next_recording() else @next_walk() else @next_forecast() else @next_rows() else @next_division()
}

fn Agenda.next_recording(edit self) -> Job? {
  if @recorder is none or @ready.is_empty() or @ready[0] is none { return none }
  :record(try @recorder.take(), try try @ready.pop_front())
}

fn Agenda.next_walk(edit self) -> Job? {
  if @walked.size + @ready.size >= max_batches or (try @walker).is_done() { return none }
  :walk(try @walker.take())
}

fn Agenda.next_forecast(edit self) -> Job? {
  batch = try @walked.pop_front()
  @ready.push_back(none)
  @next_to_forecast += 1
  :forecast(@next_to_forecast - 1, batch)
}

// The rival stays a little ahead, since the names are still to be added to the borders.
fn Agenda.next_rows(edit self) -> Job? {
  rival = try @rival
  if rival.is_done() or rival.size() > @recorded_size + @recorded_size / 4 { return none }
  :code_rows(try @rival.take())
}

fn Agenda.next_division(edit self) -> Job? {
  if @next_strip == @strips.size { return none }
  @next_strip += 1
  :divide(@next_strip - 1)
}

fn Agenda.finish(edit self, take done: Done) {
  match take done {
    :walked(walker, batch) => {
      @walker = walker
      @walked.push_back(batch)
    }
    :forecast(number, ready) => @ready[@ready.size - (@next_to_forecast - number)] = ready
    :recorded(recorder) => {
      @recorded_size = recorder.size()
      @recorder = recorder
    }
    :coded_rows(rival) => @rival = rival
    :divided(strip, outline, pieces) => @strips[strip] = (outline, pieces)
  }
}
