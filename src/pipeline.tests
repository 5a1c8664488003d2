// In a test, `work_through` finishes each job before it takes the next. So these tests stand in for
// the cores, and finish the jobs in any order.
import random
import ./pictures { Poster, draw, noise }

// Returns the borders unless they're given up, and the rival.
fn trace_in_any_order(
  survey: Survey,
  take rival: RowCoder?,
  batch_size: Size,
  seed: Int,
) -> (Traced?, RowCoder?) {
  places = survey.cracks.places()
  var agenda = Agenda.new(survey, Encoder.new(), rival)
  var running = List<Job>(), rng = random.new(seed)
  loop {
    while running.size < max_jobs and agenda.next() is some(job) { running.push(job) }
    if running.is_empty() { break }

    // The latest jobs are favored, so that an early one can fall far behind.
    job = running.remove(max(rng.below(running.size), rng.below(running.size)))
    agenda.finish(run(job, survey, places, batch_size))
  }

  var returned: RowCoder? = none
  traced: Traced? = agenda.close(edit returned) catch GivenUp(_) { none }
  (traced, returned)
}

fn expect_same_as_in_order(survey: Survey, batch_size: Size, seed: Int) {
  Survey { picture, cracks, palette } = survey
  var no_rival: RowCoder? = none
  in_order = trace_all(survey, cracks.places(), Encoder.new(), edit no_rival, usual_batch_size)
  expect trace_in_any_order(survey, none, batch_size, seed).0 == in_order

  fresh = RowCoder.new(picture, palette)
  runs = row_runs.encode_all(picture, palette)
  (traced, rival) = trace_in_any_order(survey, fresh, batch_size, seed)
  expect rival?.finish(picture, palette, Int.max_value()) == runs
  match traced {
    some(borders) => expect borders == in_order
    none => expect runs.size < in_order.encoder.size()
  }
}

test "the order in which jobs finish changes nothing" (poster: Poster, batch_size: u8, seed: u16) {
  set_time_limit(120s)
  expect_same_as_in_order(poster.grid().survey(), 1 + Int(batch_size), seed)
}

test "in any order, speckle's borders are given up and a drawing's are kept" (seed: u16) {
  set_time_limit(120s)
  is_speckle = each(true, false)
  grid = if is_speckle {
    noise(24, 150, labels: 2, seed)
  } else {
    draw(60, 150, (x, y) => (x * x + y * y) / 2000 % 3)
  }

  survey = grid.survey()
  expect_same_as_in_order(survey, 50, seed)
  rival = RowCoder.new(survey.picture, survey.palette)
  expect (trace_in_any_order(survey, rival, 50, seed).0 is none) == is_speckle
}
