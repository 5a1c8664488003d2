import ./pictures { Poster, Sketch, noise }
import ./scanning { Survey }

fn encode_within(survey: Survey, max_size: Int) -> List<u8>? {
  RowCoder.new(survey.picture, survey.palette).finish(survey.picture, survey.palette, max_size)
}

fn encoded(survey: Survey) -> List<u8> { encode_all(survey.picture, survey.palette) }

test "a picture comes back" (poster: Poster) {
  survey = each(poster.sketch.grid(), poster.grid()).survey()
  expect decode(encoded(survey), survey.picture.shape) == survey.picture
}

test "noise takes little more than the bits that it holds" {
  expect encoded(noise(100, 80, labels: 2).survey()).size < 1000 + 40
  expect encoded(noise(100, 80, labels: 256).survey()).size < 8000 + 200
}

test "it gives up only when the result is over the limit" (sketch: Sketch) {
  survey = sketch.grid().survey()
  bytes = encoded(survey)
  expect encode_within(survey, bytes.size) == bytes
  expect encode_within(survey, bytes.size - 1) is none
}
