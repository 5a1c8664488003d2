// A proof can't tell whether real pictures meet what it requires, so this passes it some.
import ./comparison { Depth }
import ./pictures { Sketch, draw, survey_of }
import ./scanning { Survey }

// The claims are slow to test, so a picture is narrow, low or both.
type Format = small | tall | wide

fn scanned(sketch: Sketch, format: Format, depth: Depth) -> Survey {
  tested claim if succeeds { result.picture.is_whole(result.palette.labels) }
  tested claim if succeeds { are_labels_of(result.picture.shape, result.palette.labels) }

  small = sketch.grid()
  grid = match format {
    :small => draw(sketch.width, min(sketch.height, 6), (x, y) => small.at(x, y))
    :tall => draw(2, 65 + sketch.height, (x, y) => small.at(x % small.width, y % small.height))
    :wide => draw(300 + sketch.width, 1, (x, _) => small.at(max(x - 300, 0), 0))
  }

  survey_of(depth.shape(grid), depth.pixels(grid))
}

test "a scanned picture is whole" (sketch: Sketch, format: Format, depth: Depth) {
  set_time_limit(120s)
  Survey { picture, palette, .. } = scanned(sketch, format, depth)
  expect row_runs_come_back(picture, palette) == picture
}
