import ./container
import ./pictures { Grid, Poster, art, draw, noise, pixels_of, survey_of }

// The patch, even if it isn't worth coding.
fn any_patch(before: Grid, after: Grid) -> Patch { cut(before.survey().picture, after.survey()) }

// Each word is a row, and a dot is a clear pixel.
fn Patch.art(self) -> Text {
  var text = ""
  for i, pixel in pixels_of(@survey.picture).chunks(6).list() {
    if i > 0 and i % @survey.picture.shape.width == 0 { text.push(' ') }
    text.push_char(if pixel[5] == @clear { '.' } else { Char(pixel[5]) })
  }

  text
}

// Counts them from the pixels.
fn count_cracks(survey: Survey) -> Int {
  (shape, bytes) = (survey.picture.shape, pixels_of(survey.picture))
  pixels = bytes.chunks(shape.pixel_size()).list()
  var count = 0
  for i, pixel in pixels {
    count += Int(i % shape.width > 0 and pixel != pixels[i - 1])
    count += Int(i >= shape.width and pixel != pixels[i - shape.width])
  }

  count
}

// The second drawing is the first, with part of another poster over it.
data Pair { set: Poster, cel: Poster }

fn Pair.grids(self) -> (Grid, Grid) {
  (set, cel) = (@set.grid(), @cel.grid())
  after = draw(set.width, set.height, (x, y) => {
    if x < cel.width and y < cel.height and cel.at(x, y) > 0 { cel.at(x, y) } else { set.at(x, y) }
  })

  (set, after)
}

test "a patch turns one drawing into the next" (pair: Pair) {
  (before, after) = pair.grids()
  patch = any_patch(before, after)
  expect apply(before.survey().picture, patch.survey.picture, patch.clear) == after.survey().picture
}

test "a patch is coded just as a picture of its pixels would be" (pair: Pair) {
  (before, after) = pair.grids()
  survey = any_patch(before, after).survey
  scanned = survey_of(survey.picture.shape, pixels_of(survey.picture))
  expect survey.picture == scanned.picture and survey.cracks.count() == scanned.cracks.count()
  expect container.compress(survey) == container.compress(scanned)
}

test "a patch's cracks and a drawing's are counted exactly" (pair: Pair) {
  (before, after) = pair.grids()
  for survey in [after.survey(), any_patch(before, after).survey] {
    expect survey.cracks.count() == count_cracks(survey)
  }
}

test "the set is left clear, and a character that has moved is painted whole" {
  before = art("ababaaaaaa ababaXXXaa ababaXXXaa ababaaaaaa")
  after = art("ababaaaaaa ababaaaaaa ababaaXXXa ababaaXXXa")
  expect between(before.survey().picture, after.survey())?.art()
    == "....aaaaaa ....aaaaaa ....aaXXXa ....aaXXXa"
}

test "that's so even if the character has one of the set's labels" {
  before = art("ababaaaaaa abababbbaa abababbbaa ababaaaaaa")
  after = art("ababaaaaaa ababaaaaaa ababaabbba ababaabbba")
  expect any_patch(before, after).art() == "....aaaaaa ....aaaaaa ....aabbba ....aabbba"
}

test "there's a clear label even if the changes use all 256" {
  before = noise(256, 8, labels: 256)
  after = draw(256, 8, (x, y) => if y == 0 { x } else { before.at(x, y) })
  patch = any_patch(before, after)
  expect patch.clear == 256
  expect apply(before.survey().picture, patch.survey.picture, 256) == after.survey().picture

  // With another label as the clear one, 256 would have to go in a pixel of one byte.
  expect apply(before.survey().picture, patch.survey.picture, 257) fails Malformed {}
}

test "no patch is coded if everything has changed" {
  after = noise(64, 64, 9, seed: 2)
  whole = container.encode(after.survey())
  expect not any_patch(noise(64, 64, 9), after).is_promising(after.survey(), whole)
}
