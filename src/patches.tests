import ./container
import ./pictures { Grid, Poster, art, draw, noise, pixels_of, survey_of }

// The patch, even if it isn't worth coding.
fn any_patch(before: Grid, after: Grid) -> Patch {
  (picture, survey) = (before.survey().picture, after.survey())
  finder = Finder.new(survey.palette)
  cut(picture, survey, finder, Census.of(picture, survey, finder))
}

// Each word is a row, and a dot is a clear pixel.
fn Patch.art(self) -> Text {
  var text = ""
  for i, pixel in pixels_of(@picture).chunks(6).list() {
    if i > 0 and i % @picture.shape.width == 0 { text.push(' ') }
    text.push_char(if pixel[5] == @clear { '.' } else { Char(pixel[5]) })
  }

  text
}

fn count_cracks(survey: Survey) -> Int {
  survey.cracks.tiles.sum(tile => tile.sum(row => row.east.count_ones() + row.south.count_ones()))
}

// The second drawing is the first, with part of another poster over it.
data Pair { set: Poster, cel: Poster }

fn Pair.grids(self) -> (Grid, Grid) {
  (set, cel) = (@set.grid(), @cel.grid())
  after = draw(set.width, set.height, (x, y) => {
    if x < cel.width and y < cel.height and cel.at(x, y) > 0 { cel.at(x, y) } else { set.at(x, y) }
  })

  (set, after)
}

test "a patch turns one drawing into the next" (pair: Pair) {
  (before, after) = pair.grids()
  patch = any_patch(before, after)
  expect apply(before.survey().picture, patch.picture, patch.clear) == after.survey().picture
}

test "a patch is coded just as a picture of its pixels would be" (pair: Pair) {
  (before, after) = pair.grids()
  survey = any_patch(before, after).survey()
  scanned = survey_of(survey.picture.shape, pixels_of(survey.picture))
  expect survey.picture == scanned.picture and count_cracks(survey) == count_cracks(scanned)
  expect container.compress(survey) == container.compress(scanned)
}

test "the census has the drawing's cracks, and at least the patch's" (pair: Pair) {
  (before, after) = pair.grids()
  survey = after.survey()
  census = Census.of(before.survey().picture, survey, Finder.new(survey.palette))
  expect census.in_drawing == count_cracks(survey)
  expect census.most_in_patch() >= count_cracks(any_patch(before, after).survey())
}

test "the set is left clear, and a character that has moved is painted whole" {
  before = art("ababaaaaaa ababaXXXaa ababaXXXaa ababaaaaaa")
  after = art("ababaaaaaa ababaaaaaa ababaaXXXa ababaaXXXa")
  expect between(before.survey().picture, after.survey())?.art()
    == ".......... .....aaa.. .....aXXX. ......XXX."
}

test "there's a clear label even if the changes use all 256" {
  before = noise(256, 8, labels: 256)
  after = draw(256, 8, (x, y) => if y == 0 { x } else { before.at(x, y) })
  patch = any_patch(before, after)
  expect patch.clear == 256
  expect apply(before.survey().picture, patch.picture, 256) == after.survey().picture

  // With another label as the clear one, 256 would have to go in a pixel of one byte.
  expect apply(before.survey().picture, patch.picture, 257) fails Malformed {}
}

test "no patch is made if everything has changed" {
  expect between(noise(64, 64, 9).survey().picture, noise(64, 64, 9, seed: 2).survey()) is none
}
