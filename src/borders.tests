import ./pictures { Grid, Sketch, art, draw }

fn comes_back(grid: Grid) -> Bool {
  survey = grid.survey()
  decode(encode_all(survey), grid.shape()) == survey.picture
}

test "the size of a batch doesn't change the result" (sketch: Sketch, batch_size: u8) {
  survey = sketch.grid().survey()
  expect encode_all(survey, 1 + Int(batch_size)) == encode_all(survey)
}

test "a picture comes back" (sketch: Sketch) { expect comes_back(sketch.grid()) }

test "holes, single pixels and corners come back" {
  expect comes_back(art(each("a", "abca", "a b b a", "aaaa aaaa")))
  expect comes_back(art("aaaaaaa abbbbba abaaaba abacaba abaaaba abbbbba aaaaaaa"))
  expect comes_back(art("baab aaaa aaaa baab"))
  expect comes_back(art("abab baba abab baba"))
  expect comes_back(art("aaaaa aabaa ababa aabaa aaaaa"))
  expect comes_back(art("aaaaa abbba ababa abbaa aaaaa"))
}

test "every picture of 3 by 3 with two labels, and of 3 by 2 with three, comes back" {
  (height, labels) = each((3, 2), (2, 3))
  for number in 0..labels.pow(3 * height) {
    expect comes_back(draw(3, height, (x, y) => number / labels.pow(3 * y + x) % labels))
  }
}
