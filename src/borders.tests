import ./pictures { Grid, Sketch, art, draw }

fn encoded(picture: Matte) -> List<u8> { encode(picture, Palette.of(picture.labels)) }

fn comes_back(grid: Grid) -> Bool {
  picture = grid.matte()
  decode(encoded(picture), picture.shape) == picture
}

test "a picture comes back" (sketch: Sketch) { expect comes_back(sketch.grid()) }

test "holes, single pixels and corners come back" {
  expect comes_back(art(each("a", "abca", "a b b a", "aaaa aaaa")))
  expect comes_back(art("aaaaaaa abbbbba abaaaba abacaba abaaaba abbbbba aaaaaaa"))
  expect comes_back(art("baab aaaa aaaa baab"))
  expect comes_back(art("abab baba abab baba"))
  expect comes_back(art("aaaaa aabaa ababa aabaa aaaaa"))
  expect comes_back(art("aaaaa abbba ababa abbaa aaaaa"))
}

test "every picture of 3 by 3 with two labels, and of 3 by 2 with three, comes back" {
  (height, labels) = each((3, 2), (2, 3))
  for number in 0..labels.pow(3 * height) {
    expect comes_back(draw(3, height, (x, y) => number / labels.pow(3 * y + x) % labels))
  }
}

test "each region is named once, and its earlier neighbors are ruled out" (sketch: Sketch) {
  grid = sketch.grid()
  picture = grid.matte()
  palette = Palette.of(picture.labels)
  flooded = grid.flood()

  var expected = List.filled(Set.of(flooded).size, Set.of(picture.labels))
  for i, region in flooded {
    for j in grid.beside(i) {
      if flooded[j] < region { expected[region].retain(label => label != grid.pixels[j]) }
    }
  }

  var encoder = Encoder.new(), choices = List<Set<matte.Label>>()
  regions = Regions.find(picture.layout, CrackMap.of(picture))
  _ = name_regions(picture.layout, regions, palette, (run, edit namer, guesses) => {
    choices.push(Set.of(palette.labels.filter(label => namer.allows(palette.index_of(label)))))
    index = palette.index_of(picture.labels[run])
    namer.write(edit encoder, index, guesses)
    index
  })

  expect choices == expected
}
