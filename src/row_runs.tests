import ./pictures { Sketch, noise }

fn encoded(picture: Matte) -> List<u8> {
  encode(picture, Palette.of(picture.labels), Int.max_value()) else panic("there's no limit")
}

test "a picture comes back" (sketch: Sketch) {
  picture = sketch.grid().matte()
  expect decode(encoded(picture), picture.shape) == picture
}

test "noise takes little more than the bits that it holds" {
  expect encoded(noise(100, 80, labels: 2).matte()).size < 1000 + 40
  expect encoded(noise(100, 80, labels: 256).matte()).size < 8000 + 200
}

test "it gives up only when the result is over the limit" (sketch: Sketch) {
  picture = sketch.grid().matte()
  bytes = encoded(picture)
  expect encode(picture, Palette.of(picture.labels), bytes.size) == bytes
  expect encode(picture, Palette.of(picture.labels), bytes.size - 1) is none
}
