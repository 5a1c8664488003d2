// Forged files, whose checksums are right, of pictures with several strips and many tiles. Each has
// to be refused or read just as the plain version does.
import crc
import leb128
import random
import ./arithmetic { Encoder, certain, code }
import ./comparison { decompressed, plainly_decompressed }
import ./container { Method, encode_by }
import ./cracks { CrackMap, Direction, Vertex }
import ./matte { Shape }
import ./palette { Palette }
import ./pictures { Banner, Grid, Poster, draw }
import ./recording { Completer, Drafter }
import ./walker { Walker }

type Original = poster(Poster) | banner(Banner)

fn Original.grid(self) -> Grid {
  match self {
    :poster(poster) => poster.grid()
    :banner(banner) => banner.grid()
  }
}

// Returns whether the file was read.
fn expect_same_verdict(method: Method, shape: Shape, body: [u8]) -> Bool {
  var file = concat(["FCB", [1, u8(Int(method)), 1]])
  for number in [shape.width, shape.height, shape.max_sample] { leb128.put(edit file, u64(number)) }
  file.extend(body)
  file.put_le32(crc.crc32(0, file))

  pixels = decompressed(file)
  expect pixels == plainly_decompressed(file)
  if pixels is some(all) { expect all.size == shape.area() }
  pixels is not none
}

test "a body with a wrong byte, or a missing end" (original: Original, method: Method, seed: u16) {
  set_time_limit(120s)
  grid = original.grid()
  var body = encode_by(method, grid.survey()).bytes, rng = random.new(seed)
  expect expect_same_verdict(method, grid.shape(), body)

  // The names come last, and damage there isn't noticed until the strips have been joined.
  place = body.size - 1 - rng.below(1 + rng.below(body.size))
  _ = expect_same_verdict(method, grid.shape(), body[..place])
  body[place] = u8(rng.below(256))
  _ = expect_same_verdict(method, grid.shape(), body)
}

type Nudge = Int where -65 <= it <= 65

test "a body under the wrong size" (
  original: Original,
  method: Method,
  wider: Nudge,
  taller: Nudge,
) {
  set_time_limit(120s)
  grid = original.grid()
  (width, height) = each((grid.width + wider, grid.height), (grid.width, grid.height + taller))
  shape = Shape { ..grid.shape(), width: max(width, 1), height: max(height, 1) }
  _ = expect_same_verdict(method, shape, encode_by(method, grid.survey()).bytes)
}

// Stores cracks that needn't be any picture's, and then any bits for the names. A wrong byte
// seldom gets this far, since the borders after it run into a dead end.
fn forged_borders(cracks: CrackMap, shape: Shape, labels: Int, names: [Bool]) -> List<u8> {
  var encoder = Encoder.new()
  Palette.of(List.filled_by(labels, label => label)).write(edit encoder)

  var walker = Walker.new(cracks, shape), drafter = Drafter.new(), completer = Completer.new()
  while not walker.is_done() {
    batch = walker.next_batch(cracks, cracks.places(), 1000)
    completer.complete(drafter.draft(batch, none)).play(edit encoder)
  }

  drafter.end_networks(edit encoder)
  for bit in names { _ = code(edit encoder, bit, certain / 2) }
  encoder.finish()
}

// Cuts from one border to the next, or to the frame. That may leave one region on both sides.
fn add_cut(edit cracks: CrackMap, shape: Shape, inside: Vertex, direction: Direction) {
  for way in [direction, direction.opposite()] {
    var at = inside
    loop {
      next = at.step(way)
      has_arrived =
        cracks.exits(next) != 0 or not (0 < next.x < shape.width and 0 < next.y < shape.height)
      cracks.add_crack(at, way)
      if has_arrived { break }
      at = next
    }
  }
}

type Few = Int where 0 <= it <= 4

test "borders that aren't a picture's" (original: Original, cuts: Few, spare: Few, seed: u16) {
  set_time_limit(120s)
  grid = original.grid()
  if grid.width == 1 or grid.height == 1 { return }

  var cracks = grid.survey().cracks, rng = random.new(seed)
  for _ in 0..cuts {
    inside = Vertex { x: 1 + rng.below(grid.width - 1), y: 1 + rng.below(grid.height - 1) }
    add_cut(edit cracks, grid.shape(), inside, Direction.all[rng.below(4)])
  }

  names = List.filled_by(rng.below(1 << rng.below(14)), _ => rng.below(2) == 1)
  body = forged_borders(cracks, grid.shape(), labels: 1 + spare, names)
  _ = expect_same_verdict(:borders, grid.shape(), body)
}

test "a cut from the frame to an island is refused, in whichever of many strips it lies" {
  set_time_limit(120s)
  grid = draw(5, 8300, (x, y) => Int(x == 2 and 0 < y < 8299))
  var cracks = grid.survey().cracks

  // With two labels, the names take no bits but the first region's.
  expect expect_same_verdict(
    :borders,
    grid.shape(),
    forged_borders(cracks, grid.shape(), 2, [true]),
  )
  add_cut(edit cracks, grid.shape(), Vertex { x: 1, y: each(1, 63, 64, 65, 4096, 8299) }, :east)
  body = forged_borders(cracks, grid.shape(), 2, [true])
  expect not expect_same_verdict(:borders, grid.shape(), body)
}
