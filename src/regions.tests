import ./arithmetic { Encoder }
import ./cracks { CrackMap, CrackRow, Direction, Place, Vertex, band_height, tile_width }
import ./matte { Shape }
import ./pictures { Grid, Poster, art, draw, runs_of }
import ./pieces { Division, divide }

fn divisions_of(cracks: CrackMap, shape: Shape) -> List<Division> {
  List.filled_by(shape.strip_count(), strip => divide(cracks, cracks.places(), shape, strip))
}

// Names each region with its own number. Returns each run's region, and the names that were ruled
// out for each region.
fn regions_of(cracks: CrackMap, shape: Shape) -> (List<Int>, List<Set<Int>>) {
  divisions = divisions_of(cracks, shape)
  var regions = Regions.join(divisions.map(division => division.outline), shape.area())
  var of_run = List<Int>(), ruled_out = List<Set<Int>>(), encoder = Encoder.new()
  for strip, division in divisions {
    names = regions.name_strip(strip, division.pieces, (_, edit namer, guesses) => {
      region = ruled_out.size
      ruled_out.push(
        Set.of(List.filled_by(region, name => name).filter(name => not namer.allows(name)))
      )
      namer.write(edit encoder, region, guesses)
      region
    })

    of_run.extend(division.runs.map(run => Int(names[run.piece])))
  }

  (of_run, ruled_out)
}

fn regions_of_runs(grid: Grid) -> List<Int> { regions_of(grid.survey().cracks, grid.shape()).0 }

test "each region is named once, and its earlier neighbors are ruled out" (poster: Poster) {
  set_time_limit(120s)
  grid = each(poster.sketch.grid(), poster.grid())
  survey = grid.survey()
  (of_run, ruled_out) = regions_of(survey.cracks, grid.shape())
  flooded = grid.flood()

  var of_pixel = List<Int>()
  for run, (length, _) in runs_of(survey.picture) { of_pixel.grow_by(length, of_run[run]) }
  expect of_pixel == flooded

  var expected = List.filled(Set.of(flooded).size, Set<Int>())
  for i, region in flooded {
    for j in grid.beside(i) {
      if flooded[j] < region { expected[region].add(flooded[j]) }
    }
  }

  expect ruled_out == expected
}

test "a hole is a region, a corner joins nothing, and arms that meet lower down are one" {
  expect regions_of_runs(art("aaa aba aaa")) == [0, 0, 1, 0, 0]
  expect regions_of_runs(art("ab ba")) == [0, 1, 2, 3]
  expect regions_of_runs(art("aba aba aaa")) == [0, 1, 0, 0, 1, 0, 0]
}

test "a crack through the middle of a region is malformed" {
  // Each of these joins the frame to the island. A tall island's two sides meet in another strip.
  (from, direction) =
    each((Vertex { x: 1, y: 0 }, Direction.south), (Vertex { x: 0, y: 1 }, Direction.east))
  height = each(3, 200)
  grid = draw(3, height, (x, y) => Int(x == 1 and 0 < y < height - 1))
  var cracks = grid.survey().cracks
  cracks.add_crack(from, direction)
  expect regions_of(cracks, grid.shape()) fails Malformed {}
}

// Straight borders cost almost nothing, so a small file can describe these stripes. Here every
// place has the same tile, to save a gigabyte.
test "a strip with more runs than can be numbered is malformed" {
  set_time_limit(120s)
  shape = Shape { width: 1 << 27, height: band_height, channels: :gray, max_sample: 255 }
  var cracks = CrackMap.new(shape)
  stripes = [CrackRow { east: 0, south: u64.max_value() }; band_height]
  number = u32(cracks.add_tile(Vertex { x: 0, y: 0 }, stripes))
  places = List.filled_by(1 << 21, i => Place { number, left: u32(i * tile_width), top: 0 })
  expect divide(cracks, places, shape, 0) fails Malformed {}
}
