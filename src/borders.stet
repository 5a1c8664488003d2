// Stores a matte as its borders, and then a name for each region that they enclose.
import ./arithmetic { Decoder, Encoder, Malformed }
import ./cracks { CrackMap }
import ./matte { Layout, Matte, Shape }
import ./naming { Namer }
import ./palette { Palette }
import ./regions { Regions }
import ./recording { Recorder }
import ./tracing
import ./walker { Walker }

pub fn encode(picture: Matte, palette: Palette) -> List<u8> {
  cracks = CrackMap.of(picture)
  regions = Regions.find(picture.layout, cracks) catch _ {
    panic("a crack lies between unlike pixels")
  }

  var encoder = Encoder.new()
  palette.write(edit encoder)
  var walker = Walker.new(cracks, picture.shape), recorder = Recorder.new(encoder)
  while not walker.is_done() { recorder.add(walker.next_batch(cracks, 8192)) }
  encoder = recorder.finish()
  _ = name_regions(picture.layout, regions, palette, (run, edit namer, guesses) => {
    index = palette.index_of(picture.labels[run])
    namer.write(edit encoder, index, guesses)
    index
  })

  encoder.finish()
}

pub fn decode(input: [u8], shape: Shape) -> Matte fails Malformed {
  var decoder = Decoder.new(input)
  palette = Palette.read(edit decoder, shape)
  cracks = tracing.read(edit decoder, shape)
  layout = cracks.layout(shape)
  regions = Regions.find(layout, cracks)
  names = name_regions(layout, regions, palette, (_, edit namer, guesses) => {
    namer.read(edit decoder, guesses)
  })

  decoder.finish()
  Matte { shape, layout, labels: regions.of_run.map(region => palette.labels[names[region]]) }
}

// Returns each region's palette index. `code` is called for each region's first run, with a namer
// that has ruled out all of the neighbors that were named before it.
fn name_regions<E>(
  layout: Layout,
  regions: Regions,
  palette: Palette,
  code: fn(Int, edit Namer, [Int?]) -> Int fails E,
) -> List<Int> {
  var namer = Namer.new(palette.labels.size), names = List<Int>()
  for y in 0..layout.height() {
    layout.each_run(y, (run, start, end) => {
      region = regions.of_run[run]
      if region < names.size { return }
      regions.each_earlier_neighbor(region, neighbor => namer.rule_out(names[neighbor]))

      // A thin slanting line is a chain of regions that touch at their corners.
      up_left = layout.run_at(start - 1, y - 1).map(corner => names[regions.of_run[corner]])
      up_right = layout.run_at(end, y - 1).map(corner => names[regions.of_run[corner]])
      names.push(code(run, edit namer, [up_left, up_right, names.last()]))
    })
  }

  names
}
