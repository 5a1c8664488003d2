// Why no cracks, however they were made, lead a Joiner outside its lists.
part of pieces

spec fn south_bits(cracks: CrackMap, place: Place, row: Int) -> Int {
  claim 0 <= result <= 64

  if place.number < cracks.tiles.size and 0 <= row < band_height {
    cracks.tiles[place.number][row].south.count_ones()
  } else {
    0
  }
}

// The same for the row above row y, which may be in another tile.
spec fn north_bits(cracks: CrackMap, place: Place, y: Int) -> Int {
  require 0 < y < 1 << 31
  claim 0 <= result <= 64

  if y % band_height > 0 { return south_bits(cracks, place, y % band_height - 1) }
  cracks.tiles[cracks.number_at(place.left, y - 1)][band_height - 1].south.count_ones()
}

spec fn souths(cracks: CrackMap, band: [Place], row: Int) -> Int {
  claim 0 <= result <= 64 * band.size

  band.sum(place => south_bits(cracks, place, row))
}

spec fn norths(cracks: CrackMap, band: [Place], y: Int) -> Int {
  require 0 < y < 1 << 31
  claim result >= 0

  band.sum(place => north_bits(cracks, place, y))
}

spec fn runs_in_row(cracks: CrackMap, places: [Place], y: Int) -> Int {
  claim result >= 1

  1 + souths(cracks, band_at(places, y), y % band_height)
}

// Whether it has all the runs of the strip's last row, and of the row above the strip.
pub spec fn fits_strip(
  outline: Outline,
  cracks: CrackMap,
  places: [Place],
  shape: Shape,
  strip: Int,
) -> Bool {
  (top, bottom) = (strip * strip_height, min((strip + 1) * strip_height, shape.height))
  (strip == 0 or outline.above.size == runs_in_row(cracks, places, top - 1))
    and outline.below.size == runs_in_row(cracks, places, bottom - 1)
}

spec fn runs_in_rows(cracks: CrackMap, places: [Place], top: Int, bottom: Int) -> Int {
  decreases max(bottom - top, 0)
  claim result >= max(bottom - top, 0)

  if bottom <= top { return 0 }
  runs_in_rows(cracks, places, top, bottom - 1) + runs_in_row(cracks, places, bottom - 1)
}

spec fn souths_in_rows(cracks: CrackMap, band: [Place], top: Int, bottom: Int) -> Int {
  decreases max(bottom - top, 0)
  claim 0 <= result <= 64 * band.size * max(bottom - top, 0)

  if bottom <= top {
    0
  } else {
    souths_in_rows(cracks, band, top, bottom - 1) + souths(cracks, band, bottom - 1)
  }
}

proof fn tile_adds_its_row(cracks: CrackMap, band: [Place], i: Int, y: Int) {
  require 0 <= i < band.size, 0 < y < 1 << 31

  spec row = y % band_height
  claim souths(cracks, band[..i], row) + south_bits(cracks, band[i], row)
    == souths(cracks, band[..i + 1], row)
    <= souths(cracks, band, row)
  claim norths(cracks, band[..i], y) + north_bits(cracks, band[i], y)
    == norths(cracks, band[..i + 1], y)
    <= norths(cracks, band, y)
}

proof fn more_rows_have_more_runs(
  cracks: CrackMap,
  places: [Place],
  top: Int,
  y: Int,
  bottom: Int,
) {
  require top <= y <= bottom
  decreases bottom - y
  claim runs_in_rows(cracks, places, top, y) <= runs_in_rows(cracks, places, top, bottom)

  if y < bottom { more_rows_have_more_runs(cracks, places, top, y, bottom - 1) }
}

// Runs are counted a tile at a time, and joined a row at a time.
proof fn tile_adds_its_rows(cracks: CrackMap, band: [Place], i: Int, top: Int, bottom: Int) {
  require 0 <= i < band.size, top <= bottom
  decreases bottom - top
  claim souths_in_rows(cracks, band[..i + 1], top, bottom)
    == souths_in_rows(cracks, band[..i], top, bottom)
      + souths_in_rows(cracks, [band[i]], top, bottom)

  if top < bottom { tile_adds_its_rows(cracks, band, i, top, bottom - 1) }
}

proof fn band_adds_its_rows(cracks: CrackMap, places: [Place], top: Int, y: Int, count: Int) {
  require 0 <= top <= y, 0 <= count <= band_height - y % band_height
  decreases count
  claim runs_in_rows(cracks, places, top, y + count)
    == runs_in_rows(cracks, places, top, y)
      + count
      + souths_in_rows(cracks, band_at(places, y), y % band_height, y % band_height + count)

  if count > 0 { band_adds_its_rows(cracks, places, top, y, count - 1) }
}

// Whether the cracks that come down to the place are those of one of these tiles.
spec fn is_below(cracks: CrackMap, place: Place, upper: [Place], y: Int) -> Bool {
  require 0 < y < 1 << 31

  north_bits(cracks, place, y) == 0 or any other in upper {
    other.left == place.left
      and south_bits(cracks, other, (y - 1) % band_height) == north_bits(cracks, place, y)
  }
}

proof fn norths_are_souths(cracks: CrackMap, band: [Place], upper: [Place], y: Int) {
  require 0 < y < 1 << 31, cracks.has_band(band), cracks.has_band(upper)
  require every place in band { is_below(cracks, place, upper, y) }
  decreases band.size
  claim norths(cracks, band, y) <= souths(cracks, upper, (y - 1) % band_height)

  if band.last() is some(last) {
    rest = band[..band.size - 1]
    if north_bits(cracks, last, y) > 0
        and upper.find_where(other => other.left == last.left) is some(i) {
      norths_are_souths(cracks, rest, upper[..i], y)
    } else {
      norths_are_souths(cracks, rest, upper, y)
    }
  }
}

// A row doesn't pass the end of the one above it.
proof fn row_stays_under(cracks: CrackMap, places: [Place], y: Int) {
  require cracks.has_places(places), 0 < y < 1 << 31
  claim norths(cracks, band_at(places, y), y) < runs_in_row(cracks, places, y - 1)

  band_is_found(cracks, places, y)
  prove every place in band_at(places, y) {
    is_below(cracks, place, band_at(places, y - 1), y)
  } by {
    tile_is_listed(cracks, places, place, y - 1)
  }

  norths_are_souths(cracks, band_at(places, y), band_at(places, y - 1), y)
}

proof fn lowest_is_dropped(word: u64, columns: u64) {
  require columns != 0
  claim (word & columns).count_ones()
    == (word & (columns & (columns -% 1))).count_ones()
      + Int((word >> columns.trailing_zeros()) & 1) by bits
}

// Whether the corner's run is in a draft that's earlier than this one.
spec fn is_earlier(corner: u32, runs: [Run], draft: Int) -> Bool {
  corner == no_piece or (corner < runs.size and runs[corner].piece < draft)
}

// The same, once the first drafts have been numbered as pieces.
spec fn is_in_earlier(corner: u32, runs: [Run], pieces_of: [u32], piece: Int) -> Bool {
  is_earlier(corner, runs, pieces_of.size)
    and (corner == no_piece or pieces_of[runs[corner].piece] < piece)
}

spec fn is_marked(marks: [u32], piece: u32) -> Bool {
  piece < marks.size and marks[piece] != no_piece
}

spec fn is_forest(parents: [u32]) -> Bool {
  every draft, parent in parents { parent <= draft }
}

// Whether all is in range, when this many runs have been added.
spec fn Joiner.is_sound(self, added: Int) -> Bool {
  @last_row <= @next_row <= added <= @runs.size <= no_piece
    and @seeds.size == @parents.size
    and is_forest(@parents)
    and (every run in 0..added { @runs[run].piece < @parents.size })
    and (every link in @cracked { link.earlier < @runs.size and link.later < @runs.size })
    and every draft, seed in @seeds {
      is_earlier(seed.up_left, @runs[..@next_row], draft)
        and is_earlier(seed.up_right, @runs[..@next_row], draft)
    }
}

spec fn Joiner.is_between_rows(self) -> Bool { @is_sound(@next_row) and @parents.size <= @next_row }

spec fn Seed.has_earlier_corners(self, piece: Int) -> Bool {
  (@up_left == no_piece or @up_left < piece) and (@up_right == no_piece or @up_right < piece)
}

// How many of the links have a later piece that's no later than this one.
spec fn links_up_to(links: [Link], piece: Int) -> Int {
  claim 0 <= result <= links.size

  links.count(link => link.later <= piece)
}

spec fn links_of(links: [Link], piece: Int) -> Int {
  claim 0 <= result <= links.size

  links.count(link => link.later == piece)
}

proof fn links_add_up(links: [Link], piece: Int) {
  about links_up_to(links, piece), links_of(links, piece)
  claim links_up_to(links, piece) == links_up_to(links, piece - 1) + links_of(links, piece)
}

proof fn links_rise(links: [Link], piece: Int, other: Int) {
  about links_up_to(links, piece), links_up_to(links, other)
  claim if piece <= other { links_up_to(links, piece) <= links_up_to(links, other) }
}
