// Joins the runs of one strip into pieces. A piece is a region, or a part of one that's joined to
// the rest outside the strip. Runs that touch only at a corner aren't joined, and aren't neighbors.
//
// The last row of the strip above is taken in too, so that every crack lies inside some strip.
// Pieces are numbered in the order of their first pixels, so those that reach that row come first.
part specs/pieces

import ./arithmetic { Malformed }
import ./cracks {
  CrackMap, Direction, Place, Vertex, band_at, band_height, band_is_found, band_of, tile_is_listed,
}
import ./matte { Matte, Shape, Side, strip_height }

// Two pieces with a crack between them.
pub data Link { earlier: u32, later: u32 }

// What a strip has to say about regions that may go on outside it.
pub type Outline {
  // the pieces that it's about, in order. The rest refers to this list.
  pub readonly shared: List<u32>,
  pub readonly above: List<u32>,  // one for each run of the row above the strip
  pub readonly below: List<u32>,  // one for each run of its last row
  pub readonly links: List<Link>,
}
  claim @shared.size <= no_piece
  claim every node in @above { node < @shared.size }
  claim every node in @below { node < @shared.size }
  claim every link in @links { link.earlier < @shared.size and link.later < @shared.size }

// A piece's first run, and the pieces that touch that run's top corners.
pub data Seed { run: u32, up_left: u32, up_right: u32 }

pub const no_piece = u32.max_value()

// What's needed to name a strip's pieces, apart from its outline.
pub type Pieces {
  pub readonly seeds: List<Seed>,

  // Each piece's earlier neighbors, if it's a whole region. Some may be listed twice.
  first_neighbors: List<Size>,
  neighbors: List<u32>,
}
  claim @seeds.size <= no_piece, @first_neighbors.size == @seeds.size + 1
  claim every piece, seed in @seeds {
    seed.has_earlier_corners(piece)
      and @first_neighbors[piece] <= @first_neighbors[piece + 1] <= @neighbors.size
      and every k in @first_neighbors[piece]..@first_neighbors[piece + 1] { @neighbors[k] < piece }
  }

pub inline fn Pieces.earlier_neighbors(self, piece: Int) -> [u32] {
  proved require 0 <= piece < @seeds.size
  claim every neighbor in result { neighbor < piece }

  @neighbors[@first_neighbors[piece]..@first_neighbors[piece + 1]]
}

// A run's piece, and the column after its last pixel.
pub data Run { piece: u32, end: u32 }

pub data Division { outline: Outline, pieces: Pieces, runs: List<Run> }

// Runs are numbered in 32 bits. With this many in a strip, there's still room for the row above.
pub const max_strip_runs = 1 << 31

pub fn is_too_busy(picture: Matte, max_runs: Size = max_strip_runs) -> Bool {
  picture.strips.any(runs => runs.count() > max_runs)
}

// Fails if a crack has the same piece on both sides, which is never so of a picture's own cracks,
// or if there are too many runs to number.
pub fn divide(cracks: CrackMap, places: [Place], shape: Shape, strip: Int) -> Division
    fails Malformed {
  require 0 <= strip < shape.strip_count()
  proved require cracks.has_places(places)
  claim never panics
  claim if succeeds {
    fits_strip(result.outline, cracks, places, shape, strip)
      and every run in result.runs { run.piece < result.pieces.seeds.size }
  }

  (top, bottom) = shape.rows_of(strip)
  first = max(top - 1, 0)
  run_count = count_runs(cracks, places, first, bottom)
  if run_count > no_piece { fail Malformed {} }

  var joiner = Joiner.new(run_count)
  proof more_rows_have_more_runs(cracks, places, first, first + 1, bottom)
  joiner.add_first_row(cracks, band_of(places, first), first, shape.width)
  above_count = if top == 0 { 0 } else { joiner.next_row }
  if top == 0 { joiner.link_first_row() }

  for y in first + 1..bottom {
    invariant joiner.next_row == runs_in_rows(cracks, places, first, y)
    invariant joiner.next_row - joiner.last_row == runs_in_row(cracks, places, y - 1)

    proof band_is_found(cracks, places, y)
    proof more_rows_have_more_runs(cracks, places, first, y + 1, bottom)
    proof row_stays_under(cracks, places, y)
    joiner.add_row(cracks, band_of(places, y), y, shape.width)
  }

  joiner.finish(above_count)
}

simd fn count_runs(cracks: CrackMap, places: [Place], top: Int, bottom: Int) -> Int {
  proved require cracks.has_places(places), 0 <= top < bottom < 1 << 31, bottom - top <= 100
  claim never panics
  claim result == runs_in_rows(cracks, places, top, bottom)

  var count = bottom - top, y = top
  while y < bottom {
    invariant top <= y <= bottom, count == runs_in_rows(cracks, places, top, y) + bottom - y
    invariant count <= 100 + (y - top) * (1 << 38)

    row = y % band_height
    end = min(band_height, row + bottom - y)
    band = band_of(places, y)
    spec before = count
    proof band_is_found(cracks, places, y)
    proof band_adds_its_rows(cracks, places, top, y, end - row)
    for i, place in band {
      invariant count == before + souths_in_rows(cracks, band[..i], row, end)

      proof tile_adds_its_rows(cracks, band, i, row, end)
      for k, own in cracks.tiles[place.number][row..end] {
        invariant count
          == before
            + souths_in_rows(cracks, band[..i], row, end)
            + souths_in_rows(cracks, [place], row, row + k)

        count += own.south.count_ones()
      }
    }

    y += end - row
  }

  count
}

// A run that isn't joined to the row above starts a draft of a piece. Drafts that meet lower down
// are merged, in a union-find where no draft's parent comes after it.
type Joiner {
  runs: List<Run>,
  last_row: Size = 0,  // the first run of the row that was added last
  next_row: Size = 0,
  parents: List<u32> = [],
  seeds: List<Seed> = [],

  // Pairs of runs with a crack between them. It's enough to have one for each border between two
  // junctions, and a border that doesn't leave a junction to the west, east or south lies along the
  // top of a draft's first run.
  cracked: List<Link> = [],
}

fn Joiner.new(run_count: Size) -> Joiner {
  Joiner { runs: List.filled(run_count, Run { piece: 0, end: 0 }) }
}

// The seed's corners are runs for now.
inline fn Joiner.new_draft(edit self, seed: Seed) -> u32 {
  draft = u32(@parents.size)
  @parents.push(draft)
  @seeds.push(seed)
  draft
}

fn Joiner.add_first_row(edit self, cracks: CrackMap, band: [Place], y: Int, width: Side) {
  proved require cracks.has_band(band), y >= 0, @is_between_rows(), @next_row == 0
  proved require souths(cracks, band, y % band_height) < @runs.size
  claim never panics
  claim @is_between_rows(), @runs.size == old @runs.size, @last_row == 0
  claim @next_row == 1 + souths(cracks, band, y % band_height)

  for i, place in band {
    invariant @is_between_rows(), @runs.size == old @runs.size, @last_row == 0
    invariant @next_row == souths(cracks, band[..i], y % band_height)

    var south = cracks.tiles[place.number][y % band_height].south
    spec end = souths(cracks, band[..i + 1], y % band_height)
    prove end < @runs.size
    while south != 0 {
      invariant @is_between_rows(), @runs.size == old @runs.size, @last_row == 0
      invariant @next_row + south.count_ones() == end

      @add_first_run(place.left + south.trailing_zeros())
      south &= south - 1
    }
  }

  @add_first_run(width)
}

fn Joiner.add_first_run(edit self, end: Int) {
  proved require @is_between_rows(), @next_row < @runs.size, 0 <= end < 1 << 32
  claim never panics
  claim @is_between_rows(), @runs.size == old @runs.size, @next_row == old @next_row + 1

  piece = @new_draft(Seed { run: u32(@next_row), up_left: no_piece, up_right: no_piece })
  @runs[@next_row] = Run { piece, end: u32(end) }
  @next_row += 1
}

fn Joiner.link_first_row(edit self) {
  proved require @is_between_rows()
  claim never panics
  claim @is_between_rows()

  for run in 1..@next_row { @separate(run - 1, run) }
}

inline fn Joiner.separate(edit self, earlier: Int, later: Int) {
  @cracked.push(Link { earlier: u32(earlier), later: u32(later) })
}

// Visits each column where a run begins, in this row or the one above.
simd fn Joiner.add_row(edit self, cracks: CrackMap, band: [Place], y: Int, width: Side) {
  proved require cracks.has_band(band), 0 < y < 1 << 31, @is_between_rows()
  proved require @next_row + souths(cracks, band, y % band_height) < @runs.size
  proved require @last_row + norths(cracks, band, y) < @next_row
  claim never panics
  claim @is_between_rows(), @runs.size == old @runs.size, @last_row == old @next_row
  claim @next_row == @last_row + 1 + souths(cracks, band, y % band_height)

  var above = u32(@last_row), run = u32(@next_row), up_left = no_piece, has_west_exit = u64(0)
  var draft = if Direction.east.is_in(cracks.exits(Vertex { x: 0, y })) {
    no_piece
  } else {
    @runs[above].piece
  }

  row = y & (band_height - 1)
  for i, place in band {
    invariant @is_sound(run), @parents.size <= run, @runs.size == old @runs.size
    invariant draft == no_piece or draft < @parents.size, up_left == no_piece or up_left < @next_row
    invariant run == @next_row + souths(cracks, band[..i], row),
      above == @last_row + norths(cracks, band[..i], y)

    tile = cracks.tiles[place.number]
    (east, south) = (tile[row].east, tile[row].south)
    north = if row > 0 {
      tile[row - 1].south
    } else {
      cracks.tiles[cracks.tile_number(Vertex { x: place.left, y: y - 1 })][band_height - 1].south
    }

    west = (east <<% 1) | has_west_exit
    has_west_exit = east >> 63
    junctions = (north & south & (east | west)) | (east & west & (north | south))
    var columns = north | south
    spec last_run = @next_row + souths(cracks, band[..i + 1], row)
    spec last_above = @last_row + norths(cracks, band[..i + 1], y)
    proof tile_adds_its_row(cracks, band, i, y)
    prove row == y % band_height
    prove last_run == run + south.count_ones() and last_run < @runs.size
    prove last_above == above + north.count_ones() and last_above < @next_row
    prove south & columns == south and north & columns == north
    while columns != 0 {
      invariant @is_sound(run), @parents.size <= run, @runs.size == old @runs.size
      invariant draft == no_piece or draft < @parents.size,
        up_left == no_piece or up_left < @next_row
      invariant run + (south & columns).count_ones() == last_run
      invariant above + (north & columns).count_ones() == last_above

      proof {
        lowest_is_dropped(south, columns)
        lowest_is_dropped(north, columns)
      }

      column = columns.trailing_zeros() & 63
      (ends_above, ends_here) = (bit(north, column), bit(south, column))
      if bit(junctions, column) == 1 {
        if bit(west, column) == 1 { @separate(above, run) }
        if bit(east, column) == 1 { @separate(above + ends_above, run + ends_here) }
        if ends_here == 1 { @separate(run, run + 1) }
      }

      if draft & (0 -% ends_here) == no_piece {
        draft = @new_draft(Seed { run, up_left, up_right: above + ends_above })
        @separate(above, run)
      }

      // This is written again, unless the run ends here.
      @runs[run] = Run { piece: draft, end: place.left | u32(column) }

      // These masks do the work of branches, which would seldom be predicted.
      prove up_left ^ ((up_left ^ above) & (0 -% ends_here))
        == if ends_here == 1 { above } else { up_left }
      up_left ^= (up_left ^ above) & (0 -% ends_here)
      (above, run) = (above + ends_above, run + ends_here)
      own = draft | (0 -% ends_here)
      joined = @runs[above].piece | (0 -% bit(east, column))
      if max(own, joined) != no_piece { merge(edit @parents, own, joined) }
      draft = min(own, joined)
      columns &= columns - 1
    }
  }

  if draft == no_piece {
    draft = @new_draft(Seed { run, up_left, up_right: no_piece })
    @separate(above, run)
  }

  @runs[run] = Run { piece: draft, end: u32(width) }
  (@last_row, @next_row) = (@next_row, Int(run) + 1)
}

inline fn bit(word: u64, column: Int) -> u32 { u32((word >> column) & 1) }

inline fn merge(edit parents: [u32], one: u32, other: u32) {
  proved require is_forest(parents), one < parents.size, other < parents.size
  claim is_forest(parents)

  (a, b) = (find_root(edit parents, one), find_root(edit parents, other))
  parents[max(a, b)] = min(a, b)
}

inline fn find_root(edit parents: [u32], draft: u32) -> u32 {
  proved require is_forest(parents), draft < parents.size
  claim is_forest(parents), result <= draft

  var at = draft
  while parents[at] != at {
    parents[at] = parents[parents[at]]
    at = parents[at]
  }

  at
}

// The first `above_count` runs are in the row above the strip.
fn Joiner.finish(take self, above_count: Size) -> Division fails Malformed {
  proved require @is_between_rows(), @next_row == @runs.size, above_count <= @runs.size
  claim never panics
  claim if succeeds {
    result.outline.above.size == above_count
      and result.outline.below.size == old @next_row - old @last_row
      and every run in result.runs { run.piece < result.pieces.seeds.size }
  }

  spec drafted = @runs
  Joiner { runs, last_row, parents, seeds, cracked, .. } = take self
  var pieces_of = parents, all_runs = runs, piece_seeds = seeds, links = cracked

  // Each parent is replaced by a piece's number, before any later draft looks at it.
  var count = 0
  for draft in 0..pieces_of.size {
    invariant every done in 0..draft { pieces_of[done] < count }

    invariant every piece in 0..count {
      is_in_earlier(piece_seeds[piece].up_left, drafted, pieces_of[..draft], piece)
        and is_in_earlier(piece_seeds[piece].up_right, drafted, pieces_of[..draft], piece)
    }

    is_root = pieces_of[draft] == draft
    pieces_of[draft] = if is_root { u32(count) } else { pieces_of[pieces_of[draft]] }
    piece_seeds[count] = piece_seeds[draft]
    count += Int(is_root)
  }

  piece_seeds.truncate(count)
  for edit run in all_runs { run.piece = pieces_of[run.piece] }

  // A corner's draft is older than the seed's, so its piece is named first.
  prove every piece, seed in piece_seeds {
    is_earlier(seed.up_left, all_runs, piece) and is_earlier(seed.up_right, all_runs, piece)
  }

  for edit seed in piece_seeds {
    if seed.up_left != no_piece { seed.up_left = all_runs[seed.up_left].piece }
    if seed.up_right != no_piece { seed.up_right = all_runs[seed.up_right].piece }
    seed.run = if seed.run < above_count { no_piece } else { seed.run - u32(above_count) }
  }

  for edit link in links {
    (a, b) = (all_runs[link.earlier].piece, all_runs[link.later].piece)
    if a == b { fail Malformed {} }
    link = Link { earlier: min(a, b), later: max(a, b) }
  }

  pieces = group_neighbors(piece_seeds, links)
  outline = outline_of(pieces, all_runs[..above_count], all_runs[last_row..])
  all_runs.remove_range(0, above_count)
  Division { outline, pieces, runs: all_runs }
}

fn group_neighbors(take seeds: List<Seed>, links: [Link]) -> Pieces {
  proved require seeds.size <= no_piece,
    every piece, seed in seeds { seed.has_earlier_corners(piece) }
  proved require every link in links { link.earlier < link.later < seeds.size }
  claim never panics
  claim result.seeds.size == old seeds.size

  var first_neighbors = List.filled(seeds.size + 1, Size(0)), total: Size = 0
  for link in links { first_neighbors[link.later] += 1 }
  for next, edit first in first_neighbors {
    invariant total == links_up_to(links, next - 1)
    invariant every piece, own in first_neighbors {
      own == if piece < next { links_up_to(links, piece) } else { links_of(links, piece) }
    }

    total += first
    first = total
  }

  var neighbors = List.filled(links.size, u32(0))
  for i, link in links {
    invariant every piece, first in first_neighbors {
      first == links_up_to(links, piece) - links_of(links[..i], piece)
    }

    invariant every k, neighbor in neighbors { links_up_to(links, neighbor) <= k }

    proof links_add_up(links, link.later)
    prove links_of(links[..i], link.later) < links_of(links, link.later)
    first_neighbors[link.later] -= 1
    neighbors[first_neighbors[link.later]] = link.earlier
  }

  // Each piece's neighbors now begin where those of the earlier pieces end.
  prove every piece, first in first_neighbors { first == links_up_to(links, piece - 1) }
  Pieces { seeds, first_neighbors, neighbors }
}

// A piece that touches the top or the bottom may turn out to be earlier than its neighbors here, so
// its links have to wait until the strips are joined.
fn outline_of(pieces: Pieces, above: [Run], below: [Run]) -> Outline {
  proved require every run in above { run.piece < pieces.seeds.size }
  proved require every run in below { run.piece < pieces.seeds.size }
  claim never panics
  claim result.above.size == above.size, result.below.size == below.size

  var is_open = List.filled(pieces.seeds.size, false), links = List<Link>()
  for i, run in above {
    invariant is_open.size == pieces.seeds.size, every done in above[..i] { is_open[done.piece] }

    is_open[run.piece] = true
  }

  for i, run in below {
    invariant is_open.size == pieces.seeds.size, every done in above { is_open[done.piece] }
    invariant every done in below[..i] { is_open[done.piece] }

    is_open[run.piece] = true
  }

  // This has the last piece that each was linked to, and later its place among the shared ones.
  var marks = List.filled(pieces.seeds.size, no_piece)
  for piece, open in is_open {
    invariant marks.size == is_open.size,
      every other in 0..piece { not is_open[other] or marks[other] != no_piece }
    invariant every link in links {
      is_marked(marks, link.earlier) and is_marked(marks, link.later)
    }

    if not open { continue }
    marks[piece] = u32(piece)
    for neighbor in pieces.earlier_neighbors(piece) {
      invariant marks.size == is_open.size,
        every other in 0..=piece { not is_open[other] or marks[other] != no_piece }
      invariant every link in links {
        is_marked(marks, link.earlier) and is_marked(marks, link.later)
      }

      if marks[neighbor] != piece { links.push(Link { earlier: neighbor, later: u32(piece) }) }
      marks[neighbor] = u32(piece)
    }
  }

  var shared = List<u32>()
  spec marked = marks
  for piece, edit mark in marks {
    invariant shared.size <= piece
    invariant every other, own in marks {
      if other < piece {
        marked[other] == no_piece or own < shared.size
      } else {
        own == marked[other]
      }
    }

    if mark == no_piece { continue }
    mark = u32(shared.size)
    shared.push(u32(piece))
  }

  prove every run in above { marks[run.piece] < shared.size }
  prove every run in below { marks[run.piece] < shared.size }
  Outline {
    shared,
    above: above.map(run => marks[run.piece]),
    below: below.map(run => marks[run.piece]),
    links: links.map(link => Link { earlier: marks[link.earlier], later: marks[link.later] }),
  }
}
