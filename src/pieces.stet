// Joins the runs of one strip into pieces. A piece is a region, or a part of one that's joined to
// the rest outside the strip. Runs that touch only at a corner aren't joined, and aren't neighbors.
//
// The last row of the strip above is taken in too, so that every crack lies inside some strip.
// Pieces are numbered in the order of their first pixels, so those that reach that row come first.
import ./arithmetic { Malformed }
import ./cracks { CrackMap, Direction, Place, Vertex, band_height, band_of }
import ./matte { Shape }

// Two pieces with a crack between them.
pub data Link { earlier: u32, later: u32 }

// What a strip has to say about regions that may go on outside it.
pub data Outline {
  shared: List<u32>,  // the pieces that it's about, in order. The rest refers to this list.
  above: List<u32>,   // one for each run of the row above the strip
  below: List<u32>,   // one for each run of its last row
  links: List<Link>,
}

// A piece's first run, and the pieces that touch that run's top corners.
pub data Seed { run: u32, up_left: u32, up_right: u32 }

pub const no_piece = u32.max_value()

// What's needed to name a strip's pieces, apart from its outline.
pub type Pieces {
  pub readonly seeds: List<Seed>,

  // Each piece's earlier neighbors, if it's a whole region. Some may be listed twice.
  first_neighbors: List<Size>,
  neighbors: List<u32>,
}

pub inline fn Pieces.earlier_neighbors(self, piece: Int) -> [u32] {
  @neighbors[@first_neighbors[piece]..@first_neighbors[piece + 1]]
}

// A run's piece, and the column after its last pixel.
pub data Run { piece: u32, end: u32 }

pub data Division { outline: Outline, pieces: Pieces, runs: List<Run> }

// Runs are numbered in 32 bits. With this many in a strip, there's still room for the row above.
pub const max_strip_runs = 1 << 31

// Fails if a crack has the same piece on both sides, which is never so of a picture's own cracks,
// or if there are too many runs to number.
pub fn divide(cracks: CrackMap, places: [Place], shape: Shape, strip: Int) -> Division
    fails Malformed {
  (top, bottom) = shape.rows_of(strip)
  first = max(top - 1, 0)
  run_count = count_runs(cracks, places, first, bottom)
  if run_count > no_piece { fail Malformed {} }

  var joiner = Joiner.new(run_count)
  joiner.add_first_row(cracks, band_of(places, first), first, shape.width)
  above_count = if top == 0 { 0 } else { joiner.next_row }
  if top == 0 { joiner.link_first_row() }

  for y in first + 1..bottom { joiner.add_row(cracks, band_of(places, y), y, shape.width) }
  joiner.finish(above_count)
}

simd fn count_runs(cracks: CrackMap, places: [Place], top: Int, bottom: Int) -> Size {
  var count = bottom - top, y = top
  while y < bottom {
    row = y % band_height
    end = min(band_height, row + bottom - y)
    for place in band_of(places, y) {
      for own in cracks.tiles[place.number][row..end] { count += own.south.count_ones() }
    }

    y += end - row
  }

  count
}

// A run that isn't joined to the row above starts a draft of a piece. Drafts that meet lower down
// are merged, in a union-find where no draft's parent comes after it.
type Joiner {
  runs: List<Run>,
  last_row: Size = 0,  // the first run of the row that was added last
  next_row: Size = 0,
  parents: List<u32> = [],
  seeds: List<Seed> = [],

  // Pairs of runs with a crack between them. It's enough to have one for each border between two
  // junctions, and a border that doesn't leave a junction to the west, east or south lies along the
  // top of a draft's first run.
  cracked: List<Link> = [],
}

fn Joiner.new(run_count: Size) -> Joiner {
  Joiner { runs: List.filled(run_count, Run { piece: 0, end: 0 }) }
}

// The seed's corners are runs for now.
inline fn Joiner.new_draft(edit self, seed: Seed) -> u32 {
  draft = u32(@parents.size)
  @parents.push(draft)
  @seeds.push(seed)
  draft
}

fn Joiner.add_first_row(edit self, cracks: CrackMap, band: [Place], y: Int, width: Int) {
  for place in band {
    var south = cracks.tiles[place.number][y % band_height].south
    while south != 0 {
      @add_first_run(place.left + south.trailing_zeros())
      south &= south - 1
    }
  }

  @add_first_run(width)
}

fn Joiner.add_first_run(edit self, end: Int) {
  piece = @new_draft(Seed { run: u32(@next_row), up_left: no_piece, up_right: no_piece })
  @runs[@next_row] = Run { piece, end: u32(end) }
  @next_row += 1
}

fn Joiner.link_first_row(edit self) {
  for run in 1..@next_row { @separate(run - 1, run) }
}

inline fn Joiner.separate(edit self, earlier: Int, later: Int) {
  @cracked.push(Link { earlier: u32(earlier), later: u32(later) })
}

// Visits each column where a run begins, in this row or the one above.
simd fn Joiner.add_row(edit self, cracks: CrackMap, band: [Place], y: Int, width: Int) {
  var above = u32(@last_row), run = u32(@next_row), up_left = no_piece, has_west_exit = u64(0)
  var draft = if Direction.east.is_in(cracks.exits(Vertex { x: 0, y })) {
    no_piece
  } else {
    @runs[above].piece
  }

  row = y & (band_height - 1)
  for place in band {
    tile = cracks.tiles[place.number]
    (east, south) = (tile[row].east, tile[row].south)
    north = if row > 0 {
      tile[row - 1].south
    } else {
      cracks.tiles[cracks.tile_number(Vertex { x: place.left, y: y - 1 })][band_height - 1].south
    }

    west = (east <<% 1) | has_west_exit
    has_west_exit = east >> 63
    junctions = (north & south & (east | west)) | (east & west & (north | south))
    var columns = north | south
    while columns != 0 {
      column = columns.trailing_zeros() & 63
      (ends_above, ends_here) = (bit(north, column), bit(south, column))
      if bit(junctions, column) == 1 {
        if bit(west, column) == 1 { @separate(above, run) }
        if bit(east, column) == 1 { @separate(above + ends_above, run + ends_here) }
        if ends_here == 1 { @separate(run, run + 1) }
      }

      if draft & (0 -% ends_here) == no_piece {
        draft = @new_draft(Seed { run, up_left, up_right: above + ends_above })
        @separate(above, run)
      }

      // This is written again, unless the run ends here.
      @runs[run] = Run { piece: draft, end: place.left | u32(column) }

      // These masks do the work of branches, which would seldom be predicted.
      up_left ^= (up_left ^ above) & (0 -% ends_here)
      (above, run) = (above + ends_above, run + ends_here)
      own = draft | (0 -% ends_here)
      joined = @runs[above].piece | (0 -% bit(east, column))
      if max(own, joined) != no_piece { merge(edit @parents, own, joined) }
      draft = min(own, joined)
      columns &= columns - 1
    }
  }

  if draft == no_piece {
    draft = @new_draft(Seed { run, up_left, up_right: no_piece })
    @separate(above, run)
  }

  @runs[run] = Run { piece: draft, end: u32(width) }
  (@last_row, @next_row) = (@next_row, Int(run) + 1)
}

inline fn bit(word: u64, column: Int) -> u32 { u32((word >> column) & 1) }

inline fn merge(edit parents: [u32], one: u32, other: u32) {
  (a, b) = (find_root(edit parents, one), find_root(edit parents, other))
  parents[max(a, b)] = min(a, b)
}

inline fn find_root(edit parents: [u32], draft: u32) -> u32 {
  var at = draft
  while parents[at] != at {
    parents[at] = parents[parents[at]]
    at = parents[at]
  }

  at
}

// The first `above_count` runs are in the row above the strip.
fn Joiner.finish(take self, above_count: Size) -> Division fails Malformed {
  Joiner { runs, last_row, parents, seeds, cracked, .. } = take self
  var pieces_of = parents, all_runs = runs, piece_seeds = seeds, links = cracked

  // Each parent is replaced by a piece's number, before any later draft looks at it.
  var count = 0
  for draft in 0..pieces_of.size {
    is_root = pieces_of[draft] == draft
    pieces_of[draft] = if is_root { u32(count) } else { pieces_of[pieces_of[draft]] }
    piece_seeds[count] = piece_seeds[draft]
    count += Int(is_root)
  }

  piece_seeds.truncate(count)
  for edit run in all_runs { run.piece = pieces_of[run.piece] }
  for edit seed in piece_seeds {
    if seed.up_left != no_piece { seed.up_left = all_runs[seed.up_left].piece }
    if seed.up_right != no_piece { seed.up_right = all_runs[seed.up_right].piece }
    seed.run = if seed.run < above_count { no_piece } else { seed.run - u32(above_count) }
  }

  for edit link in links {
    (a, b) = (all_runs[link.earlier].piece, all_runs[link.later].piece)
    if a == b { fail Malformed {} }
    link = Link { earlier: min(a, b), later: max(a, b) }
  }

  pieces = group_neighbors(piece_seeds, links)
  outline = outline_of(pieces, all_runs[..above_count], all_runs[last_row..])
  all_runs.remove_range(0, above_count)
  Division { outline, pieces, runs: all_runs }
}

fn group_neighbors(take seeds: List<Seed>, links: [Link]) -> Pieces {
  var first_neighbors = List.filled(seeds.size + 1, Size(0)), total: Size = 0
  for link in links { first_neighbors[link.later] += 1 }
  for edit first in first_neighbors {
    total += first
    first = total
  }

  var neighbors = List.filled(links.size, u32(0))
  for link in links {
    first_neighbors[link.later] -= 1
    neighbors[first_neighbors[link.later]] = link.earlier
  }

  Pieces { seeds, first_neighbors, neighbors }
}

// A piece that touches the top or the bottom may turn out to be earlier than its neighbors here, so
// its links have to wait until the strips are joined.
fn outline_of(pieces: Pieces, above: [Run], below: [Run]) -> Outline {
  var is_open = List.filled(pieces.seeds.size, false), links = List<Link>()
  for run in above { is_open[run.piece] = true }
  for run in below { is_open[run.piece] = true }

  // This has the last piece that each was linked to, and later its place among the shared ones.
  var marks = List.filled(pieces.seeds.size, no_piece)
  for piece, open in is_open {
    if not open { continue }
    marks[piece] = u32(piece)
    for neighbor in pieces.earlier_neighbors(piece) {
      if marks[neighbor] != piece { links.push(Link { earlier: neighbor, later: u32(piece) }) }
      marks[neighbor] = u32(piece)
    }
  }

  var shared = List<u32>()
  for piece, edit mark in marks {
    if mark == no_piece { continue }
    mark = u32(shared.size)
    shared.push(u32(piece))
  }

  Outline {
    shared,
    above: above.map(run => marks[run.piece]),
    below: below.map(run => marks[run.piece]),
    links: links.map(link => Link { earlier: marks[link.earlier], later: marks[link.later] }),
  }
}
