// Joins the strips' pieces into regions, and names those in the order of their first pixels.
import ./arithmetic { Malformed }
import ./counts { count_is_full }
import ./matte { max_strips }
import ./naming { Namer }
import ./palette { max_labels }
import ./pieces { Outline, Pieces, no_piece }

// The shared pieces of all the strips are numbered together here, and are called nodes. A region's
// first node is its root.
pub type Regions {
  shared: List<List<u32>>,  // each strip's shared pieces
  roots: List<Int>,
  links: List<Link>,  // between roots, with the next to be needed last

  // How far the naming has come.
  namer: Namer,
  node_names: List<u32> = [],
  last_name: Int? = none,
}
  claim @roots.size == @shared.sum(pieces => pieces.size), is_forest(@roots)
  claim every link in @links { 0 <= link.earlier < link.later }
  claim every name in @node_names { name < @namer.count() }
  claim 0 <= (@last_name else 0) < @namer.count()

pub spec fn Regions.is_ready_for(self, strip: Int, strip_count: Int, palette_size: Int) -> Bool {
  0 <= strip <= strip_count == @shared.size
    and @namer.count() == palette_size
    and @node_names.size <= @shared[..strip].sum(pieces => pieces.size)
}

spec fn is_forest(parents: [Int]) -> Bool {
  every node, parent in parents { 0 <= parent <= node }
}

spec fn nodes_in(outlines: [Outline]) -> Int {
  claim 0 <= result <= outlines.size * no_piece

  outlines.sum(outline => outline.shared.size)
}

// Whether each strip's last row is the one that the next strip has above it.
pub fn do_outlines_meet(outlines: [Outline]) -> Bool {
  every strip in 1..outlines.size { outlines[strip].above.size == outlines[strip - 1].below.size }
}

data Link { earlier: Int, later: Int }

// Fails if a crack has the same region on both sides, which is never so of a picture's own cracks.
pub fn Regions.join(take outlines: List<Outline>, palette_size: Size) -> Regions fails Malformed {
  require 0 < palette_size <= max_labels, outlines.size <= max_strips, do_outlines_meet(outlines)
  spec all = old outlines
  claim never panics except [count_is_full]
  claim if succeeds { result.is_ready_for(0, all.size, palette_size) }

  roots = find_roots(outlines)
  var links = List<Link>(), shared = List<List<u32>>(), first = 0, link_count = 0
  for outline in outlines {
    link_count = link_count.checked_add(outline.links.size) else count_is_full()
  }

  links.reserve(link_count)
  for strip, outline in take outlines {
    invariant first == nodes_in(all[..strip]) == shared.sum(pieces => pieces.size),
      shared.size == strip
    invariant every link in links { 0 <= link.earlier < link.later }

    for link in outline.links {
      (a, b) = (roots[first + link.earlier], roots[first + link.later])
      if a == b { fail Malformed {} }
      links.push(Link { earlier: min(a, b), later: max(a, b) })
    }

    first += outline.shared.size
    shared.push(copy outline.shared)
  }

  links.sort_by_int(link => -link.later)
  Regions { shared, roots, links, namer: Namer.new(palette_size) }
}

// It's a union-find in which no node's parent comes after it.
fn find_roots(outlines: [Outline]) -> List<Int> {
  proved require outlines.size <= max_strips, do_outlines_meet(outlines)
  claim never panics
  claim result.size == nodes_in(outlines), is_forest(result)

  var parents = List.filled_by(outlines.sum(outline => outline.shared.size), node => node)
  var first_above = 0
  for strip in 1..outlines.size {
    invariant parents.size == nodes_in(outlines), is_forest(parents)

    first = first_above + outlines[strip - 1].shared.size
    prove first == nodes_in(outlines[..strip])
    prove first + outlines[strip].shared.size == nodes_in(outlines[..strip + 1]) <= parents.size
    for run, node in outlines[strip].above {
      invariant parents.size == nodes_in(outlines), is_forest(parents)

      a = find_root(edit parents, first_above + outlines[strip - 1].below[run])
      b = find_root(edit parents, first + node)
      parents[max(a, b)] = min(a, b)
    }

    first_above = first
  }

  for node in 0..parents.size {
    invariant parents.size == nodes_in(outlines), is_forest(parents)

    parents[node] = parents[parents[node]]
  }

  parents
}

fn find_root(edit parents: [Int], node: Int) -> Int {
  proved require is_forest(parents), 0 <= node < parents.size
  claim never panics
  claim is_forest(parents), 0 <= result <= node

  var at = node
  while parents[at] != at {
    parents[at] = parents[parents[at]]
    at = parents[at]
  }

  at
}

// Returns the palette index of each of a strip's pieces. The strips have to come in order. `code`
// is called for each region's first run, with a namer that has ruled out all of the neighbors that
// were named before it.
pub inline fn Regions.name_strip<E>(
  edit self,
  strip: Int,
  pieces: Pieces,
  code: fn(Int, edit Namer, [Int?]) -> Int fails E,
) -> List<u32> {
  spec count = (old @namer).count()
  spec strip_count = old @shared.size
  proved require strip < strip_count, @is_ready_for(strip, strip_count, count)
  claim if succeeds {
    @is_ready_for(strip + 1, strip_count, count)
      and result.size == pieces.seeds.size
      and every name in result { name < count }
  }

  var names = List<u32>(), shared_count = 0
  prove @shared[..strip].sum(own => own.size) + @shared[strip].size
    == @shared[..strip + 1].sum(own => own.size)
    <= @roots.size
  for piece, seed in pieces.seeds {
    invariant @namer.count() == count, names.size == piece, every name in names { name < count }
    invariant 0 <= shared_count <= @shared[strip].size,
      @node_names.size == old @node_names.size + shared_count

    is_shared = @shared[strip].get(shared_count) == u32(piece)
    node = @node_names.size
    name = if is_shared and @roots[node] != node {
      @node_names[@roots[node]]
    } else {
      for neighbor in pieces.earlier_neighbors(piece) { @namer.rule_out(names[neighbor]) }
      while is_shared and @links.last()?.later == node {
        link = @links.pop() else panic("it was just seen")
        @namer.rule_out(@node_names[link.earlier])
      }

      // A thin slanting line is a chain of regions that touch at their corners.
      guesses = [name_of(names, seed.up_left), name_of(names, seed.up_right), @last_name]
      coded = code(seed.run, edit @namer, guesses)
      @last_name = coded
      u32(coded)
    }

    names.push(name)
    if is_shared { @node_names.push(name) }
    shared_count += Int(is_shared)
  }

  names
}

inline fn name_of(names: [u32], piece: u32) -> Int? {
  if piece == no_piece { none } else { Int(names[piece]) }
}
