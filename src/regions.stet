// Joins the strips' pieces into regions, and names those in the order of their first pixels.
import ./arithmetic { Malformed }
import ./naming { Namer }
import ./pieces { Outline, Pieces, no_piece }

// The shared pieces of all the strips are numbered together here, and are called nodes. A region's
// first node is its root.
pub type Regions {
  shared: List<List<u32>>,  // each strip's shared pieces
  roots: List<Int>,
  links: List<Link>,  // between roots, with the next to be needed last

  // How far the naming has come.
  namer: Namer,
  node_names: List<u32> = [],
  last_name: Int? = none,
}

data Link { earlier: Int, later: Int }

// Fails if a crack has the same region on both sides, which is never so of a picture's own cracks.
pub fn Regions.join(take outlines: List<Outline>, palette_size: Size) -> Regions fails Malformed {
  roots = find_roots(outlines)
  var links = List<Link>(), shared = List<List<u32>>(), first = 0
  links.reserve(outlines.sum(outline => outline.links.size))
  for outline in take outlines {
    for link in outline.links {
      (a, b) = (roots[first + link.earlier], roots[first + link.later])
      if a == b { fail Malformed {} }
      links.push(Link { earlier: min(a, b), later: max(a, b) })
    }

    first += outline.shared.size
    shared.push(copy outline.shared)
  }

  links.sort_by_int(link => -link.later)
  Regions { shared, roots, links, namer: Namer.new(palette_size) }
}

// It's a union-find in which no node's parent comes after it.
fn find_roots(outlines: [Outline]) -> List<Int> {
  var parents = List.filled_by(outlines.sum(outline => outline.shared.size), node => node)
  var first_above = 0
  for strip in 1..outlines.size {
    first = first_above + outlines[strip - 1].shared.size
    for run, node in outlines[strip].above {
      a = find_root(edit parents, first_above + outlines[strip - 1].below[run])
      b = find_root(edit parents, first + node)
      parents[max(a, b)] = min(a, b)
    }

    first_above = first
  }

  for node in 0..parents.size { parents[node] = parents[parents[node]] }
  parents
}

fn find_root(edit parents: [Int], node: Int) -> Int {
  var at = node
  while parents[at] != at {
    parents[at] = parents[parents[at]]
    at = parents[at]
  }

  at
}

// Returns the palette index of each of a strip's pieces. The strips have to come in order. `code`
// is called for each region's first run, with a namer that has ruled out all of the neighbors that
// were named before it.
pub inline fn Regions.name_strip<E>(
  edit self,
  strip: Int,
  pieces: Pieces,
  code: fn(Int, edit Namer, [Int?]) -> Int fails E,
) -> List<u32> {
  var names = List<u32>(), shared_count = 0
  for piece, seed in pieces.seeds {
    is_shared = @shared[strip].get(shared_count) == u32(piece)
    node = @node_names.size
    name = if is_shared and @roots[node] != node {
      @node_names[@roots[node]]
    } else {
      for neighbor in pieces.earlier_neighbors(piece) { @namer.rule_out(names[neighbor]) }
      while is_shared and @links.last()?.later == node {
        link = @links.pop() else panic("it was just seen")
        @namer.rule_out(@node_names[link.earlier])
      }

      // A thin slanting line is a chain of regions that touch at their corners.
      guesses = [name_of(names, seed.up_left), name_of(names, seed.up_right), @last_name]
      coded = code(seed.run, edit @namer, guesses)
      @last_name = coded
      u32(coded)
    }

    names.push(name)
    if is_shared { @node_names.push(name) }
    shared_count += Int(is_shared)
  }

  names
}

inline fn name_of(names: [u32], piece: u32) -> Int? {
  if piece == no_piece { none } else { Int(names[piece]) }
}
