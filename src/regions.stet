// The regions that the cracks enclose. They're numbered in the order of their first pixels. Runs
// that touch only at a corner aren't joined, and aren't neighbors.
import ./arithmetic { Malformed }
import ./cracks { CrackMap, Direction, Vertex }
import ./matte { Layout }

pub type Regions {
  pub readonly of_run: List<Int>,

  // Each region has a linked list of its earlier neighbors, some of which may be in it twice.
  first_links: List<Int>,
  links: List<Link>,
}

data Link { neighbor: Int, next: Int }

const no_link = -1

// Fails if a crack has the same region on both sides, which is never so of a picture's own cracks.
pub fn Regions.find(layout: Layout, cracks: CrackMap) -> Regions fails Malformed {
  (of_run, count) = number_regions(layout, cracks)
  var regions = Regions { of_run, first_links: List.filled(count, no_link), links: [] }
  for y in 0..layout.height() {
    for run in layout.first_run(y) + 1..layout.first_run(y + 1) { regions.separate(run - 1, run) }

    if y == 0 { continue }
    layout.each_overlap(y, (above, below, x, _) => {
      if is_cracked(cracks, x, y) { regions.separate(above, below) }
    })
  }

  regions
}

pub fn Regions.count(self) -> Int { @first_links.size }

pub inline fn Regions.each_earlier_neighbor(self, region: Int, visit: fn(Int)) {
  var link = @first_links[region]
  while link != no_link {
    visit(@links[link].neighbor)
    link = @links[link].next
  }
}

// A crack has no loose ends, so where two runs overlap it lies between all of their pixels or none.
fn is_cracked(cracks: CrackMap, x: Int, y: Int) -> Bool {
  Direction.east.is_in(cracks.exits(Vertex { x, y }))
}

// Records that there's a crack between two runs.
fn Regions.separate(edit self, run: Int, other_run: Int) fails Malformed {
  earlier = min(@of_run[run], @of_run[other_run])
  later = max(@of_run[run], @of_run[other_run])
  if earlier == later { fail Malformed {} }

  next = @first_links[later]
  if next != no_link and @links[next].neighbor == earlier { return }
  @first_links[later] = @links.size
  @links.push(Link { neighbor: earlier, next })
}

// Returns each run's region, and the number of regions. It's a union-find in which no run's parent
// comes after it, so a region's root is its first run.
fn number_regions(layout: Layout, cracks: CrackMap) -> (List<Int>, Int) {
  var parents = List.filled_by(layout.ends.size, run => run)
  for y in 1..layout.height() {
    layout.each_overlap(y, (above, below, x, _) => {
      if not is_cracked(cracks, x, y) {
        (a, b) = (find_root(edit parents, above), find_root(edit parents, below))
        parents[max(a, b)] = min(a, b)
      }
    })
  }

  // Each parent is replaced by a region's number, before any later run looks at it.
  var count = 0
  for run in 0..parents.size {
    is_root = parents[run] == run
    parents[run] = if is_root { count } else { parents[parents[run]] }
    count += Int(is_root)
  }

  (parents, count)
}

fn find_root(edit parents: [Int], run: Int) -> Int {
  var at = run
  while parents[at] != at {
    parents[at] = parents[parents[at]]
    at = parents[at]
  }

  at
}
