// A patch is a picture that's laid over one drawing to make the next, like a cel. One of its labels
// is clear, and lets the earlier pixels show through, so the borders there aren't stored again.
import ./arithmetic { Malformed }
import ./cracks { CrackMap, Vertex }
import ./matte { Label, Matte, Shape }
import ./palette { Finder, Palette, TooManyLabels }
import ./scanning { Survey }
import ./spans { combined, each_edge, each_row }

pub data Patch { picture: Matte, palette: Palette, clear: Label }

// A drawing may use every label that its own pixels can hold, so a patch has the widest kind.
pub fn patch_shape(drawing: Shape) -> Shape {
  Shape { ..drawing, channels: :color, max_sample: 65535 }
}

// Returns none if too little has stayed still. A patch is coded as well as the whole drawing, so
// that the smaller can be kept, and the time that each takes follows its cracks.
pub fn between(before: Matte, after: Survey) -> Patch? {
  finder = Finder.new(after.palette)
  {
    census = Census.of(before, after, finder)
    if 3 * census.most_in_patch() >= 2 * census.in_drawing { return none }
    cut(before, after, finder, census)
  } catch e {
    match e {
      TooManyLabels(_) => return none
      Malformed(_) => panic("the drawings have one size")
    }
  }
}

// The pixels of one label that haven't changed can be left clear, or painted again. These are the
// cracks that each choice adds to a patch. A set is cheaper to leave clear. A character that has
// moved a little is cheaper to paint, or else the patch would trace its old outlines too.
data Costs { if_clear: Int = 0, if_painted: Int = 0 }

fn Costs.is_left_clear(self) -> Bool { @if_clear <= @if_painted }

// Counts of cracks.
data Census {
  in_drawing: Int = 0,
  beside_changes: Int = 0,  // those of the drawing's that any patch has
  labels: List<Costs>,      // in the palette's order
}

// A crack between two painted labels is counted for both.
fn Census.most_in_patch(self) -> Int {
  @beside_changes + @labels.sum(costs => min(costs.if_clear, costs.if_painted))
}

fn Census.of(before: Matte, after: Survey, finder: Finder) -> Census fails Malformed {
  var census = Census { labels: List.filled(after.palette.labels.size, Costs {}) }

  // A pixel's value is twice its label's index, plus 1 if it has changed.
  each_row(
    before,
    after.picture,
    (was, label) => 2 * finder.index_of(after.palette, label) + Int(label != was),
    (_, above, row) => each_edge(above, row, edge => {
      (a, b) = (edge.sides.0 / 2, edge.sides.1 / 2)
      if a == b {
        census.labels[a].if_clear += edge.length
        return
      }

      census.in_drawing += edge.length
      if edge.sides.0 % 2 == 1 or edge.sides.1 % 2 == 1 {
        census.beside_changes += edge.length
      } else {
        for index in [a, b] { census.labels[index].if_painted += edge.length }
      }
    }),
  )

  census
}

fn cut(before: Matte, after: Survey, finder: Finder, census: Census) -> Patch
    fails Malformed | TooManyLabels {
  (shape, clear) = (patch_shape(before.shape), first_unused(after.palette))

  // The clear label has the index after the palette's last.
  var is_used = List.filled(census.labels.size + 1, false), used = List<Label>()
  picture = combined(before, after.picture, shape, (was, label) => {
    own = finder.index_of(after.palette, label)
    is_clear = label == was and census.labels[own].is_left_clear()
    (index, shown) = if is_clear { (census.labels.size, clear) } else { (own, label) }
    if not is_used[index] { used.push(shown) }
    is_used[index] = true
    shown
  })

  Patch { picture, palette: Palette.of(used), clear }
}

// Finds the patch's cracks from its runs.
pub fn Patch.survey(take self) -> Survey {
  var cracks = CrackMap.new(@picture.shape)
  each_row(
    @picture,
    @picture,
    (label, _) => label,
    (y, above, row) => {
      each_edge(above, row, edge => {
        for x in edge.x..edge.x + edge.length {
          from = Vertex { x, y }
          cracks.add_own(cracks.make_tile(from), from, edge.direction.bit)
          _ = cracks.make_tile(from.step(edge.direction))  // The walk marks both ends of a crack.
        }
      })
    },
  ) catch _ {
    panic("a patch's runs fill its rows")
  }

  Survey { picture: take @picture, cracks, palette: take @palette }
}

fn first_unused(palette: Palette) -> Label {
  for index, label in palette.labels {
    if label != index { return index }
  }

  palette.labels.size
}

// Fails if the patch has a label that the drawing's pixels can't hold.
pub fn apply(before: Matte, patch: Matte, clear: Label) -> Matte fails Malformed {
  proved require before.can_be_painted(), patch.can_be_painted()
  claim never panics
  claim if succeeds { result.shape == before.shape and result.can_be_painted() }

  combined(before, patch, before.shape, (was, label) => if label == clear { was } else { label })
}
