// Works out where the drawn curve lies within its pixels, to predict the border's next move.
//
// Each move shows on which side of one pixel's center the curve passed. A Kalman filter gathers
// those facts into a belief about the curve's offset, slope and bend.
//
// The offset is measured along the diagonal through the vertices that the border may reach next:
//
//     zigzag      center      straight      center      curl
//       -1          0            1            2
//
// The encoder and the decoder have to agree to the last bit. So coding uses only the operations
// that IEEE 754 defines exactly: + - * / and the square root.
import math { tau }
import ./courses { Move, curl, straight, zigzag }

// The constants in this file were tuned on drawings of splines and polygons, from 640 to 7,680
// wide.

// The variance of the noise in each observation, which keeps the filter from being certain.
const blur = 1.0 / 8192.0

// A move that's this many standard deviations from the expected curve is taken for a corner.
const corner_deviations = 2.0

// The variance of the bend where a curve begins, as at a corner.
const unknown_bend = 1.0 / 65536.0

// Several filters side by side, each in a lane of a vector. One step of a filter is a long chain of
// operations that wait for each other, so a few more lanes take no longer.
pub type Curves<n> {
  offset: [F64; n],
  slope: [F64; n],
  bend: [F64; n],

  // The covariances of those three, by their initials.
  oo: [F64; n],
  os: [F64; n],
  ob: [F64; n],
  ss: [F64; n],
  sb: [F64; n],
  bb: [F64; n],
  sharpness: [F64; n],  // one over the offset's standard deviation
}

pub inline fn Curves.new() -> Curves<n> {
  Curves {
    offset: [0.5; n],
    slope: [0.5; n],
    bend: [0.0; n],
    oo: [0.5; n],
    os: [0.25; n],
    ob: [0.0; n],
    ss: [0.25; n],
    sb: [0.0; n],
    bb: [unknown_bend; n],
    sharpness: [first_sharpness; n],
  }
}

const first_sharpness = sharpness_of(0.5)

inline fn sharpness_of(variance: F64) -> F64 { 1.0 / (variance + blur).sqrt() }

// Begins again in each lane that has a 1.
pub inline fn Curves.restart(edit self, lanes: [u32; n]) {
  fresh = Curves<n>.new()
  for k in 0..n {
    is_new = lanes[k] == 1
    @offset[k] = if is_new { fresh.offset[k] } else { @offset[k] }
    @slope[k] = if is_new { fresh.slope[k] } else { @slope[k] }
    @bend[k] = if is_new { fresh.bend[k] } else { @bend[k] }
    @oo[k] = if is_new { fresh.oo[k] } else { @oo[k] }
    @os[k] = if is_new { fresh.os[k] } else { @os[k] }
    @ob[k] = if is_new { fresh.ob[k] } else { @ob[k] }
    @ss[k] = if is_new { fresh.ss[k] } else { @ss[k] }
    @sb[k] = if is_new { fresh.sb[k] } else { @sb[k] }
    @bb[k] = if is_new { fresh.bb[k] } else { @bb[k] }
    @sharpness[k] = if is_new { fresh.sharpness[k] } else { @sharpness[k] }
  }
}

// By how many standard deviations the curve clears the nearer center. It's negative if a turn is
// due.
pub inline fn Curves.straight_margin(self, k: Int) -> F64 {
  (1.0 - (@offset[k] - 1.0).abs()) * @sharpness[k]
}

// In the same units, how much likelier a zigzag is than a curl.
pub inline fn Curves.zigzag_margin(self, k: Int) -> F64 { (1.0 - @offset[k]) * @sharpness[k] }

// How well the bend is known. It grows along a smooth border.
pub type Precision = Int where 0 <= it <= 1 << 30

pub inline fn Curves.precision(self, k: Int) -> Precision {
  (0.0001 / @bb[k]).to_int_clamped(0, 1 << 30)
}

// Makes one move in every lane. `wobble` is the variance that each step adds to the bend. The less
// it is, the longer the memory.
pub inline fn Curves.advance(edit self, move: Move, wobble: [F64; n]) {
  var side = [1.0; n], clearance = [0.0; n]
  for k in 0..n {
    if move == straight {
      (side[k], clearance[k]) = nearer_center(@offset[k], 1.0)
    } else {
      // After a turn, the diagonal is measured from the new heading, along which the move was
      // straight.
      @offset[k] = if move == zigzag { -@offset[k] } else { @offset[k] - 2.0 }
      @slope[k] = if move == zigzag { -@slope[k] } else { @slope[k] - 2.0 }
      @bend[k] = if move == zigzag { -@bend[k] } else { @bend[k] }
      clearance[k] = @offset[k]
    }
  }

  @observe(clearance, side)
  @step(wobble)
}

// The same, with a move for each lane, and no branch on it.
pub inline fn Curves.advance_each(edit self, turns: Turns<n>, wobble: [F64; n]) {
  var side = [0.0; n], clearance = [0.0; n]
  for k in 0..n {
    @offset[k] = @offset[k] * turns.sign[k] - turns.drop[k]
    @slope[k] = @slope[k] * turns.sign[k] - turns.drop[k]
    @bend[k] *= turns.sign[k]
    (side[k], clearance[k]) = nearer_center(@offset[k], turns.middle[k])
  }

  @observe(clearance, side)
  @step(wobble)
}

// Moves, in the form that `advance_each` needs.
pub data Turns<n> { sign: [F64; n], drop: [F64; n], middle: [F64; n] }

pub inline fn Turns.of(moves: [u32; n]) -> Turns<n> {
  var turns = Turns { sign: [0.0; n], drop: [0.0; n], middle: [0.0; n] }
  for k in 0..n {
    turns.sign[k] = if moves[k] == zigzag { -1.0 } else { 1.0 }
    turns.drop[k] = if moves[k] == curl { 2.0 } else { 0.0 }
    turns.middle[k] = if moves[k] == straight { 1.0 } else { F64.infinity() }
  }

  turns
}

// A move shows that the offset is below the center at 2 if it's past the middle, and otherwise
// above the one at 0. This returns -1 for below or 1 for above, and the distance that was expected.
inline fn nearer_center(offset: F64, middle: F64) -> (F64, F64) {
  (if offset > middle { -1.0 } else { 1.0 }, if offset > middle { 2.0 - offset } else { offset })
}

// Margins are counted in cuts here. That's exact, since there's a power of two of them to a unit.
const corner_margin = -corner_deviations * cuts_per_unit

inline fn has_corner<n>(margin: [F64; n]) -> Bool {
  if n <= 2 {
    return margin[0] < corner_margin or margin[n - 1] < corner_margin
  }

  var corners = u64(0)
  for k in 0..n {
    corners |= if margin[k] < corner_margin { u64(1) << k } else { 0 }
  }

  corners != 0
}

inline fn Curves.begin_corners(edit self, clearance: [F64; n], margin: [F64; n]) {
  for k in 0..n {
    is_corner = margin[k] < corner_margin
    @slope[k] = if is_corner { @slope[k].clamp(-1.0, 1.0) } else { @slope[k] }
    @bend[k] = if is_corner { @bend[k] / 2.0 } else { @bend[k] }
    @oo[k] = if is_corner { @oo[k] + (1.0 + clearance[k] * clearance[k]) / 4.0 } else { @oo[k] }
    @ss[k] = if is_corner { @ss[k] + 0.25 } else { @ss[k] }
    @bb[k] = if is_corner { @bb[k] + unknown_bend } else { @bb[k] }
    @sharpness[k] = sharpness_of(@oo[k])
  }
}

// Takes in that the offset is on that side of the center.
inline fn Curves.observe(edit self, clearance: [F64; n], side: [F64; n]) {
  var margin = [0.0; n]
  for k in 0..n { margin[k] = clearance[k] * cuts_per_unit * @sharpness[k] }
  if has_corner(margin) {
    @begin_corners(clearance, margin)
    for k in 0..n { margin[k] = clearance[k] * cuts_per_unit * @sharpness[k] }
  }

  var shift = [0.0; n], variance_lost = [0.0; n]
  for k in 0..n {
    cut = cuts[nearest_cut(margin[k])]
    (shift[k], variance_lost[k]) = (cut.shift, cut.variance_lost)
  }

  for k in 0..n {
    (oo, os, ob) = (@oo[k], @os[k], @ob[k])
    pull = side[k] * shift[k] * @sharpness[k]
    @offset[k] += oo * pull
    @slope[k] += os * pull
    @bend[k] += ob * pull

    loss = variance_lost[k] * @sharpness[k] * @sharpness[k]
    @oo[k] -= oo * oo * loss
    @os[k] -= oo * os * loss
    @ob[k] -= oo * ob * loss
    @ss[k] -= os * os * loss
    @sb[k] -= os * ob * loss
    @bb[k] -= ob * ob * loss
  }
}

// Moves on to the next diagonal.
inline fn Curves.step(edit self, wobble: [F64; n]) {
  for k in 0..n {
    @offset[k] += @slope[k] - 1.0
    @slope[k] += @bend[k]
    @oo[k] = @oo[k] + (@os[k] + @os[k]) + @ss[k]
    @os[k] = @os[k] + @ob[k] + @ss[k] + @sb[k]
    @ob[k] += @sb[k]
    @ss[k] = @ss[k] + (@sb[k] + @sb[k]) + @bb[k]
    @sb[k] += @bb[k]
    @bb[k] += wobble[k]
    @sharpness[k] = sharpness_of(@oo[k])
  }
}

// What becomes of a standard normal distribution when the part below `-margin` is ruled out.
data Cut { shift: F64, variance_lost: F64 }

// The margins go from -4 to 4.
const cuts_per_unit = 32.0
const middle_cut = 128

const cuts: List<Cut> =
  List.filled_by(2 * middle_cut + 1, i => cut_at(F64(i - middle_cut) / cuts_per_unit))

inline fn nearest_cut(margin: F64) -> Int {
  (margin + (F64(middle_cut) + 0.5)).to_int_clamped(0, 2 * middle_cut)
}

fn cut_at(margin: F64) -> Cut {
  density = (-margin * margin / 2.0).exp() / tau.sqrt()

  // The share that's left is 1/2 + density * (m + m^3 / 3 + m^5 / (3 * 5) + …).
  var term = margin, series = margin
  for i in 1..100 {
    term *= margin * margin / F64(2 * i + 1)
    series += term
  }

  shift = density / (0.5 + density * series)
  Cut { shift, variance_lost: shift * (shift + margin) }
}
