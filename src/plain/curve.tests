// Works out where the drawn curve lies within its pixels, to predict the border's next move.
//
// Each move shows on which side of one pixel's center the curve passed. A Kalman filter gathers
// those facts into a belief about the curve's offset, slope and bend.
//
// The offset is measured along the diagonal through the vertices that the border may reach next:
//
//     zigzag      center      straight      center      curl
//       -1          0            1            2
//
// The encoder and the decoder have to agree to the last bit. So coding uses only the operations
// that IEEE 754 defines exactly: + - * / and the square root.
import math { tau }
import ./cracks { Move }

// The constants in this file were tuned on drawings of splines and polygons, from 640 to 7,680
// wide.

// The variance of the noise in each observation, which keeps the filter from being certain.
const blur = 1.0 / 8192.0

// A move that's this many standard deviations from the expected curve is taken for a corner.
const corner_deviations = 2.0

// The variance of the bend where a curve begins, as at a corner.
const unknown_bend = 1.0 / 65536.0

data Belief { offset: F64, slope: F64, bend: F64 }

// The covariances of a Belief's parts, by their initials.
data Doubt { oo: F64, os: F64, ob: F64, ss: F64, sb: F64, bb: F64 }

pub type Curve {
  mean: Belief,
  doubt: Doubt,
  sharpness: F64,  // one over the offset's standard deviation
}

pub fn Curve.new() -> Curve {
  doubt = Doubt { oo: 0.5, os: 0.25, ob: 0.0, ss: 0.25, sb: 0.0, bb: unknown_bend }
  Curve { mean: Belief { offset: 0.5, slope: 0.5, bend: 0.0 }, doubt, sharpness: doubt.sharpness() }
}

fn Doubt.sharpness(self) -> F64 { 1.0 / (@oo + blur).sqrt() }

// By how many standard deviations the curve clears the nearer center. It's negative if a turn is
// due.
pub fn Curve.straight_margin(self) -> F64 { (1.0 - (@mean.offset - 1.0).abs()) * @sharpness }

// In the same units, how much likelier a zigzag is than a curl.
pub fn Curve.zigzag_margin(self) -> F64 { (1.0 - @mean.offset) * @sharpness }

pub const steadiness_levels = 16

// How well the bend is known. It grows along a smooth border.
pub fn Curve.steadiness(self) -> Int {
  (0.0001 / @doubt.bb).to_int_clamped(0, 1 << 30).bit_width() / 2
}

// `wobble` is the variance that each step adds to the bend. The less it is, the longer the memory.
pub inline fn Curve.advance(edit self, move: Move, wobble: F64) {
  // After a turn, the diagonal is measured from the new heading, along which the move was straight.
  Belief { offset, slope, bend } = @mean
  match move {
    :straight => {}
    :zigzag => @mean = Belief { offset: -offset, slope: -slope, bend: -bend }
    :curl => @mean = Belief { offset: offset - 2.0, slope: slope - 2.0, bend }
  }

  if move is :straight and offset > 1.0 {
    @observe(center: 2.0, side: -1.0)
  } else {
    @observe(center: 0.0, side: 1.0)
  }

  @step(wobble)
}

// Takes in that the offset is above the center if `side` is 1, or below it if `side` is -1.
inline fn Curve.observe(edit self, center: F64, side: F64) {
  clearance = (@mean.offset - center) * side
  if clearance * @sharpness < -corner_deviations { @begin_corner(clearance) }

  cut = nearest_cut(clearance * @sharpness)
  Doubt { oo, os, ob, ss, sb, bb } = @doubt
  pull = side * cut.shift * @sharpness
  @mean = Belief {
    offset: @mean.offset + oo * pull,
    slope: @mean.slope + os * pull,
    bend: @mean.bend + ob * pull,
  }

  loss = cut.variance_lost * @sharpness * @sharpness
  @doubt = Doubt {
    oo: oo - oo * oo * loss,
    os: os - oo * os * loss,
    ob: ob - oo * ob * loss,
    ss: ss - os * os * loss,
    sb: sb - os * ob * loss,
    bb: bb - ob * ob * loss,
  }
}

fn Curve.begin_corner(edit self, clearance: F64) {
  @mean.slope = @mean.slope.clamp(-1.0, 1.0)
  @mean.bend /= 2.0
  @doubt.oo += (1.0 + clearance * clearance) / 4.0
  @doubt.ss += 0.25
  @doubt.bb += unknown_bend
  @sharpness = @doubt.sharpness()
}

// Moves on to the next diagonal.
inline fn Curve.step(edit self, wobble: F64) {
  @mean.offset += @mean.slope - 1.0
  @mean.slope += @mean.bend

  Doubt { oo, os, ob, ss, sb, bb } = @doubt
  @doubt = Doubt {
    oo: oo + 2.0 * os + ss,
    os: os + ob + ss + sb,
    ob: ob + sb,
    ss: ss + 2.0 * sb + bb,
    sb: sb + bb,
    bb: bb + wobble,
  }

  @sharpness = @doubt.sharpness()
}

// What becomes of a standard normal distribution when the part below `-margin` is ruled out.
data Cut { shift: F64, variance_lost: F64 }

// The margins go from -4 to 4.
const cuts_per_unit = 32.0
const middle_cut = 128

const cuts: List<Cut> =
  List.filled_by(2 * middle_cut + 1, i => cut_at(F64(i - middle_cut) / cuts_per_unit))

fn nearest_cut(margin: F64) -> Cut {
  cuts[(margin * cuts_per_unit + (F64(middle_cut) + 0.5)).to_int_clamped(0, 2 * middle_cut)]
}

fn cut_at(margin: F64) -> Cut {
  density = (-margin * margin / 2.0).exp() / tau.sqrt()

  // The share that's left is 1/2 + density * (m + m^3 / 3 + m^5 / (3 * 5) + …).
  var term = margin, series = margin
  for i in 1..100 {
    term *= margin * margin / F64(2 * i + 1)
    series += term
  }

  shift = density / (0.5 + density * series)
  Cut { shift, variance_lost: shift * (shift + margin) }
}
