// Predicts and codes where a border goes from each vertex.
import ./adaptive { Estimate }
import ./arithmetic { Coder }
import ./cracks { Exits, Move }
import ./curve
import ./mixing { Mixer, odds_unit }
import ./trail { Trail }

pub type TurnModel {
  is_junction: Estimate,
  junction_has: [Estimate; 3],
  is_straight: Mixer<3, 2>,
  is_zigzag: Mixer<3, 2>,
}

pub fn TurnModel.new() -> TurnModel {
  TurnModel {
    is_junction: Estimate.new(),
    junction_has: [Estimate.new(); 3],
    is_straight: Mixer.new(curve.steadiness_levels),
    is_zigzag: Mixer.new(1),
  }
}

// Codes the exits of the vertex that the trail has reached. They include the one that leads back,
// and at least one other, since a border has no loose ends.
pub fn TurnModel.code(edit self, edit coder: any Coder, trail: Trail, exits: Exits) -> Exits {
  back = Exits.only(trail.heading.opposite())
  if @is_junction.code(edit coder, exits.count() > 2) {
    return @code_junction(edit coder, trail, exits, back)
  }

  move: Move = if @code_straight(edit coder, trail, exits.has(trail.heading)) {
    :straight
  } else if @code_zigzag(edit coder, trail, exits.has(trail.direction(:zigzag))) {
    :zigzag
  } else {
    :curl
  }

  back.plus(trail.direction(move))
}

// The last moves tell most on a steep slope, and the last stretches on a shallow one.
fn TurnModel.code_straight(edit self, edit coder: any Coder, trail: Trail, bit: Bool) -> Bool {
  contexts = [trail.last_moves(4), trail.last_moves(16), trail.last_stretches(3)]
  hints = [hint(trail.quick.straight_margin()), hint(trail.steady.straight_margin())]
  @is_straight.code(edit coder, contexts, hints, trail.steady.steadiness(), bit)
}

fn TurnModel.code_zigzag(edit self, edit coder: any Coder, trail: Trail, bit: Bool) -> Bool {
  contexts = [trail.last_moves(3), trail.last_moves(8), trail.last_stretches(1)]
  hints = [hint(trail.quick.zigzag_margin()), hint(trail.steady.zigzag_margin())]
  @is_zigzag.code(edit coder, contexts, hints, 0, bit)
}

// Turns standard deviations into rough log-odds. They're capped, since a corner can come at any
// time.
fn hint(margin: F64) -> Int {
  (margin * F64(3 * odds_unit)).to_int_clamped(-8 * odds_unit, 8 * odds_unit)
}

// A junction lacks one of the three ways on at most, so once one is missing the rest are known.
fn TurnModel.code_junction(
  edit self,
  edit coder: any Coder,
  trail: Trail,
  exits: Exits,
  back: Exits,
) -> Exits {
  var coded = back, is_one_missing = false
  for move in Move.all {
    direction = trail.direction(move)
    if is_one_missing or @junction_has[Int(move)].code(edit coder, exits.has(direction)) {
      coded = coded.plus(direction)
    } else {
      is_one_missing = true
    }
  }

  coded
}
