// Predicts and codes where a border goes from each vertex.
import ./adaptive { Estimate }
import ./arithmetic { Coder }
import ./cracks { Exits, Known, Move }
import ./mixing { Hints, Mixer, Odds, Slot, odds_unit, slot_of }
import ./trail { Trail }

pub type TurnModel { is_junction: Estimate, is_straight: Mixer, is_zigzag: Mixer, has_way: Mixer }

pub fn TurnModel.new() -> TurnModel {
  TurnModel {
    is_junction: Estimate.new(),
    is_straight: Mixer.new(),
    is_zigzag: Mixer.new(),
    has_way: Mixer.new(),
  }
}

// Codes the exits of the vertex that the trail has reached. They include the one that leads back,
// and at least one other, since a border has no loose ends.
pub fn TurnModel.code(
  edit self,
  edit coder: any Coder,
  trail: Trail,
  known: Known,
  exits: Exits,
) -> Exits {
  back = Exits.only(trail.heading.opposite())
  if known.settled != back {
    return @code_ways(edit coder, trail, known, exits, at_least: 1)
  }

  if @is_junction.code(edit coder, exits.count() > 2) {
    return @code_ways(edit coder, trail, known, exits, at_least: 2)
  }

  move: Move = if @code_straight(edit coder, trail, exits.has(trail.heading)) {
    :straight
  } else if @code_zigzag(edit coder, trail, exits.has(trail.direction(:zigzag))) {
    :zigzag
  } else {
    :curl
  }

  back.plus(trail.direction(move))
}

// The last moves tell most on a steep slope, and the last stretches on a shallow one.
fn TurnModel.code_straight(edit self, edit coder: any Coder, trail: Trail, bit: Bool) -> Bool {
  contexts: [Slot; 3] = [
    trail.last_moves(4),
    slot_of(u32(trail.last_moves(16))),
    slot_of(u32(trail.last_stretches(3))),
  ]
  @is_straight.code(edit coder, contexts, straight_hints(trail), trail.steady.steadiness(), bit)
}

fn TurnModel.code_zigzag(edit self, edit coder: any Coder, trail: Trail, bit: Bool) -> Bool {
  contexts: [Slot; 3] = [
    trail.last_moves(3),
    slot_of(u32(trail.last_moves(8))),
    trail.last_stretches(1),
  ]
  hints: Hints = [hint(trail.quick.zigzag_margin()), hint(trail.steady.zigzag_margin())]
  @is_zigzag.code(edit coder, contexts, hints, 0, bit)
}

// Codes a bit for each way on, unless it's known, or is needed to make up `at_least` of them.
fn TurnModel.code_ways(
  edit self,
  edit coder: any Coder,
  trail: Trail,
  known: Known,
  exits: Exits,
  at_least: Int,
) -> Exits {
  // The context is all that's known, and each bit is added to it as it's found.
  var context = 1
  for move in Move.all {
    direction = trail.direction(move)
    context = 3 * context + Int(known.settled.has(direction)) + Int(known.present.has(direction))
  }

  var coded = known.present, possible = 3 - (known.settled.count() - known.present.count())
  for move in Move.all {
    direction = trail.direction(move)
    if known.settled.has(direction) { continue }
    is_there =
      possible <= at_least or @code_way(edit coder, trail, move, context, exits.has(direction))
    if is_there { coded = coded.plus(direction) } else { possible -= 1 }
    context = 2 * context + Int(is_there)
  }

  coded
}

fn TurnModel.code_way(
  edit self,
  edit coder: any Coder,
  trail: Trail,
  move: Move,
  context: Int,
  bit: Bool,
) -> Bool {
  // Each history fits in the 16 bits below the question.
  question = (4 * context + Int(move)) << 16
  contexts: [Slot; 3] = [
    slot_of(u32(question | trail.last_moves(1))),
    slot_of(u32(question | trail.last_moves(4))),
    slot_of(u32(question | trail.last_stretches(2))),
  ]

  @has_way.code(edit coder, contexts, straight_hints(trail), Int(move), bit)
}

fn straight_hints(trail: Trail) -> Hints {
  [hint(trail.quick.straight_margin()), hint(trail.steady.straight_margin())]
}

// Turns standard deviations into rough log-odds. They're capped, since a corner can come at any
// time.
fn hint(margin: F64) -> Odds {
  i16((margin * F64(3 * odds_unit)).to_int_clamped(-8 * odds_unit, 8 * odds_unit))
}
