// Predicts and codes where a border goes from each vertex.
import ./adaptive { Estimate }
import ./arithmetic { Coder }
import ./cracks { Exits }
import ./mixing { Mixer }
import ./trail { Move, Trail }

pub type TurnModel {
  is_junction: [Estimate; 16],
  junction_has: [Estimate; 3],
  is_straight: Mixer<5>,
  is_zigzag: Mixer<3>,
}

pub fn TurnModel.new() -> TurnModel {
  TurnModel {
    is_junction: [Estimate.new(); 16],
    junction_has: [Estimate.new(); 3],
    is_straight: Mixer.new(1),
    is_zigzag: Mixer.new(1),
  }
}

// Codes the exits of the vertex that the trail has reached. They include the one that leads back,
// and at least one other, since a border has no loose ends.
pub fn TurnModel.code(edit self, edit coder: any Coder, trail: Trail, exits: Exits) -> Exits {
  back = Exits.only(trail.heading.opposite())
  if @is_junction[trail.last_moves(2)].code(edit coder, exits.count() > 2) {
    return @code_junction(edit coder, trail, exits, back)
  }

  move: Move = if @code_straight(edit coder, trail, exits.has(trail.heading)) {
    :straight
  } else if @code_zigzag(edit coder, trail, exits.has(trail.direction(:zigzag))) {
    :zigzag
  } else {
    :curl
  }

  back.plus(trail.direction(move))
}

// The last moves tell most on a steep slope, and the last stretches on a shallow one.
fn TurnModel.code_straight(edit self, edit coder: any Coder, trail: Trail, bit: Bool) -> Bool {
  contexts = [
    trail.last_moves(4),
    trail.last_moves(10),
    trail.last_moves(20),
    trail.last_stretches(2),
    trail.last_stretches(3),
  ]

  @is_straight.code(edit coder, contexts, 0, bit)
}

fn TurnModel.code_zigzag(edit self, edit coder: any Coder, trail: Trail, bit: Bool) -> Bool {
  contexts = [trail.last_moves(3), trail.last_moves(8), trail.last_stretches(1)]
  @is_zigzag.code(edit coder, contexts, 0, bit)
}

// A junction lacks one of the three ways on at most, so once one is missing the rest are known.
fn TurnModel.code_junction(
  edit self,
  edit coder: any Coder,
  trail: Trail,
  exits: Exits,
  back: Exits,
) -> Exits {
  var coded = back, is_one_missing = false
  for move in Move.all {
    direction = trail.direction(move)
    if is_one_missing or @junction_has[Int(move)].code(edit coder, exits.has(direction)) {
      coded = coded.plus(direction)
    } else {
      is_one_missing = true
    }
  }

  coded
}
