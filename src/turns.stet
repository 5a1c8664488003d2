// Predicts and codes where a border goes from each vertex.
import ./adaptive { Estimate }
import ./arithmetic { Coder }
import ./cracks { Exits }
import ./trail { Move, Trail }

const order = 5

pub type TurnModel {
  is_junction: List<Estimate>,
  junction_has: [Estimate; 3],
  is_straight: List<Estimate>,
  is_zigzag: List<Estimate>,
}

fn estimates(moves: Int) -> List<Estimate> { List.filled(1 << (2 * moves), Estimate.new()) }

pub fn TurnModel.new() -> TurnModel {
  TurnModel {
    is_junction: estimates(2),
    junction_has: [Estimate.new(); 3],
    is_straight: estimates(order),
    is_zigzag: estimates(order),
  }
}

// Codes the exits of the vertex that the trail has reached. They include the one that leads back,
// and at least one other, since a border has no loose ends.
pub fn TurnModel.code(edit self, edit coder: any Coder, trail: Trail, exits: Exits) -> Exits {
  back = Exits.only(trail.heading.opposite())
  if @is_junction[trail.last_moves(2)].code(edit coder, exits.count() > 2) {
    return @code_junction(edit coder, trail, exits, back)
  }

  context = trail.last_moves(order)
  move: Move = if @is_straight[context].code(edit coder, exits.has(trail.heading)) {
    :straight
  } else if @is_zigzag[context].code(edit coder, exits.has(trail.direction(:zigzag))) {
    :zigzag
  } else {
    :curl
  }

  back.plus(trail.direction(move))
}

// A junction lacks one of the three ways on at most, so once one is missing the rest are known.
fn TurnModel.code_junction(
  edit self,
  edit coder: any Coder,
  trail: Trail,
  exits: Exits,
  back: Exits,
) -> Exits {
  var coded = back, is_one_missing = false
  for move in Move.all {
    direction = trail.direction(move)
    if is_one_missing or @junction_has[Int(move)].code(edit coder, exits.has(direction)) {
      coded = coded.plus(direction)
    } else {
      is_one_missing = true
    }
  }

  coded
}
