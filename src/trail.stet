// What's remembered of a border while it's followed, and what that says about its next move.
import ./courses { Move, straight }
import ./curve { Curves, Turns }
import ./mixing { Hints, Odds, odds_unit }

// The quick curve follows tight bends, and the steady one is more exact on gentle ones.
pub const quick_wobble = 1.0 / F64(1 << 19)
pub const steady_wobble = 1.0 / F64(1 << 28)

// All that a prediction knows of the border so far.
pub data Outlook {
  moves: u32,      // two bits for each, with the newest lowest
  stretches: u32,  // the straight moves since each of the last four turns, a byte for each
  straight_hints: Hints,
  zigzag_hints: Hints,
  steadiness: i32,
}

// Stands for the moves from before the trail began.
pub const unknown_moves = u32.max_value()

pub inline fn moves_after(moves: u32, move: u32) -> u32 { (moves <<% 2) | move }

pub inline fn stretches_after(stretches: u32, move: u32) -> u32 {
  longer = if stretches & 255 < 255 { stretches +% 1 } else { stretches }
  if move == straight { longer } else { stretches <<% 8 }
}

// Turns standard deviations into rough log-odds. They're capped, since a corner can come at any
// time.
pub inline fn hint(margin: F64) -> Odds {
  i16((margin * F64(3 * odds_unit)).to_int_clamped(-8 * odds_unit, 8 * odds_unit))
}

pub type Trail { moves: u32, stretches: u32, curves: Curves<2> }

const quick = 0
const steady = 1
const turns: List<Turns<2>> = List.filled_by(3, move => Turns<2>.of([u32(move); 2]))

pub inline fn Trail.new() -> Trail {
  Trail { moves: unknown_moves, stretches: 0, curves: Curves.new() }
}

pub inline fn Trail.outlook(self) -> Outlook {
  var straight_hints: Hints = [0; 2], zigzag_hints: Hints = [0; 2]
  for k in 0..2 { straight_hints[k] = hint(@curves.straight_margin(k)) }
  for k in 0..2 { zigzag_hints[k] = hint(@curves.zigzag_margin(k)) }

  steadiness = @curves.steadiness(steady)
  Outlook { moves: @moves, stretches: @stretches, straight_hints, zigzag_hints, steadiness }
}

pub inline fn Trail.is_turn_due(self) -> Bool { @curves.straight_margin(quick) < 0.0 }

pub inline fn Trail.advance(edit self, move: Move) {
  @curves.advance(turns[move], [quick_wobble, steady_wobble])
  @moves = moves_after(@moves, move)
  @stretches = stretches_after(@stretches, move)
}
