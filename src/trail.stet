// What's remembered of a border while it's followed, and what that says about its next move.
import ./courses { Move, straight }
import ./curve { Curves, Precision }
import ./mixing { Hint, Hints, Situation, odds_unit }

// The quick curve follows tight bends, and the steady one is more exact on gentle ones.
pub const quick_wobble = 1.0 / F64(1 << 19)
pub const steady_wobble = 1.0 / F64(1 << 28)

// All that a prediction knows of the border so far.
pub trait Outlook {
  moves(self) -> u32      // two bits for each, with the newest lowest
  stretches(self) -> u32  // the straight moves since each of the last four turns, a byte for each
  straight_hints(self) -> Hints
  zigzag_hints(self) -> Hints
  steadiness(self) -> Situation
  advance(edit self, move: Move)
}

// Stands for the moves from before the trail began.
pub const unknown_moves = u32.max_value()

pub inline fn moves_after(moves: u32, move: u32) -> u32 { (moves <<% 2) | move }

pub inline fn stretches_after(stretches: u32, move: u32) -> u32 {
  longer = if stretches & 255 < 255 { stretches +% 1 } else { stretches }
  if move == straight { longer } else { stretches <<% 8 }
}

// Turns standard deviations into rough log-odds. They're capped, since a corner can come at any
// time.
pub inline fn hint(margin: F64) -> Hint {
  (margin * F64(3 * odds_unit)).to_int_clamped(-8 * odds_unit, 8 * odds_unit)
}

pub inline fn steadiness_of(precision: Precision) -> Situation { precision.bit_width() / 2 }

pub type Trail { last_moves: u32, last_stretches: u32, curves: Curves<2> }

const quick = 0
const steady = 1

pub inline fn Trail.new() -> Trail {
  Trail { last_moves: unknown_moves, last_stretches: 0, curves: Curves.new() }
}

pub Trail is Outlook {
  inline fn moves(self) -> u32 { @last_moves }
  inline fn stretches(self) -> u32 { @last_stretches }

  inline fn straight_hints(self) -> Hints {
    var margins = [0.0; 2]
    for k in 0..2 { margins[k] = @curves.straight_margin(k) }
    hints_for(margins)
  }

  inline fn zigzag_hints(self) -> Hints {
    var margins = [0.0; 2]
    for k in 0..2 { margins[k] = @curves.zigzag_margin(k) }
    hints_for(margins)
  }

  inline fn steadiness(self) -> Situation { steadiness_of(@curves.precision(steady)) }

  inline fn advance(edit self, move: Move) {
    @curves.advance(move, [quick_wobble, steady_wobble])
    @last_moves = moves_after(@last_moves, move)
    @last_stretches = stretches_after(@last_stretches, move)
  }
}

inline fn hints_for(margins: [F64; 2]) -> Hints { (hint(margins[quick]), hint(margins[steady])) }

pub inline fn Trail.is_turn_due(self) -> Bool { @curves.straight_margin(quick) < 0.0 }
