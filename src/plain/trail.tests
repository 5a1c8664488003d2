// What's remembered of a border while it's followed. Turns are told relative to the last one, so a
// curve, its rotations and its mirror images all look alike, and each teaches the others.
import ./cracks { Direction, Move }
import ./curve { Curve }

// The quick curve follows tight bends, and the steady one is more exact on gentle ones.
const quick_wobble = 1.0 / F64(1 << 19)
const steady_wobble = 1.0 / F64(1 << 28)

pub type Trail {
  pub readonly heading: Direction,
  last_turn: Int,  // 1 for right, or -1 for left
  moves: u64,      // two bits for each, with the newest lowest
  stretches: u32,  // the straight moves since each of the last four turns, a byte for each
  pub readonly quick: Curve,
  pub readonly steady: Curve,
}

// Stands for the moves from before the trail began.
const unknown_moves = u64.max_value()

pub fn Trail.new(heading: Direction) -> Trail {
  Trail {
    heading,
    last_turn: 1,
    moves: unknown_moves,
    stretches: 0,
    quick: Curve.new(),
    steady: Curve.new(),
  }
}

pub fn Trail.direction(self, move: Move) -> Direction {
  match move {
    :straight => @heading
    :zigzag => @heading.turned(-@last_turn)
    :curl => @heading.turned(@last_turn)
  }
}

pub fn Trail.moves_by_smoothness(self) -> [Move; 3] {
  if @quick.straight_margin() < 0.0 {
    [:zigzag, :straight, :curl]
  } else {
    [:straight, :zigzag, :curl]
  }
}

pub fn Trail.advance(edit self, move: Move) {
  @quick.advance(move, quick_wobble)
  @steady.advance(move, steady_wobble)
  @heading = @direction(move)
  if move is :zigzag { @last_turn = -@last_turn }
  @moves = (@moves <<% 2) | u64(Int(move))
  if move is not :straight {
    @stretches = @stretches <<% 8
  } else if @stretches & 255 < 255 {
    @stretches += 1
  }
}

// Returns a number below 4 to the power of `count`.
pub fn Trail.last_moves(self, count: Int) -> Int { Int(@moves & ((u64(1) << (2 * count)) - 1)) }

pub fn Trail.last_stretches(self, count: Int) -> Int { Int(@stretches) & ((1 << (8 * count)) - 1) }
