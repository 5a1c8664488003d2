// Works out the outlook from each step of a batch. Trails don't depend on each other, so this
// follows several at once, one in each lane of a vector.
import ./courses { Move }
import ./curve { Curves, Turns }
import ./mixing { Hints, Odds, Situation }
import ./trail {
  Outlook, hint, moves_after, quick_wobble, steadiness_of, steady_wobble, stretches_after,
  unknown_moves,
}
import ./walker { Step }

// An outlook that has been worked out.
pub data Forecast {
  last_moves: u32,
  last_stretches: u32,
  hints: [Odds; 4],
  precision: u32 where it <= 1 << 30,
}

pub Forecast is Outlook {
  inline fn moves(self) -> u32 { @last_moves }
  inline fn stretches(self) -> u32 { @last_stretches }
  inline fn straight_hints(self) -> Hints { (@hints[0], @hints[1]) }
  inline fn zigzag_hints(self) -> Hints { (@hints[2], @hints[3]) }
  inline fn steadiness(self) -> Situation { steadiness_of(@precision) }

  // The next step has a forecast of its own.
  inline fn advance(edit self, _move: Move) {}
}

const lanes = 4

pub simd fn forecast(steps: [Step]) -> List<Forecast> {
  blank = Forecast { last_moves: 0, last_stretches: 0, hints: [0; 4], precision: 0 }
  var outlooks = List.filled(steps.size, blank), (at, longest) = share_out(steps)
  var quick = Curves<lanes>.new(), steady = Curves<lanes>.new()
  var moves = [unknown_moves; lanes], stretches = [u32(0); lanes]
  for _ in 0..longest {
    var is_first = [i32(0); lanes], move = [u32(0); lanes], any_first = i32(0)
    for k in 0..lanes {
      is_first[k] = i32(Int(steps[at[k]].is_first))
      move[k] = steps[at[k]].move
      any_first |= is_first[k]
    }

    if any_first != 0 {
      quick.restart(is_first)
      steady.restart(is_first)
      for k in 0..lanes {
        moves[k] = if is_first[k] == 1 { unknown_moves } else { moves[k] }
        stretches[k] = if is_first[k] == 1 { 0 } else { stretches[k] }
      }
    }

    var hints = [[i32(0); lanes]; 4], precision = [i32(0); lanes]
    for k in 0..lanes {
      hints[0][k] = i32(hint(quick.straight_margin(k)))
      hints[1][k] = i32(hint(steady.straight_margin(k)))
      hints[2][k] = i32(hint(quick.zigzag_margin(k)))
      hints[3][k] = i32(hint(steady.zigzag_margin(k)))
      precision[k] = i32(steady.precision(k))
    }

    for k in 0..lanes {
      outlooks[at[k]] = Forecast {
        last_moves: moves[k],
        last_stretches: stretches[k],
        hints: [i16(hints[0][k]), i16(hints[1][k]), i16(hints[2][k]), i16(hints[3][k])],
        precision: u32(precision[k]),
      }

      // A lane that has done its share repeats another's, with the same results.
      at[k] = if at[k] + 1 == steps.size { 0 } else { at[k] + 1 }
    }

    turns = Turns<lanes>.of(move)
    quick.advance_each(turns, [quick_wobble; lanes])
    steady.advance_each(turns, [steady_wobble; lanes])
    for k in 0..lanes {
      moves[k] = moves_after(moves[k], move[k])
      stretches[k] = stretches_after(stretches[k], move[k])
    }
  }

  outlooks
}

// Gives each lane some whole trails. Returns where each begins, and the most steps that any has.
fn share_out(steps: [Step]) -> ([Int; lanes], Int) {
  var firsts = [0; lanes], longest = 0, first = 0
  for k in 0..lanes {
    firsts[k] = if first < steps.size { first } else { 0 }
    var end = first + (steps.size - first).ceil_div(lanes - k)
    while end < steps.size and not steps[end].is_first { end += 1 }
    longest = max(longest, end - first)
    first = end
  }

  (firsts, longest)
}
