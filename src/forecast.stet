// Works out the outlook from each step of a batch. Trails don't depend on each other, so this
// follows several at once, one in each lane of a vector.
import ./courses { Move }
import ./curve { Curves, Turns }
import ./mixing { Hints, Odds, Situation, situation_count }
import ./trail {
  Outlook, hint, moves_after, quick_wobble, steadiness_of, steady_wobble, stretches_after,
  unknown_moves,
}
import ./walker { Step }

// An outlook that has been worked out.
pub data Forecast {
  last_moves: u32,
  last_stretches: u32,
  hints: [Odds; 4],
  situation: u32 where it < situation_count,
}

pub Forecast is Outlook {
  inline fn moves(self) -> u32 { @last_moves }
  inline fn stretches(self) -> u32 { @last_stretches }
  inline fn straight_hints(self) -> Hints { (@hints[0], @hints[1]) }
  inline fn zigzag_hints(self) -> Hints { (@hints[2], @hints[3]) }
  inline fn steadiness(self) -> Situation { @situation }

  // The next step has a forecast of its own.
  inline fn advance(edit self, _move: Move) {}
}

pub inline fn Forecast.of(outlook: any Outlook) -> Forecast {
  ((a, b), (c, d)) = (outlook.straight_hints(), outlook.zigzag_hints())
  Forecast {
    last_moves: outlook.moves(),
    last_stretches: outlook.stretches(),
    hints: [i16(a), i16(b), i16(c), i16(d)],
    situation: u32(outlook.steadiness()),
  }
}

const lanes = 4

pub simd fn forecast(steps: [Step]) -> List<Forecast> {
  blank = Forecast { last_moves: 0, last_stretches: 0, hints: [0; 4], situation: 0 }
  var outlooks = List.filled(steps.size, blank), (at, longest) = share_out(steps)

  // The quick curves come first, and then the steady ones.
  var curves = Curves<2 * lanes>.new(), wobble = [quick_wobble; 2 * lanes]
  wobble[lanes..].fill(steady_wobble)
  var moves = [unknown_moves; lanes], stretches = [u32(0); lanes]
  for _ in 0..longest {
    var is_first = [u32(0); lanes], move = [u32(0); lanes], any_first = u32(0)
    for k in 0..lanes {
      is_first[k] = u32(Int(steps[at[k]].is_first))
      move[k] = steps[at[k]].move
      any_first |= is_first[k]
    }

    if any_first != 0 {
      curves.restart(twice(is_first))
      for k in 0..lanes {
        moves[k] = if is_first[k] == 1 { unknown_moves } else { moves[k] }
        stretches[k] = if is_first[k] == 1 { 0 } else { stretches[k] }
      }
    }

    var straight = [i32(0); 2 * lanes], zigzag = [i32(0); 2 * lanes], precision = [i32(0); lanes]
    for k in 0..2 * lanes {
      straight[k] = i32(hint(curves.straight_margin(k)))
      zigzag[k] = i32(hint(curves.zigzag_margin(k)))
    }

    for k in 0..lanes { precision[k] = i32(curves.precision(lanes + k)) }
    for k in 0..lanes {
      outlooks[at[k]] = Forecast {
        last_moves: moves[k],
        last_stretches: stretches[k],
        hints: [i16(straight[k]), i16(straight[lanes + k]), i16(zigzag[k]), i16(zigzag[lanes + k])],
        situation: u32(steadiness_of(precision[k])),
      }

      // A lane that has done its share repeats another's, with the same results.
      at[k] = if at[k] + 1 == steps.size { 0 } else { at[k] + 1 }
    }

    curves.advance_each(Turns<2 * lanes>.of(twice(move)), wobble)
    for k in 0..lanes {
      moves[k] = moves_after(moves[k], move[k])
      stretches[k] = stretches_after(stretches[k], move[k])
    }
  }

  outlooks
}

inline fn twice(row: [u32; lanes]) -> [u32; 2 * lanes] {
  var both = [u32(0); 2 * lanes]
  for k in 0..2 * lanes { both[k] = row[k % lanes] }
  both
}

// Gives each lane some whole trails. Returns where each begins, and the most steps that any has.
fn share_out(steps: [Step]) -> ([Int; lanes], Int) {
  var firsts = [0; lanes], longest = 0, first = 0
  for k in 0..lanes {
    firsts[k] = if first < steps.size { first } else { 0 }
    var end = first + (steps.size - first).ceil_div(lanes - k)
    while end < steps.size and not steps[end].is_first { end += 1 }
    longest = max(longest, end - first)
    first = end
  }

  (firsts, longest)
}
