// Works out the outlook from each step of a batch. Trails don't depend on each other, so this
// follows several at once, one in each lane of a vector.
import ./curve { Curves, Turns }
import ./trail {
  Outlook, hint, moves_after, quick_wobble, steady_wobble, stretches_after, unknown_moves,
}
import ./walker { Step }

const lanes = 4

pub simd fn forecast(steps: [Step]) -> List<Outlook> {
  blank = Outlook {
    moves: 0,
    stretches: 0,
    straight_hints: [0; 2],
    zigzag_hints: [0; 2],
    steadiness: 0,
  }

  var outlooks = List.filled(steps.size, blank), (at, longest) = share_out(steps)
  var quick = Curves<lanes>.new(), steady = Curves<lanes>.new()
  var moves = [unknown_moves; lanes], stretches = [u32(0); lanes]
  for _ in 0..longest {
    var is_first = [i32(0); lanes], move = [u32(0); lanes], any_first = i32(0)
    for k in 0..lanes {
      is_first[k] = i32(Int(steps[at[k]].is_first))
      move[k] = steps[at[k]].move
      any_first |= is_first[k]
    }

    if any_first != 0 {
      quick.restart(is_first)
      steady.restart(is_first)
      for k in 0..lanes {
        moves[k] = if is_first[k] == 1 { unknown_moves } else { moves[k] }
        stretches[k] = if is_first[k] == 1 { 0 } else { stretches[k] }
      }
    }

    var hints = [[i32(0); lanes]; 4], steadiness = [i32(0); lanes]
    for k in 0..lanes {
      hints[0][k] = hint(quick.straight_margin(k))
      hints[1][k] = hint(steady.straight_margin(k))
      hints[2][k] = hint(quick.zigzag_margin(k))
      hints[3][k] = hint(steady.zigzag_margin(k))
      steadiness[k] = steady.steadiness(k)
    }

    for k in 0..lanes {
      outlooks[at[k]] = Outlook {
        moves: moves[k],
        stretches: stretches[k],
        straight_hints: [i16(hints[0][k]), i16(hints[1][k])],
        zigzag_hints: [i16(hints[2][k]), i16(hints[3][k])],
        steadiness: steadiness[k],
      }

      // A lane that has done its share repeats another's, with the same results.
      at[k] = if at[k] + 1 == steps.size { 0 } else { at[k] + 1 }
    }

    turns = Turns<lanes>.of(move)
    quick.advance(turns, [quick_wobble; lanes])
    steady.advance(turns, [steady_wobble; lanes])
    for k in 0..lanes {
      moves[k] = moves_after(moves[k], move[k])
      stretches[k] = stretches_after(stretches[k], move[k])
    }
  }

  outlooks
}

// Gives each lane some whole trails. Returns where each begins, and the most steps that any has.
fn share_out(steps: [Step]) -> ([Int; lanes], Int) {
  var firsts = [0; lanes], longest = 0, first = 0
  for k in 0..lanes {
    firsts[k] = if first < steps.size { first } else { 0 }
    var end = first + (steps.size - first).ceil_div(lanes - k)
    while end < steps.size and not steps[end].is_first { end += 1 }
    longest = max(longest, end - first)
    first = end
  }

  (firsts, longest)
}
