// Predicts and codes where a border goes from each vertex.
import ./adaptive { Estimate }
import ./arithmetic { Coder }
import ./courses { Move, Ways, curl, straight, way, zigzag }
import ./mixing { Mixer, Slot, slot_of }
import ./trail { Outlook }

// Codes the way on from a vertex where there's only one.
pub type MoveModel { is_junction: Estimate, is_straight: Mixer, is_zigzag: Mixer }

pub fn MoveModel.new() -> MoveModel {
  MoveModel { is_junction: Estimate.new(), is_straight: Mixer.new(), is_zigzag: Mixer.new() }
}

// Codes whether the vertex that a trail has reached has one way on, and nothing reached around it.
// If so, `code_move` comes next, and otherwise `WayModel.code`. A way is settled if the vertex that
// it leads to has been reached.
pub inline fn MoveModel.code_is_plain(
  edit self,
  edit coder: any Coder,
  settled: Ways,
  ways: Ways,
) -> Bool {
  settled == 0 and not @is_junction.code(edit coder, ways & (ways -% 1) != 0)
}

// Also makes the move. That comes before the learning, since the next move has to wait for it.
pub inline fn MoveModel.code_move(
  edit self,
  edit coder: any Coder,
  edit outlook: any Outlook,
  move: Move,
) -> Move {
  // The last moves tell most on a steep slope, and the last stretches on a shallow one.
  (moves, stretches) = (outlook.moves(), outlook.stretches())
  slots: [Slot; 3] = [Int(moves & 0xff), slot_of(moves), slot_of(stretches & 0xff_ffff)]
  first = @is_straight.predict(slots, outlook.straight_hints(), outlook.steadiness())
  first_split = coder.split(first.chance)
  if coder.choose(move == straight, first_split) {
    outlook.advance(straight)
    coder.narrow(true, first_split)
    @is_straight.learn(first, true)
    return straight
  }

  coder.narrow(false, first_split)
  turn_slots: [Slot; 3] = [Int(moves & 0x3f), slot_of(moves & 0xffff), Int(stretches & 0xff)]
  second = @is_zigzag.predict(turn_slots, outlook.zigzag_hints(), 0)
  second_split = coder.split(second.chance)
  is_zigzag = coder.choose(move == zigzag, second_split)
  if is_zigzag { outlook.advance(zigzag) } else { outlook.advance(curl) }
  coder.narrow(is_zigzag, second_split)
  @is_straight.learn(first, false)
  @is_zigzag.learn(second, is_zigzag)
  if is_zigzag { zigzag } else { curl }
}

// Codes the ways on from any other vertex.
pub type WayModel { has_way: Mixer }

pub fn WayModel.new() -> WayModel { WayModel { has_way: Mixer.new() } }

// A decoder has to know the settled ways already.
pub inline fn WayModel.code(
  edit self,
  edit coder: any Coder,
  outlook: any Outlook,
  settled: Ways,
  ways: Ways,
) -> Ways {
  (moves, stretches, hints) = (outlook.moves(), outlook.stretches(), outlook.straight_hints())
  ask_for_ways(settled, ways, (move, context) => {
    // Each history fits in the 16 bits below the question.
    question = (4 * u32(context) + move) << 16
    slots: [Slot; 3] = [
      slot_of(question | (moves & 3)),
      slot_of(question | (moves & 0xff)),
      slot_of(question | (stretches & 0xffff)),
    ]

    @has_way.code(edit coder, slots, hints, move, ways & way(move) != 0)
  })
}

const bit_counts: List<u8> = List.filled_by(8 * 8, i => {
  var count = u8(0)
  _ = ask_for_ways(u8(i / 8), u8(i % 8), (move, _) => {
    count += 1
    u8(i) & way(move) != 0
  })

  count
})

// How many bits `WayModel.code` codes.
pub inline fn way_bit_count(settled: Ways, ways: Ways) -> u8 { bit_counts[8 * Int(settled) + ways] }

// A digit in base 3 for each way, which says if it's unsettled, shut or open.
const known_contexts: List<u8> = List.filled_by(8 * 8, i => {
  var context = 1
  for move in 0..3 {
    context = 3 * context + ((i >> (3 + move)) & 1) + ((i >> move) & 1)
  }

  u8(context)
})

// Asks about each way on, unless it's settled, or is needed to make up their least number.
inline fn ask_for_ways(settled: Ways, ways: Ways, is_open: fn(Move, u16) -> Bool) -> Ways {
  // A border has no loose ends, and with nothing settled, this is a junction.
  at_least = if settled == 0 { 2 } else { 1 }

  // The context is all that's known, and each bit is added to it as it's found.
  var found: Ways = ways & settled, unsettled: Ways = settled ^ 7
  var context = u16(known_contexts[8 * Int(settled) + found])
  while unsettled != 0 and (found | unsettled).count_ones() > at_least {
    invariant context < 2048 >> unsettled.count_ones()

    move: Move = u8(unsettled.trailing_zeros())
    bit = u8(Int(is_open(move, context)))
    found |= bit << move
    context = 2 * context + bit
    unsettled &= unsettled - 1
  }

  found | unsettled
}
