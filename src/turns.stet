// Predicts and codes where a border goes from each vertex.
import ./adaptive { Estimate }
import ./arithmetic { Coder }
import ./courses { Move, Ways, curl, straight, way, zigzag }
import ./mixing { Mixer, Slot, slot_of }
import ./trail { Outlook }

pub type TurnModel { is_junction: Estimate, is_straight: Mixer, is_zigzag: Mixer, has_way: Mixer }

pub fn TurnModel.new() -> TurnModel {
  TurnModel {
    is_junction: Estimate.new(),
    is_straight: Mixer.new(),
    is_zigzag: Mixer.new(),
    has_way: Mixer.new(),
  }
}

// Codes the ways on from the vertex that a trail has reached. There's at least one, since a border
// has no loose ends. A way is settled if the vertex that it leads to has been reached, and then a
// decoder has to know already whether it's one of `ways`.
pub inline fn TurnModel.code(
  edit self,
  edit coder: any Coder,
  outlook: Outlook,
  settled: Ways,
  ways: Ways,
) -> Ways {
  if settled != 0 or @is_junction.code(edit coder, ways.count_ones() > 1) {
    @code_ways(edit coder, outlook, settled, ways)
  } else if @code_straight(edit coder, outlook, ways == way(straight)) {
    way(straight)
  } else if @code_zigzag(edit coder, outlook, ways == way(zigzag)) {
    way(zigzag)
  } else {
    way(curl)
  }
}

// The last moves tell most on a steep slope, and the last stretches on a shallow one.
inline fn TurnModel.code_straight(
  edit self,
  edit coder: any Coder,
  outlook: Outlook,
  bit: Bool,
) -> Bool {
  slots: [Slot; 3] = [
    Int(outlook.moves & 0xff),
    slot_of(outlook.moves),
    slot_of(outlook.stretches & 0xff_ffff),
  ]
  situation = u32.wrap(outlook.steadiness).bit_width() / 2
  @is_straight.code(edit coder, slots, outlook.straight_hints, situation, bit)
}

inline fn TurnModel.code_zigzag(
  edit self,
  edit coder: any Coder,
  outlook: Outlook,
  bit: Bool,
) -> Bool {
  slots: [Slot; 3] = [
    Int(outlook.moves & 0x3f),
    slot_of(outlook.moves & 0xffff),
    Int(outlook.stretches & 0xff),
  ]
  @is_zigzag.code(edit coder, slots, outlook.zigzag_hints, 0, bit)
}

// A digit in base 3 for each way, which says if it's unsettled, shut or open.
const known_contexts: List<u8> = List.filled_by(8 * 8, i => {
  var context = 1
  for move in 0..3 {
    context = 3 * context + ((i >> (3 + move)) & 1) + ((i >> move) & 1)
  }

  u8(context)
})

// Codes a bit for each way on, unless it's settled, or is needed to make up their least number.
inline fn TurnModel.code_ways(
  edit self,
  edit coder: any Coder,
  outlook: Outlook,
  settled: Ways,
  ways: Ways,
) -> Ways {
  // With nothing settled, this is a junction.
  at_least = if settled == 0 { 2 } else { 1 }

  // The context is all that's known, and each bit is added to it as it's found.
  var coded: Ways = ways & settled, unsettled: Ways = settled ^ 7
  var context = u32(known_contexts[8 * settled + coded])
  while unsettled != 0 {
    if (coded | unsettled).count_ones() <= at_least { return coded | unsettled }
    move: Move = u8(unsettled.trailing_zeros())
    is_there = @code_way(edit coder, outlook, move, context, ways & way(move) != 0)
    coded |= u8(Int(is_there)) << move
    context = 2 * context + u32(Int(is_there))
    unsettled &= unsettled - 1
  }

  coded
}

inline fn TurnModel.code_way(
  edit self,
  edit coder: any Coder,
  outlook: Outlook,
  move: Move,
  context: u32,
  bit: Bool,
) -> Bool {
  // Each history fits in the 16 bits below the question.
  question = (4 * context + move) << 16
  slots: [Slot; 3] = [
    slot_of(question | (outlook.moves & 3)),
    slot_of(question | (outlook.moves & 0xff)),
    slot_of(question | (outlook.stretches & 0xffff)),
  ]

  @has_way.code(edit coder, slots, outlook.straight_hints, move, bit)
}
