// Codes the steps that the walker wrote down. An encoder knows each bit before it has a chance for
// it, so the models can work apart, on different cores, and put their chances on a tape.
import ./arithmetic { Chance, Coder, Encoder, Split, code }
import ./forecast { Forecast }
import ./reader { Reader }
import ./trail { Outlook, Trail }
import ./turns { WayModel, way_bit_count }
import ./walk { Model }
import ./walker { Batch, Step }

// Bits and their chances, in the order that they're to be coded.
pub type Tape { cues: List<Cue>, at: Size }

data Cue { chance: u16, bit: u16 }

Tape is Coder {
  spec fn can_split_at(self, _split: Split) -> Bool { true }
  spec fn is_writer(self) -> Bool { true }
  spec fn may_have(self, _file: [u8]) -> Bool { false }
  spec fn reader(self, file: [u8]) -> Reader { Reader.start(file) }

  inline fn split(self, chance: Chance) -> Split { chance }
  inline fn choose(self, bit: Bool, _split: Split) -> Bool { bit }

  inline fn narrow(edit self, bit: Bool, split: Split) {
    @cues[@at] = Cue { chance: u16(split), bit: u16(Int(bit)) }
    @at += 1
  }
}

pub simd fn Tape.play(self, edit encoder: Encoder) {
  for cue in @cues { _ = code(edit encoder, cue.bit != 0, Int(cue.chance)) }
}

// A step has a bit for each way and one for a junction. A start has a bit, and a gap below 2^62.
const max_step_bits = 4
const max_start_bits = 1 + 6 + 62

// A tape with spaces for the bits of the steps that aren't plain.
pub data Draft { tape: Tape, spaces: List<Space> }
pub data Space { at: Size, step: Step, outlook: Forecast }

pub type Drafter { model: Model }

pub fn Drafter.new() -> Drafter { Drafter { model: Model.new() } }

// If the batch has no forecast, this works out the outlooks as it goes.
pub fn Drafter.draft(edit self, batch: Batch, forecast: [Forecast]?) -> Draft {
  room = max_step_bits * batch.steps.size + max_start_bits * batch.starts.size
  var draft = Draft {
    tape: Tape { cues: List.filled(room, Cue { chance: 0, bit: 0 }), at: 0 },
    spaces: [],
  }

  var done = 0
  for i in 0..=batch.starts.size {
    end = batch.starts.get(i)?.step else batch.steps.size
    match forecast {
      some(outlooks) => @add_steps(edit draft, batch.steps[done..end], outlooks[done..end])
      none => @add_without_forecast(edit draft, batch.steps[done..end])
    }

    done = end
    if batch.starts.get(i) is some(start) {
      _ = @model.has_more.code(edit draft.tape, true)
      @model.gaps.write(edit draft.tape, start.gap)
    }
  }

  draft.tape.cues.truncate(draft.tape.at)
  draft
}

simd fn Drafter.add_steps(edit self, edit draft: Draft, steps: [Step], outlooks: [Forecast]) {
  require steps.size == outlooks.size

  for i, step in steps {
    if @model.moves.code_is_plain(edit draft.tape, step.settled, step.ways) {
      var outlook = outlooks[i]
      _ = @model.moves.code_move(edit draft.tape, edit outlook, step.move)
    } else {
      draft.leave_space(step, outlooks[i])
    }
  }
}

simd fn Drafter.add_without_forecast(edit self, edit draft: Draft, steps: [Step]) {
  var trail = Trail.new()
  for step in steps {
    if step.is_first { trail = Trail.new() }
    if @model.moves.code_is_plain(edit draft.tape, step.settled, step.ways) {
      _ = @model.moves.code_move(edit draft.tape, edit trail, step.move)
    } else {
      draft.leave_space(step, Forecast.of(trail))
      trail.advance(step.move)
    }
  }
}

inline fn Draft.leave_space(edit self, step: Step, outlook: Forecast) {
  @spaces.push(Space { at: @tape.at, step, outlook })
  @tape.at += way_bit_count(step.settled, step.ways)
}

// This comes after the last tape has been played.
pub fn Drafter.end_networks(self, edit encoder: Encoder) {
  _ = code(edit encoder, false, @model.has_more.chance())
}

pub type Completer { model: WayModel }

pub fn Completer.new() -> Completer { Completer { model: WayModel.new() } }

pub simd fn Completer.complete(edit self, take draft: Draft) -> Tape {
  for space in draft.spaces {
    draft.tape.at = space.at
    _ = @model.code(edit draft.tape, space.outlook, space.step.settled, space.step.ways)
  }

  take draft.tape
}
