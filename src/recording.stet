// Codes the steps that the walker wrote down.
import ./arithmetic { Encoder }
import ./forecast { Forecast }
import ./trail { Outlook, Trail }
import ./walk { Model }
import ./walker { Batch, Step }
import ./turns { TurnModel }

pub type Recorder { encoder: Encoder, model: Box<Model> }

pub fn Recorder.new(take encoder: Encoder) -> Recorder {
  Recorder { encoder, model: Box.of(Model.new()) }
}

pub fn Recorder.size(self) -> Int { @encoder.size() }

// If the batch has no forecast, this works out the outlooks as it goes.
pub fn Recorder.add(edit self, batch: Batch, forecast: [Forecast]?) {
  var done = 0
  for i in 0..=batch.starts.size {
    end = batch.starts.get(i)?.step else batch.steps.size
    match forecast {
      some(outlooks) => add_steps(
        edit @encoder,
        edit @model.value.turns,
        batch.steps[done..end],
        outlooks[done..end],
      )
      none => @add_without_forecast(batch.steps[done..end])
    }

    done = end
    if batch.starts.get(i) is some(start) {
      _ = @model.value.has_more.code(edit @encoder, true)
      @model.value.gaps.write(edit @encoder, start.gap)
    }
  }
}

simd fn add_steps(
  edit encoder: Encoder,
  edit model: TurnModel,
  steps: [Step],
  outlooks: [Forecast],
) {
  require steps.size == outlooks.size

  for i, step in steps {
    var outlook = outlooks[i]
    add_step(edit encoder, edit model, edit outlook, step)
  }
}

simd fn Recorder.add_without_forecast(edit self, steps: [Step]) {
  var trail = Trail.new()
  for step in steps {
    if step.is_first { trail = Trail.new() }
    add_step(edit @encoder, edit @model.value.turns, edit trail, step)
  }
}

pub inline fn add_step(
  edit encoder: Encoder,
  edit model: TurnModel,
  edit outlook: any Outlook,
  step: Step,
) {
  if model.code_is_plain(edit encoder, step.settled, step.ways) {
    _ = model.code_move(edit encoder, edit outlook, step.move)
  } else {
    _ = model.code_ways(edit encoder, outlook, step.settled, step.ways)
    outlook.advance(step.move)
  }
}

pub fn Recorder.finish(take self) -> Encoder {
  _ = @model.value.has_more.code(edit @encoder, false)
  take @encoder
}
