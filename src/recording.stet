// Codes the steps that the walker wrote down.
import ./arithmetic { Encoder }
import ./trail { Trail }
import ./walk { Model }
import ./walker { Batch }

pub type Recorder { encoder: Encoder, model: Model }

pub fn Recorder.new(take encoder: Encoder) -> Recorder { Recorder { encoder, model: Model.new() } }

pub simd fn Recorder.add(edit self, batch: Batch) {
  var done = 0, trail = Trail.new()
  for i in 0..=batch.starts.size {
    end = if i < batch.starts.size { batch.starts[i].step } else { batch.steps.size }
    for step in batch.steps[done..end] {
      if step.is_first { trail = Trail.new() }
      _ = @model.turns.code(edit @encoder, trail.outlook(), step.settled, step.ways)
      trail.advance(step.move)
    }

    done = end
    if i < batch.starts.size {
      _ = @model.has_more.code(edit @encoder, true)
      @model.gaps.write(edit @encoder, batch.starts[i].gap)
    }
  }
}

pub fn Recorder.finish(take self) -> Encoder {
  _ = @model.has_more.code(edit @encoder, false)
  take @encoder
}
