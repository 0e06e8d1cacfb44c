// How far the end of the data has got. A sort changes character twice: when its input ends, and
// when it begins to write. Those are the moments that this marks.

// `stage` is the last one that has been given all its input, or else the first stage. `is_writing`
// says that it has written since then, which we can't see of the last stage.
pub data Step { stage: Size = 0, is_writing: Bool = false }

// A run goes through its steps in this order, though it may skip some.
pub spec fn Step.position(self) -> Int {
  2 * @stage + (if @is_writing { 1 } else { 0 })
}

pub data Progress { step: Step = Step {}, written_before: Int = 0 }

// `written` is how many bytes `stage` has written in all.
pub fn Progress.update(edit self, stage: Size, written: Int) {
  claim @step.position() >= (old @step).position()
  claim @step.stage == max(stage, old @step.stage)

  if stage > @step.stage {
    self = Progress { step: Step { stage }, written_before: written }
  } else if written > @written_before {
    @step.is_writing = true
  }
}

test "a header that a sort wrote early on doesn't count as its output" {
  var progress = Progress {}
  progress.update(stage: 0, written: 10)
  expect progress.step == Step { stage: 0, is_writing: true }
  for _ in 0..2 { progress.update(stage: 1, written: 80) }
  expect progress.step == Step { stage: 1, is_writing: false }
  progress.update(stage: 1, written: 81)
  expect progress.step == Step { stage: 1, is_writing: true }
}
