// Whether the pipeline is waiting for its own input or output. Those aren't relayed, so the
// evidence is the posture of the first and last stages, and whether our own pipes are empty.
import ./posture { Posture }

// A stage that's the bottleneck never waits at all. So one that's seen waiting is being held up,
// even if the next few samples catch it at work on what it was given.
const samples_remembered = 5

// Each counts the samples for which that end is still held responsible.
pub data Ends { input: Size = 0, output: Size = 0 }

pub fn Ends.sample(edit self, first: Posture, last: Posture) {
  @input = if first is :reading { samples_remembered } else { max(@input - 1, 0) }
  @output = if last is :writing { samples_remembered } else { max(@output - 1, 0) }
}

pub fn Ends.is_input_dry(self) -> Bool { @input > 0 }

pub fn Ends.is_output_full(self) -> Bool { @output > 0 }

// These go by the last sample alone.
pub fn Ends.is_input_blocked(self) -> Bool { @input == samples_remembered }

pub fn Ends.is_output_blocked(self) -> Bool { @output == samples_remembered }

// /proc doesn't say what a program such as xz is polling for. But it's plain enough if only one of
// the stage's streams could be keeping it.
pub table resolve_polling(may_lack_input: Bool, may_lack_room: Bool) -> Posture {
  true  | false => :reading
  false | true  => :writing
  _     | _     => :polling
}

test "an end is held responsible for a few samples after it's seen to be" {
  var ends = Ends {}
  ends.sample(first: :reading, last: :reading)
  for later in 0..samples_remembered {
    expect ends.is_input_dry() and not ends.is_output_full()
    expect ends.is_input_blocked() == (later == 0)
    ends.sample(first: :writing, last: :running)
  }

  expect not ends.is_input_dry()
}
