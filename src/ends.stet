// Whether the pipeline is waiting for its own input or output. Those aren't relayed, so the
// evidence is the posture of the first and last stages, and whether our own pipes are empty.
import ./blame { Flow }
import ./lookout { Contents }
import ./posture { Posture }

// A stage that's seen waiting for an end is being held up, even if the next few samples catch it at
// work on what it was given. That's over as soon as the end is seen to wait for the stage.
const samples_remembered = 5

// Each counts the samples for which that end is still held responsible.
pub data Ends { input: Size = 0, output: Size = 0 }

// The ends that have been seen to wait for their stage. The input does if the first stage has left
// it unread since the last sample, and the output's reader does if it has taken all that there is.
pub data Idle { input: Bool = false, output: Bool = false }

pub fn Ends.sample(edit self, first: Posture, last: Posture, idle: Idle = Idle {}) {
  @input = samples_left(@input, is_blocked: first is :reading, is_idle: idle.input)
  @output = samples_left(@output, is_blocked: last is :writing, is_idle: idle.output)
}

fn samples_left(before: Size, is_blocked: Bool, is_idle: Bool) -> Size {
  if is_blocked { samples_remembered } else if is_idle { 0 } else { max(before - 1, 0) }
}

pub fn Ends.is_input_dry(self) -> Bool { @input > 0 }

pub fn Ends.is_output_full(self) -> Bool { @output > 0 }

// These go by the last sample alone.
pub fn Ends.is_input_blocked(self) -> Bool { @input == samples_remembered }

pub fn Ends.is_output_blocked(self) -> Bool { @output == samples_remembered }

// A sample may take a relay's processor. Where data flows fast, that pause fills the first stage's
// joint, though that was waiting for data. If our input was empty too, that's what the stage had
// been waiting for.
pub fn first_before_pause(seen: Posture, joint: Flow?, input: Contents) -> Posture {
  if seen is :writing and joint == :awaiting_data and input is :nothing { :reading } else { seen }
}

// In the same way, the pause lets the last stage run dry.
pub fn last_before_pause(seen: Posture, joint: Flow?, output: Contents) -> Posture {
  if seen is :reading and joint == :awaiting_room and output is :something {
    :writing
  } else {
    seen
  }
}

test "an end is held responsible for a few samples after it's seen to be" {
  var ends = Ends {}
  ends.sample(first: :reading, last: :reading)
  for later in 0..samples_remembered {
    expect ends.is_input_dry() and not ends.is_output_full()
    expect ends.is_input_blocked() == (later == 0)
    ends.sample(first: :writing, last: :running)
  }

  expect not ends.is_input_dry()
}
