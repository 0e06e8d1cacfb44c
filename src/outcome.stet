// What a stage's ending means, and the exit code of the whole run.
must only panic explicitly

import unix

pub type ExitCode = Int where 0 <= it <= 255
pub type Status = exited(ExitCode) | killed(unix.SignalNumber)

pub type Outcome =
  | finished
  | quit_early  // It succeeded, but stopped reading before its input ended.
  | cut_off     // It wrote after its reader had gone, which is how `| head` ends a stage.
  | failed(Failure)

pub data Failure { status: Status } where status is not :exited(0)

// Returns the exit code as a shell reports it.
pub fn Status.code(self) -> ExitCode {
  claim if self is :exited(code) { result == code }
  claim if self is :killed(signal) { result == 128 + signal }

  match self {
    :exited(code) => code
    :killed(signal) => 128 + signal
  }
}

// Death by SIGPIPE. A shell that ran the command as its child exits with this code too.
const broken_pipe_code = 141

pub fn judge(status: Status, left_input: Bool, lost_reader: Bool) -> Outcome {
  claim (result is :finished) == (status is :exited(0) and not left_input)
  claim (result is :quit_early) == (status is :exited(0) and left_input)

  // Only SIGPIPE is excused, and only if the reader really went away.
  claim (result is :cut_off) == (lost_reader and status is :killed(13) | :exited(141))
  claim if result is :failed(failure) { failure.status == status }

  if status.code() == 0 {
    return if left_input { :quit_early } else { :finished }
  }

  if lost_reader and status.code() == broken_pipe_code {
    :cut_off
  } else {
    :failed(Failure { status })
  }
}

// Returns the code of the last stage that failed, as a shell's pipefail option does.
pub fn exit_code(outcomes: [Outcome]) -> ExitCode {
  claim (result == 0) == outcomes.all(outcome => outcome is not :failed(_))
  claim every index, outcome in outcomes {
    if outcome is :failed(failure) and outcomes[index + 1..].all(later => later is not :failed(_)) {
      result == failure.status.code()
    }
  }

  for outcome in reverse outcomes {
    if outcome is :failed(failure) { return failure.status.code() }
  }

  0
}

pub fn Outcome.describe(self) -> Text {
  match self {
    :finished => "finished"
    :quit_early => "quit before its input ended"
    :cut_off => "was cut off when its reader quit"
    :failed(failure) => match failure.status {
      :exited(code) => "FAILED with exit code {code}"
      :killed(number) => "FAILED, killed by {signal_name(number)}"
    }
  }
}

pub fn signal_name(number: unix.SignalNumber) -> Text {
  signal = unix.SignalKind.of_number(number) else return "signal {number}"
  "SIG{signal.name.upper_ascii()}"
}

test "SIGPIPE is a failure unless the reader went away" {
  status: Status = each(:killed(13), :exited(141))
  expect judge(status, left_input: false, lost_reader: true) == :cut_off
  expect exit_code([judge(status, left_input: false, lost_reader: false)]) == 141
}

expect signal_name(9) == "SIGKILL" and signal_name(32) == "signal 32"
