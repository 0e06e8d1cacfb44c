// Works out what a poll is waiting for, which /proc doesn't say. It isn't for input if there's
// input to read, nor if the stage has another way of waiting for that. Nor is it for room if
// there's room.
import ./blame { Flow }
import ./own_pipe { OwnPipe }

// Behind a reader's buffer, the pipe is empty for a while after each read.
const samples_remembered = 10

// A stage that only just keeps up is seldom caught waiting for its input.
const inputs_remembered = 60

// What a stage reads from, or writes to.
pub type Side = joint(Flow) | own(OwnPipe)

// A sample that found a stage polling. `is_fed` says that input has come since the sample before,
// and `is_nonblocking` that the stage has made its input so.
pub data Poll { input: Side, output: Side, is_fed: Bool, is_nonblocking: Bool }

pub type Target =
  | own  // something of the stage's own, such as a server
  | input
  | output
  | unclear

// What a stage has shown of itself. Each count runs down to 0, and then that's forgotten.
pub data Habits {
  leaves_input: Size = 0,   // It has been in a poll while it had input to read.
  reads_plainly: Size = 0,  // It has been blocked on its input alone.
}

pub fn Habits.see_reading(edit self) { @reads_plainly = inputs_remembered }

// `has_had_input` asks the relay before the stage whether there was input to read at the sample.
pub fn Habits.judge<E>(edit self, poll: Poll, has_had_input: fn() -> Bool fails E) -> Target {
  supply = poll.supply(has_had_input)
  if poll.may_lack_room() {
    return if supply is :dry { :unclear } else { :output }
  }

  if not @see_polling(has_input: supply is :ready, poll.is_fed, poll.is_nonblocking) { return :own }
  if supply is :dry { :input } else { :unclear }
}

// Whether a stage had input to read.
type Supply =
  | ready
  | dry
  // Our own input may be empty, but isn't known to be set up for polling. That's enough to excuse
  // the stage, and too little to blame the input.
  | doubtful

// A poll can only be the stage's own if it has room, so only then is a closer look worth taking.
fn Poll.supply<E>(self, has_had_input: fn() -> Bool fails E) -> Supply {
  has_room = not @may_lack_room()
  match @input {
    // The relay waits for more data while the stage's pipe still holds the last.
    :joint(:awaiting_data) => if has_room and has_had_input() { :ready } else { :dry }
    :joint(:awaiting_room | :closed) => :ready
    :own(pipe) => match pipe.contents {
      :something => :ready
      :unknown if has_room and not @is_nonblocking => :ready
      :unknown | :nothing => if pipe.is_polled { :dry } else { :doubtful }
    }
  }
}

fn Poll.may_lack_room(self) -> Bool {
  match @output {
    :joint(flow) => flow is :awaiting_room
    :own(pipe) => pipe.is_polled and pipe.contents is not :nothing
  }
}

// Returns whether a poll may be for the stage's input, by its habits, and brings those up to date.
// A program that makes its input nonblocking means to poll it, whatever it did before.
fn Habits.see_polling(edit self, has_input: Bool, is_fed: Bool, is_nonblocking: Bool) -> Bool {
  claim if has_input { not result }
  claim if not has_input and (is_nonblocking or old self == Habits {}) { result }

  if has_input {
    @leaves_input = samples_remembered
    if @reads_plainly > 0 { @see_reading() }
    return false
  }

  may_await_input = is_nonblocking or self == Habits {}
  @leaves_input = max(@leaves_input - 1, 0)
  if is_fed { @reads_plainly = max(@reads_plainly - 1, 0) }
  may_await_input
}
