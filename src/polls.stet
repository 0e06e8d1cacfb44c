// /proc doesn't say what a poll is waiting for. But it isn't for input if there's input to read,
// nor if the stage has another way of waiting for that.

// Behind a reader's buffer, the pipe is empty for a while after each read.
const samples_remembered = 10

// A stage that only just keeps up is seldom caught waiting for its input.
const inputs_remembered = 60

// What a stage has shown of itself. Each count runs down to 0, and then that's forgotten.
pub data Habits {
  leaves_input: Size = 0,   // It has been in a poll while it had input to read.
  reads_plainly: Size = 0,  // It has been blocked on its input alone.
}

pub fn Habits.see_reading(edit self) { @reads_plainly = inputs_remembered }

// Takes a sample that found the stage polling, and returns whether that may be for its input.
// `is_fed` says that input has come since the sample before. A program that makes its input
// nonblocking means to poll it, whatever it did before.
pub fn Habits.see_polling(edit self, has_input: Bool, is_fed: Bool, is_nonblocking: Bool) -> Bool {
  claim if has_input { not result }
  claim if not has_input and (is_nonblocking or old self == Habits {}) { result }

  if has_input {
    @leaves_input = samples_remembered
    if @reads_plainly > 0 { @see_reading() }
    return false
  }

  may_await_input = is_nonblocking or self == Habits {}
  @leaves_input = max(@leaves_input - 1, 0)
  if is_fed { @reads_plainly = max(@reads_plainly - 1, 0) }
  may_await_input
}
