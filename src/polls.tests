import ./lookout { Contents }

// Returns how many polls on an empty pipe are taken for the stage's own, out of 100.
fn own_polls(shown: Habits, is_fed: Bool, is_nonblocking: Bool = false) -> Int {
  var habits = shown, count = 0
  for _ in 0..100 {
    if not habits.see_polling(has_input: false, is_fed, is_nonblocking) { count += 1 }
  }

  count
}

test "a poll that left input unread speaks for the next few" {
  var habits = Habits {}
  expect own_polls(habits, is_fed: each(false, true)) == 0
  expect not habits.see_polling(has_input: true, is_fed: true, is_nonblocking: false)
  expect own_polls(habits, is_fed: each(false, true)) == samples_remembered
}

test "a plain reader's polls are its own, until it has long taken its input in some other way" {
  var habits = Habits {}
  habits.see_reading()
  expect own_polls(habits, is_fed: false) == 100
  expect own_polls(habits, is_fed: true) == inputs_remembered
  expect own_polls(habits, is_fed: false, is_nonblocking: true) == 0
}

// Judges a poll of a stage that has shown no habits.
fn target_of(
  input: Side,
  output: Side,
  is_nonblocking: Bool = false,
  is_unread: Bool = false,
) -> Target {
  var habits = Habits {}
  habits.judge(Poll { input, output, is_fed: false, is_nonblocking }, () => is_unread)
}

const empty = Side.joint(:awaiting_data)
const full = Side.joint(:awaiting_room)

fn ours(contents: Contents, is_polled: Bool) -> Side { :own(OwnPipe { is_polled, contents }) }

test "a poll is for whichever stream could be keeping the stage, or else it's the stage's own" {
  expect target_of(input: empty, output: empty) == :input
  expect target_of(input: full, output: full) == :output
  expect target_of(input: empty, output: full, is_unread: each(false, true)) == :unclear
  expect target_of(input: full, output: empty) == :own
  expect target_of(input: empty, output: empty, is_unread: true) == :own
}

test "a poll is only put down to one of our own pipes if that's set up for polling" {
  expect target_of(ours(:nothing, is_polled: true), empty, is_nonblocking: true) == :input
  expect target_of(ours(:nothing, is_polled: false), empty) == :unclear
  expect target_of(full, ours(:something, is_polled: true)) == :output
  expect target_of(full, ours(:something, is_polled: false)) == :own
}

test "an input that we can't look into is taken to be ready, unless it's nonblocking" {
  expect target_of(ours(:unknown, is_polled: false), empty) == :own
  expect target_of(ours(:unknown, is_polled: false), empty, is_nonblocking: true) == :unclear
}
