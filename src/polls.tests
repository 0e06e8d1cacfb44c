// Returns how many polls on an empty pipe are taken for the stage's own, out of 100.
fn own_polls(shown: Habits, is_fed: Bool, is_nonblocking: Bool = false) -> Int {
  var habits = shown, count = 0
  for _ in 0..100 {
    if not habits.see_polling(has_input: false, is_fed, is_nonblocking) { count += 1 }
  }

  count
}

test "a poll that left input unread speaks for the next few" {
  var habits = Habits {}
  expect own_polls(habits, is_fed: each(false, true)) == 0
  expect not habits.see_polling(has_input: true, is_fed: true, is_nonblocking: false)
  expect own_polls(habits, is_fed: each(false, true)) == samples_remembered
}

test "a plain reader's polls are its own, until it has long taken its input in some other way" {
  var habits = Habits {}
  habits.see_reading()
  expect own_polls(habits, is_fed: false) == 100
  expect own_polls(habits, is_fed: true) == inputs_remembered
  expect own_polls(habits, is_fed: false, is_nonblocking: true) == 0
}
