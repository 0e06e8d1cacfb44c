import ./examples { named, run_of, sampled_run_of }

expect named(run_of([(90, "><"), (10, "<<")])) == [:stage(1)]
expect named(run_of([(61, ">>"), (39, "<<")])) == [:stage(2)]
expect named(run_of([(60, ">>"), (40, "<<")])) == [:stage(2), :stage(0)]
expect named(run_of([(30, "<<"), (30, "><"), (30, ">>")])).size == 3
expect named(run_of([(3, "><")])).is_empty()

test "a stage that hardly waits for the leader makes it a close call" {
  expect named(sampled_run_of([(85, "><", "RRr"), (15, "><", "wRr")])) == [:stage(1), :stage(0)]
  expect named(sampled_run_of([(84, "><", "RRr"), (16, "><", "wRr")])) == [:stage(1)]
}

test "a stage that works beside the leader has its own blame counted as work too" {
  expect named(sampled_run_of([(15, "<", "Rr"), (70, ">", "RR"), (30, ">", "wR")])).size == 2
  expect named(sampled_run_of([(14, "<", "Rr"), (70, ">", "RR"), (30, ">", "wR")])).size == 1
  expect named(sampled_run_of([(30, "<", "Rr"), (66, ">", "RR"), (34, ">", "wR")])).size == 1
}

test "the reader of our output is at work at least while it blocks the last stage" {
  blocked = each(84, 85)
  var spans = run_of([(100, "<")])
  for edit span in spans[..blocked] { span.output_blocked = span.length }
  expect named(spans).has(:output) == (blocked == 85)
}

test "being busy at some other time doesn't make a rival" {
  expect named(sampled_run_of([(50, "<<", "Rrr"), (100, "x<", "?Rr")])) == [:stage(1)]
}

test "a stage that keeps its one thread on a processor is a rival, whatever the samples say" {
  var spans = sampled_run_of([(20, "<", "Rr")])
  for edit span in spans { span.add_cpu(1, 45_000) }
  expect named(spans) == [:stage(0), :stage(1)]
}

// The second stage is threaded, and uses three processors while it's blamed.
fn threaded_run(spans_blamed: Int, cpu_otherwise: Int) -> List<Span> {
  var spans = sampled_run_of([(80, "<", "Rr"), (spans_blamed, ">", "wR")])
  for index, edit span in spans {
    span.stages[1].threaded = span.length
    span.add_cpu(1, if index < 80 { cpu_otherwise } else { 150_000 })
  }

  spans
}

test "a threaded stage is measured against its own top speed" {
  expect named(threaded_run(20, cpu_otherwise: 145_000)) == [:stage(0), :stage(1)]
  expect named(threaded_run(20, cpu_otherwise: 60_000)) == [:stage(0)]
  expect named([span.total(threaded_run(20, cpu_otherwise: 60_000))]) == [:stage(0)]
  expect named(threaded_run(0, cpu_otherwise: 145_000)) == [:stage(0)]
}
