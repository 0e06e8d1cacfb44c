import ./examples { run_of, sampled_run_of }

// Returns the leader, followed by its rivals.
fn named(spans: [Span]) -> List<Party> {
  verdict = judge(spans) else return []
  [verdict.leader.party] + verdict.rivals.map(rival => rival.party)
}

expect named(run_of([(90, "><"), (10, "<<")])) == [:stage(1)]
expect named(run_of([(61, ">>"), (39, "<<")])) == [:stage(2)]
expect named(run_of([(60, ">>"), (40, "<<")])) == [:stage(2), :stage(0)]
expect named(run_of([(30, "<<"), (30, "><"), (30, ">>")])).size == 3
expect named(run_of([(3, "><")])).is_empty()

test "a stage that hardly waits for the leader makes it a close call" {
  expect named(sampled_run_of([(85, "><", "RRr"), (15, "><", "wRr")])) == [:stage(1), :stage(0)]
  expect named(sampled_run_of([(84, "><", "RRr"), (16, "><", "wRr")])) == [:stage(1)]
}

test "being busy at some other time doesn't make a rival" {
  expect named(sampled_run_of([(50, "<<", "Rrr"), (100, "x<", "?Rr")])) == [:stage(1)]
}

test "a measure is only counted while the party is blamed" {
  spans = run_of([(10, "><"), (30, ">>")])
  expect while_blamed(spans, :stage(1), span => span.stages[0].backed_up) == 500_000
  expect while_blamed([span.total(spans)], :stage(1), span => span.stages[0].backed_up) == 500_000
}
