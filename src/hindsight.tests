import ./examples { run_of, sampled_run_of, span_length }
import ./span { Party }

// Returns how many spans' worth of blame the party ends up with.
fn blame_on(party: Party, spans: List<Span>) -> Int {
  span.total(revise(spans)).blame_on(party) / span_length
}

test "a stage that never caught up was the cause all along" {
  // Its writer ends, or its pipe fills at last.
  spans = sampled_run_of([(60, "<<", "SSr"), (40, each("x<", "><"), "wSr")])
  expect blame_on(:stage(1), spans) == 100
  expect span.total(revise(spans)).stages[1].starved == 0
}

test "a stage that keeps catching up isn't" {
  spans =
    sampled_run_of([(8, "<", "SS"), (2, "<", "Sr"), (8, "<", "SS"), (2, "<", "Sr"), (8, "x", "?S")])
  expect blame_on(:stage(0), spans) == 20 and blame_on(:stage(1), spans) == 8
}

test "a sort isn't blamed for the time that it waited for its input" {
  expect blame_on(:stage(1), sampled_run_of([(60, "<<", "Rrr"), (40, "x<", "?Rr")])) == 40
}

test "where data flows fast, the relay is believed" {
  var spans = sampled_run_of([(60, "<", "RR"), (40, ">", "wR")])
  for edit span in spans { span.joints[0].bytes = 1_000_000 }
  expect blame_on(:stage(1), spans) == 40
}

test "of two stages with backlogs, the one that finishes the run is blamed" {
  spans = sampled_run_of([(10, "<<", "SSS"), (10, "x<", "?SS"), (10, "xx", "??S")])
  expect blame_on(:stage(2), spans) == 30
}

test "without samples, nothing is revised" {
  spans = run_of([(60, "<<"), (40, "x<")])
  expect revise(spans) == spans
}

test "the first stage is innocent while it waits for our own input" {
  var spans = run_of([(10, "<"), (10, ">")])
  for edit span in spans { span.input_dry = span.length }
  expect blame_on(:input, spans) == 10 and blame_on(:stage(1), spans) == 10
}

test "the last stage is innocent while it waits for our own reader, even at a trickle" {
  var spans = sampled_run_of([(10, "<", "Sw"), (10, ">", "ww")])
  for edit span in spans { span.output_full = span.length }
  expect blame_on(:output, spans) == 20
}

test "no stage is blamed while the relay itself can't keep up" {
  var spans = run_of([(30, "<<")])
  for index, edit span in spans {
    span.copying = if index < 10 { 45_000 } else { 30_000 }
  }

  expect blame_on(:relay, spans) == 10 and blame_on(:stage(0), spans) == 20
}
