import ./examples { run_of, span_length, sort_run }
import ./progress { Step }
import ./span { Party }

// Returns each phase's length in spans, and its leader.
fn outline(spans: [Span]) -> List<(Int, Party?)> {
  divide(spans).map(phase => (phase.spans.size, verdict.judge(phase.spans)?.leader.party))
}

test "a sort's reading, sorting and writing are judged separately" {
  expect outline(sort_run("<<", "x>")) == [(40, :stage(0)), (20, :stage(1)), (40, :stage(2))]
  expect divide(sort_run("<<", "x>")).map(phase => phase.gatherer()) == [1, none, none]
}

test "that's so even if it's the bottleneck throughout" {
  expect outline(sort_run("><", "x<")) == [(40, :stage(1)), (20, :stage(1)), (40, :stage(1))]
}

test "a bottleneck that moves away and comes back makes three phases" {
  expect outline(run_of([(50, "<"), (20, ">"), (50, "<")]))
    == [(50, :stage(0)), (20, :stage(1)), (50, :stage(0))]
}

test "a brief stall, or a quick back and forth, doesn't begin a phase" {
  expect outline(run_of([(50, "<"), (5, ">"), (50, "<")])).size == 1
  expect outline(
    run_of(List.filled_by(50, index => (2, if index % 2 == 0 { "<" } else { ">" })))
  ).size == 1
}

table State | flows: Str {
  starved   | "<<"
  middle    | "><"
  backed_up | ">>"
}

test "every span is in exactly one phase, and each of several can be judged" (
  states: List<(u8, State, Bool)>,
) {
  var spans = run_of([(1, "<<")])
  for (count, state, is_writing) in states {
    start = spans.size
    examples.add_spans(edit spans, count % 16, state.flows, "")
    for edit span in spans[start..] { span.step = Step { is_writing } }
  }

  phases = divide(spans)
  expect phases.flat_map(phase => phase.spans) == spans
  expect phases.size == 1 or phases.all(phase => phase.spans.size * span_length >= shortest_judged)
}

test "two steps that are long enough to judge never share a phase" (steps: List<(u8, State)>) {
  var spans = run_of([(1, "<<")]), long_steps = List<Step>()
  for index, (count, state) in steps.first_items(5) {
    start = spans.size
    step = Step { stage: (index + 1) / 2, is_writing: index % 2 == 0 }
    examples.add_spans(edit spans, count % 16, state.flows, "")
    for edit span in spans[start..] { span.step = step }
    if Int(count % 16) * span_length >= shortest_judged { long_steps.push(step) }
  }

  for phase in divide(spans) {
    expect long_steps.count(step => phase.spans.any(span => span.step == step)) <= 1
  }
}
