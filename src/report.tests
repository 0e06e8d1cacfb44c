import ./blame { Flow }
import ./ends { Ends }
import ./hindsight
import ./posture { Sighting }
import ./progress { Step }
import ./span { Snapshot }

// One span of a three-stage run, in any state at all.
data Sample {
  is_running: [Bool; 3],
  sightings: [Sighting; 3],
  flows: [Flow; 2],
  is_input_dry: Bool,
  is_output_full: Bool,
  is_writing: Bool,
  length: u16,
  copying: u16,
  cpu: [u16; 3],
  bytes: [u16; 2],
}

// The times are scaled up so that a few samples are long enough to judge.
fn Sample.span(self, start: Int) -> Span {
  var made = Span { ..Span(start, 3), step: Step { is_writing: @is_writing } }
  snapshot = Snapshot {
    is_running: copy @is_running[..],
    sightings: copy @sightings[..],
    flows: copy @flows[..],
    ends: Ends {
      input: if @is_input_dry { 1 } else { 0 },
      output: if @is_output_full { 1 } else { 0 },
    },
  }

  made.record(snapshot, 20 * Int(@length))
  made.copying = min(20 * Int(@copying), made.length)
  for stage, cpu in @cpu { made.add_cpu(stage, 20 * Int(cpu)) }
  for joint, bytes in @bytes { made.joints[joint].bytes = bytes }
  made
}

fn spans_of(first: Sample, rest: [Sample]) -> List<Span> {
  var spans: List<Span> = [first.span(0)]
  for sample in rest { spans.push(sample.span(spans[spans.size - 1].end())) }
  spans
}

test "hindsight neither loses blame, nor gives it to a stage that's backed up" (
  first: Sample,
  rest: List<Sample>,
) {
  measured = spans_of(first, rest)
  for index, revised in hindsight.revise(measured) {
    expect revised.blame.values().sum() == revised.length
    for stage, joint in measured[index].joints {
      if joint.awaiting_room > 0 { expect revised.blame_on(:stage(stage)) == 0 }
    }
  }
}

test "any run gets a report with a verdict" (
  first: Sample,
  rest: List<Sample>,
  commands: [Text; 3],
) {
  run = Run {
    spans: hindsight.revise(spans_of(first, rest)),
    suspended: 0s,
    outcomes: [:finished, :finished, :finished],
    has_leftovers: false,
    interruption: none,
  }

  headline = render(commands, run).lines()[2]
  expect ["Bottleneck: ", "Close call: ", "Too short"].any(label => headline.starts_with(label))
}
