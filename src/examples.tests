// Builds runs for tests, a span at a time.
import ./blame { Flow }
import ./posture { Posture, Sighting }
import ./progress { Step }
import ./span { Snapshot, Span }

pub const span_length = 50_000

// Adds `count` spans in one state. `flows` has a character for each joint: `<` if it's waiting for
// data, `>` if it's waiting for room, and `x` if it's closed, and the stage before it has ended.
// `postures` may have one for each stage.
pub fn add_spans(edit spans: List<Span>, count: Int, flows: Str, postures: Str) {
  snapshot = Snapshot {
    is_running: flows.bytes.map(symbol => symbol != 'x') + [true],
    sightings: List.filled_by(flows.size + 1, index => Sighting {
      posture: posture_of(postures.get(index) else '?'),
    }),
    flows: flows.bytes.map(symbol => flow_of(symbol)),
  }

  for _ in 0..count {
    var next = Span(spans.last()?.end() else 0, flows.size + 1)
    next.record(snapshot, span_length)
    spans.push(next)
  }
}

table flow_of(symbol: u8) -> Flow {
  '<'  => :awaiting_data
  '>'  => :awaiting_room
  else => :closed
}

table posture_of(symbol: u8) -> Posture {
  'R'  => :running
  'D'  => :on_disk
  'S'  => :asleep
  'r'  => :reading
  'w'  => :writing
  else => :unknown
}

// Returns a run with the given number of spans in each state.
pub fn run_of(states: [(Int, Str)]) -> List<Span> {
  var spans = List<Span>()
  for (count, flows) in states { add_spans(edit spans, count, flows, "") }
  spans
}

// The same, with the stages' postures.
pub fn sampled_run_of(states: [(Int, Str, Str)]) -> List<Span> {
  var spans = List<Span>()
  for (count, flows, postures) in states { add_spans(edit spans, count, flows, postures) }
  spans
}

// Returns a run of three stages with a sort in the middle, given the flows as it reads and writes.
pub fn sort_run(reading: Str, writing: Str) -> List<Span> {
  var spans = run_of([(40, reading), (20, "x<"), (40, writing)])
  for index, edit span in spans {
    span.step = Step {
      stage: if index < 40 { 0 } else { 1 },
      is_writing: index < 40 or index >= 60,
    }

    if span.step.is_writing { span.joints[span.step.stage].bytes = 1_000_000 }
  }

  spans
}
