// Builds runs for tests, a span at a time, and reads their verdicts.
import random
import ./blame { Flow }
import ./ends { Ends, Idle }
import ./history { History }
import ./posture { Posture, Sighting }
import ./progress { Step }
import ./span { Party, Snapshot, Span }
import ./verdict { Verdict }

pub const span_length = 50_000

// `flows` has a character for each joint: `<` if it's waiting for data, `>` if it's waiting for
// room, and `x` if it's closed, and the stage before it has ended. `postures` may have one for each
// stage.
fn snapshot_of(flows: Str, postures: Str) -> Snapshot {
  Snapshot {
    is_running: flows.bytes.map(symbol => symbol != 'x') + [true],
    sightings: List.filled_by(flows.size + 1, index => sighting_of(postures.get(index) else '?')),
    flows: flows.bytes.map(symbol => flow_of(symbol)),
  }
}

// Returns a span in which every stage waits for the first.
pub fn span_of(start: Int, length: Int, stage_count: Size, step: Step = Step {}) -> Span {
  var made = Span(start, stage_count, step)
  made.record(snapshot_of("<".repeat(stage_count - 1), ""), length)
  made
}

// Adds `count` spans in one state.
pub fn add_spans(
  edit spans: List<Span>,
  count: Int,
  flows: Str,
  postures: Str,
  length: Int = span_length,
) {
  snapshot = snapshot_of(flows, postures)
  for _ in 0..count {
    var next = Span(spans.last()?.end() else 0, flows.size + 1)
    next.record(snapshot, length)
    spans.push(next)
  }
}

table flow_of(symbol: u8) -> Flow {
  '<'  => :awaiting_data
  '>'  => :awaiting_room
  else => :closed
}

// `B` is a stage that does both: it computes on one thread, and waits for input on another. `T`
// is a threaded stage that only computes. `W` computes while its output is blocked, `A` does all
// three, and `b` waits for both of its streams. `C` computes, and reads and writes a little as it
// goes.
fn sighting_of(symbol: u8) -> Sighting {
  Sighting {
    posture: posture_of(symbol),
    threads: if symbol is 'A' | 'B' | 'T' | 'W' | 'b' { 2 } else { 1 },
    is_flat_out: symbol is 'A' | 'B' | 'C' | 'R' | 'T' | 'W',
    is_reading: symbol is 'A' | 'B' | 'b' | 'r',
  }
}

table posture_of(symbol: u8) -> Posture {
  'C' or 'R' or 'T'        => :running
  'D'                      => :on_disk
  'S'                      => :asleep
  'r' or 'B'               => :reading
  'w' or 'W' or 'A' or 'b' => :writing
  else                     => :unknown
}

// Returns a run with the given number of spans in each state.
pub fn run_of(states: [(Int, Str)]) -> List<Span> {
  var spans = List<Span>()
  for (count, flows) in states { add_spans(edit spans, count, flows, "") }
  spans
}

// The same, with the stages' postures.
pub fn sampled_run_of(states: [(Int, Str, Str)]) -> List<Span> {
  var spans = List<Span>()
  for (count, flows, postures) in states { add_spans(edit spans, count, flows, postures) }
  spans
}

// Returns what would be recorded of a run that spends so many milliseconds in each state. The
// joints are timed exactly, but the stages are only sampled, and `detail` limits the history. An
// end can only be seen to be idle if it's a pipe.
pub fn recording_of(
  states: [(Int, Text, Text)],
  seed: u16,
  detail: Size,
  ends_are_pipes: Bool = false,
) -> List<Span> {
  stage_count = states[0].2.size
  var rng = random.new(seed)
  var history = History.new(stage_count, detail)
  var current = Span(0, stage_count)
  var sightings = List.filled(stage_count, Sighting {}), ends = Ends {}, until_sample = 30
  var has_read = false
  for (duration, flows, postures) in states {
    actual = snapshot_of(flows, postures)
    step = Step { stage: flows.count("x") }
    if step != current.step { until_sample = 0 }
    var left = duration
    while left > 0 {
      elapsed = min(left, until_sample)
      current.record(Snapshot { ..actual, sightings, ends }, 1000 * elapsed)
      has_read = has_read or actual.sightings[0].is_reading or postures.starts_with("C")
      left -= elapsed
      until_sample -= elapsed
      if until_sample > 0 { continue }

      sightings = actual.sightings
      first = if sightings[0].is_reading { Posture.reading } else { sightings[0].posture }
      last = sightings[stage_count - 1].posture
      idle = Idle {
        input: ends_are_pipes and not has_read,
        output: ends_are_pipes and last is not :writing and not postures.ends_with("C"),
      }

      if idle.input { current.excuse_input() }
      ends.sample(first, last, idle)
      has_read = false
      next = Span(current.end(), stage_count, step)
      history.push(replace(edit current, next))
      until_sample = 30 + rng.below(40)
    }
  }

  history.push(current)
  history.spans
}

// Returns a run of three stages with a sort in the middle, given the flows as it reads and writes.
pub fn sort_run(reading: Str, writing: Str) -> List<Span> {
  var spans = run_of([(40, reading), (20, "x<"), (40, writing)])
  for index, edit span in spans {
    span.step = Step {
      stage: if index < 40 { 0 } else { 1 },
      is_writing: index < 40 or index >= 60,
    }

    if span.step.is_writing { span.joints[span.step.stage].bytes = 1_000_000 }
  }

  spans
}

pub type StageCount = Int where 1 <= it <= 4
pub type Memory = Int where 0 <= it <= 5
pub type Repeats = Int where 1 <= it <= 4

// Some spans of a run, in any state at all. A run of fewer than four stages uses the first items.
pub data Sample {
  is_running: [Bool; 4],
  sightings: [Sighting; 4],
  flows: [Flow; 3],
  ends: [Memory; 2],
  stages_from_end: u8,  // where the end of the data has got to
  is_writing: Bool,
  repeats: Repeats,
  length: u16,
  copying: u16,
  cpu: [u16; 4],
  bytes: [u16; 3],
}

// The times are scaled up so that a few samples are long enough to judge.
fn Sample.span(self, start: Int, stage_count: StageCount) -> Span {
  last = stage_count - 1
  stage = last - Int(@stages_from_end) % stage_count
  step = Step { stage, is_writing: @is_writing and stage < last }
  var made = Span(start, stage_count, step)
  snapshot = Snapshot {
    is_running: copy @is_running[..stage_count],
    sightings: copy @sightings[..stage_count],
    flows: copy @flows[..last],
    ends: Ends { input: @ends[0], output: @ends[1] },
  }

  made.record(snapshot, 20 * Int(@length))
  made.copying = min(20 * Int(@copying), made.length)
  for index, cpu in @cpu[..stage_count] { made.add_cpu(index, 20 * Int(cpu)) }
  for joint, bytes in @bytes[..last] { made.joints[joint].bytes = bytes }
  made
}

pub data AnyRun { stage_count: StageCount, first: Sample, rest: List<Sample> }

pub fn AnyRun.spans(self) -> List<Span> {
  var spans = List<Span>()
  for sample in [@first] + @rest {
    for _ in 0..sample.repeats {
      spans.push(sample.span(spans.last()?.end() else 0, @stage_count))
    }
  }

  spans
}

// Returns what's kept of a run in which the spans are repeated so many times.
pub fn repeated(spans: [Span], times: Int) -> List<Span> {
  var history = History.new(spans[0].stage_count)
  for _ in 0..times {
    for one in spans {
      var next = Span(history.spans.last()?.end() else 0, one.stage_count, one.step)
      next.absorb(one)
      history.push(next)
    }
  }

  history.spans
}

// Returns the leader, followed by its rivals.
pub fn named_by(found: Verdict) -> List<Party> {
  [found.leader.party] + found.rivals.map(rival => rival.party)
}

// The same for the verdict on some spans, or nobody if they're too short to judge.
pub fn named(spans: [Span]) -> List<Party> { named_by(verdict.judge(spans) else return []) }
