// Times the passes of the relay, and cuts the run into spans.
import ./history { History }
import ./joint { chunk_bytes }
import ./posture
import ./progress { Progress }
import ./span { Micros, Snapshot, Span }

// The loop never waits for longer than this.
const longest_wait = 500ms

const shortest_span = 30ms

pub type Recorder {
  history: History,
  current: Span,
  progress: Progress = Progress {},
  last_pass: MonotonicTime,
  next_cut: MonotonicTime,
  passes: Int = 0,         // in the current span
  own_cpu: Duration = 0s,  // the relay's totals at the last sample
  own_queued: Duration = 0s,
  pub readonly suspended: Duration = 0s,
}
  claim @history.leads_to(@current)
  claim @current.step.position() <= @progress.step.position()
  claim @progress.step.stage < @current.stage_count

  // So a run of any length is kept in at most 2,000 spans, and two more for each stage.
  claim @history.detail == 1000
  claim every method { @stage_count() == (old self).stage_count() }

pub spec fn Recorder.stage_count(self) -> Int { @current.stage_count }

pub fn Recorder.new(stage_count: Size, now: MonotonicTime) -> Recorder {
  claim result.stage_count() == stage_count

  Recorder {
    history: History.new(stage_count),
    current: Span(0, stage_count),
    last_pass: now,
    next_cut: now + shortest_span,
  }
}

// Counts the time since the last call as spent in this state. The relay was at work for `copying`.
pub fn Recorder.record(edit self, snapshot: Snapshot, now: MonotonicTime, copying: Duration) {
  @current.record(snapshot, (now - replace(edit @last_pass, now)).micros())
  @current.copying += copying.micros()
  @passes += 1
}

// Leaves out the time since the last call, since a suspension is no stage's fault.
pub fn Recorder.leave_out(edit self, now: MonotonicTime) {
  @suspended += now - replace(edit @last_pass, now)
}

// `stage` is the last that has been given all its input, and has written `written` bytes in all.
pub fn Recorder.update_progress(edit self, stage: Size, written: Int) {
  require stage < @current.stage_count

  @progress.update(stage, written)
}

pub fn Recorder.add_bytes(edit self, joint: Size, bytes: Int) {
  @current.joints[joint].add_bytes(bytes)
}

pub fn Recorder.add_cpu(edit self, stage: Size, cpu: Micros) { @current.add_cpu(stage, cpu) }

// Takes the relay's total times on a processor and in line for one. On a busy machine, much of what
// seems to be its waiting for the stages is spent in that line, with bytes ready to copy.
pub fn Recorder.add_own_times(edit self, cpu: Duration, queued: Duration) {
  running = min((cpu - replace(edit @own_cpu, cpu)).micros(), @current.copying)
  in_line = (queued - replace(edit @own_queued, queued)).micros()

  // Being late holds nobody up if there's then little in the pipes.
  if @current.joints.any(joint => 4 * joint.bytes > @passes * chunk_bytes) {
    @current.copying = max(@current.copying, min(running + in_line, @current.length))
  }
}

pub fn Recorder.excuse_input(edit self) { @current.excuse_input() }

pub fn Recorder.is_cut_due(self) -> Bool {
  @last_pass >= @next_cut or @progress.step != @current.step
}

pub fn Recorder.time_to_wait(self) -> Duration { min(@next_cut - @last_pass, longest_wait) }

// Ends the current span, and begins the next.
pub fn Recorder.cut(edit self, sampling_cost: Duration) {
  next = Span(@current.end(), @current.stage_count, @progress.step)
  @history.push(replace(edit @current, next))
  @passes = 0

  // Sampling pauses the relay, so it's kept to a twentieth of the time. The random part keeps it
  // from falling into step with a stage that works to a rhythm.
  @next_cut = @last_pass + max(shortest_span, sampling_cost * 20) + Random.below(40_000) * 1us
}

pub fn Recorder.spans(self) -> List<Span> {
  claim result.size > 0 and span.is_run(result, @stage_count())

  if @history.spans.is_empty() { [@current] } else { @history.spans }
}

test "time for which we were suspended is left out" {
  snapshot = Snapshot { is_running: [true], sightings: [posture.Sighting {}], flows: [] }
  start = Clock.monotonic()
  var recorder = Recorder(1, start)
  recorder.record(snapshot, start + 10ms, copying: 0s)
  recorder.leave_out(start + 1h)
  recorder.record(snapshot, start + 1h + 5ms, copying: 0s)
  expect recorder.current.length == 15_000 and recorder.suspended == 1h - 10ms
}

test "time in line for a processor counts as copying, if the pipes filled meanwhile" {
  (bytes, expected) = each((chunk_bytes, 45_000), (100, 10_000))
  sightings = List.filled(2, posture.Sighting {})
  snapshot = Snapshot { is_running: [true, true], sightings, flows: [:awaiting_data] }
  start = Clock.monotonic()
  var recorder = Recorder(2, start)
  recorder.record(snapshot, start + 50ms, copying: 10ms)
  recorder.add_bytes(0, bytes)
  recorder.add_own_times(cpu: 12ms, queued: 35ms)
  expect recorder.current.copying == expected
}
