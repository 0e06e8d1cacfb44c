// Adds up the time in each state, and cuts the run into spans.
import ./history { History }
import ./joint { chunk_bytes, trickle_bytes }
import ./posture
import ./progress { Progress }
import ./span { Micros, Snapshot, Span }

// The loop never waits for longer than this.
const longest_wait = 500ms

const shortest_span = 30ms

pub type Recorder {
  history: History,
  current: Span,
  progress: Progress = Progress {},
  counted_to: MonotonicTime,
  next_cut: MonotonicTime,
  pub readonly suspended: Duration = 0s,
}
  claim @history.leads_to(@current)
  claim @current.step.position() <= @progress.step.position()
  claim @progress.step.stage < @current.stage_count

  // So a run of any length is kept in at most 2,000 spans, and two more for each stage.
  claim @history.detail == 1000
  claim every method { @stage_count() == (old self).stage_count() }

pub spec fn Recorder.stage_count(self) -> Int { @current.stage_count }

pub fn Recorder.new(stage_count: Size, now: MonotonicTime) -> Recorder {
  claim result.stage_count() == stage_count

  Recorder {
    history: History.new(stage_count),
    current: Span(0, stage_count),
    counted_to: now,
    next_cut: now + shortest_span,
  }
}

// Counts the time from the last call as spent in this state. News of a change may come late, and
// then its time has been counted already.
pub fn Recorder.record(edit self, snapshot: Snapshot, until: MonotonicTime) {
  if until <= @counted_to { return }
  @current.record(snapshot, (until - replace(edit @counted_to, until)).micros())
}

// Leaves out the time from the last call, since a suspension is no stage's fault.
pub fn Recorder.leave_out(edit self, until: MonotonicTime) {
  @suspended += until - replace(edit @counted_to, until)
}

// `stage` is the last that has been given all its input, and has written `written` bytes in all.
pub fn Recorder.update_progress(edit self, stage: Size, written: Int) {
  require stage < @current.stage_count

  @progress.update(stage, written)
}

pub fn Recorder.add_cpu(edit self, stage: Size, cpu: Micros) { @current.add_cpu(stage, cpu) }

// What one relay did in a span. `copying` is the time that its calls took, and the other two are
// its times on a processor and in line for one.
pub data Work { bytes: Int, chunks: Int, copying: Int, cpu: Int, queued: Int }

// A relay may spend all its time on a few bytes at once, but it would take more if it fell behind.
fn Work.needed(self) -> Int {
  if @bytes < @chunks * trickle_bytes { 0 } else { @copying }
}

fn Work.running(self) -> Int { min(@cpu, @needed()) }

// On a busy machine, much of what seems to be a relay's waiting for the stages is spent in line,
// with bytes ready to copy. But being late holds nobody up if there's then little in the pipe.
fn Work.busy(self) -> Int {
  is_late = 4 * @bytes > @chunks * chunk_bytes
  max(@needed(), if is_late { @running() + @queued } else { 0 })
}

// Takes the work of each joint's relay. Call this once the stages' processor times have been added.
pub fn Recorder.add_work(edit self, relays: [Work]) {
  for joint, work in relays { @current.joints[joint].add_bytes(work.bytes) }
  running = relays.sum(work => work.running())

  // The relays wait in line side by side. Their waits only add up if the blamed stages need less of
  // the processors than they do.
  delays = relays.map(work => work.busy() - work.running())
  are_hungriest = running > @current.stages.sum(tally => tally.blamed_cpu)
  delay = if are_hungriest { delays.sum() } else { delays.max() else 0 }

  // However many there are, they keep up if even the busiest has plenty of time to spare.
  busiest = relays.map(work => work.busy()).max() else 0
  @current.copying = min(min(running + delay, 3 * busiest), @current.length)
}

pub fn Recorder.excuse_input(edit self) { @current.excuse_input() }

pub fn Recorder.is_cut_due(self, now: MonotonicTime) -> Bool {
  now >= @next_cut or @progress.step != @current.step
}

pub fn Recorder.time_to_wait(self, now: MonotonicTime) -> Duration {
  max(min(@next_cut - now, longest_wait), 0s)
}

// Ends the current span, and begins the next.
pub fn Recorder.cut(edit self, sampling_cost: Duration) {
  next = Span(@current.end(), @current.stage_count, @progress.step)
  @history.push(replace(edit @current, next))

  // Sampling takes a processor from the stages, so it's kept to a twentieth of the time. The random
  // part keeps it from falling into step with a stage that works to a rhythm.
  @next_cut = @counted_to + max(shortest_span, sampling_cost * 20) + Random.below(40_000) * 1us
}

pub fn Recorder.spans(self) -> List<Span> {
  claim result.size > 0 and span.is_run(result, @stage_count())

  if @history.spans.is_empty() { [@current] } else { @history.spans }
}

test "time for which we were suspended is left out" {
  snapshot = Snapshot { is_running: [true], sightings: [posture.Sighting {}], flows: [] }
  start = Clock.monotonic()
  var recorder = Recorder(1, start)
  recorder.record(snapshot, start + 10ms)
  recorder.leave_out(start + 1h)
  recorder.record(snapshot, start + 1h + 5ms)
  expect recorder.current.length == 15_000 and recorder.suspended == 1h - 10ms
}

fn copying_of(relays: [Work], blamed_cpu: Micros = 0) -> Int {
  stage_count = relays.size + 1
  snapshot = Snapshot {
    is_running: List.filled(stage_count, true),
    sightings: List.filled(stage_count, posture.Sighting {}),
    flows: relays.map(_ => :awaiting_data),
  }

  start = Clock.monotonic()
  var recorder = Recorder(stage_count, start)
  recorder.record(snapshot, start + 50ms)
  recorder.add_cpu(0, blamed_cpu)
  recorder.add_work(relays)
  recorder.current.copying
}

test "time in line for a processor counts as copying, if the pipes filled meanwhile" {
  (bytes, expected) = each((chunk_bytes, 45_000), (4096, 10_000), (100, 0))
  expect copying_of([Work { bytes, chunks: 1, copying: 10_000, cpu: 12_000, queued: 35_000 }])
    == expected
}

test "many relays only hold things up together if one of them is busy" {
  (queued, expected) = each((0, 15_000), (25_000, 50_000))
  work = Work { bytes: chunk_bytes, chunks: 1, copying: 5_000, cpu: 6_000, queued }
  expect copying_of(List.filled(20, work)) == expected
}

test "the relays' waits in line don't add up against a stage that computes more than they do" {
  (blamed_cpu, expected) = each((1_000, 48_000), (20_000, 18_000))
  work = Work { bytes: chunk_bytes, chunks: 1, copying: 1_000, cpu: 1_000, queued: 15_000 }
  expect copying_of([work, work, work], blamed_cpu) == expected
}
