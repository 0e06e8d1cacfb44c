// Starts the stages, and runs the one loop that relays between them.
import error
import exec
import net
import sockets
import system
import tasks
import unix
import ./ends { Ends }
import ./helper { stop_signals }
import ./hindsight
import ./joint { Joint }
import ./outcome { Outcome }
import ./own_pipe { OwnPipe, OwnPipes }
import ./posture { Posture }
import ./procfs { StreamId }
import ./recorder { Recorder }
import ./span { Snapshot, Span }
import ./stage { Connection, Stage }
import ./stall
import ./suspension

// After a signal, the stages get this long to end by themselves, since Ctrl-C has reached them too.
const time_before_forwarding = 500ms
const time_before_killing = 5s

pub data Run {
  spans: List<Span>,
  suspended: Duration,
  outcomes: List<Outcome>,
  has_leftovers: Bool,  // Background processes were still using a joint at the end.
  interruption: unix.SignalKind?,
}

// `joints[i]` is between `stages[i]` and `stages[i + 1]`.
type Pipeline {
  stages: List<Stage> = [],
  joints: List<Joint> = [],
  recorder: Recorder,
  ends: Ends = Ends {},
  own_pipes: OwnPipes,
  stalls: stall.Detector = stall.Detector(),
  watch: suspension.Watch,
}
  claim every method { @recorder.stage_count() == (old @recorder).stage_count() }

// What the loop has to look into after a wait, besides pumping the joints.
type Event = stage_changed(Size) | reader_changed(Size)

// A time for which a stage kept the relay waiting for a pipe's lock.
data Stall { stage: Size, time: Duration }

// Runs the commands as a pipeline, until it ends or a signal tells us to stop it.
pub fn run(shell: Setting, commands: [Text]) -> Run {
  claim if succeeds {
    span.are_of(result.spans, commands.size) and result.outcomes.size == commands.size
  }

  sockets.receive_signals([:cont], continues => run_watched(shell, commands, continues))
}

fn run_watched(shell: Setting, commands: [Text], continues: sockets.SignalQueue) -> Run {
  claim if succeeds {
    span.are_of(result.spans, commands.size) and result.outcomes.size == commands.size
  }

  // Signals are caught before any stage starts, or an early one would leave it running unreported.
  (started, interruption) = sockets.until_signal(stop_signals, 10s, () => {
    var pipeline = tasks.uncanceled(forever, () => Pipeline.start(shell, commands, continues))
    pipeline.relay(forever)
    pipeline
  })

  var pipeline = started
  if interruption is some(signal) { pipeline.stop(signal) }

  Run {
    spans: hindsight.revise(pipeline.recorder.spans()),
    suspended: pipeline.recorder.suspended,
    outcomes: List.filled_by(commands.size, index => pipeline.outcome(index)),
    has_leftovers: interruption is none
      and pipeline.joints.any(joint => joint.state is :handed_over),
    interruption,
  }
}

// Relays and measures until the pipeline is over, the time is up or this task is canceled.
fn Pipeline.relay(edit self, limit: Duration) {
  started = Clock.monotonic()
  while not @is_over() and not tasks.is_canceled() {
    snapshot = @snapshot()
    time_to_wait = @recorder.time_to_wait()
    due = Clock.monotonic() + time_to_wait
    events = @wait(time_to_wait)
    woke = Clock.monotonic()
    stalled = @pump()
    @advance(events)
    (now, was_suspended) = @watch.end_pass(overslept: woke - due)
    if was_suspended {
      @recorder.leave_out(now)
    } else {
      unstalled = now - (stalled?.time else 0s)
      @recorder.record(snapshot, unstalled, copying: unstalled - woke)
      if stalled is some(by) {
        @recorder.record(snapshot.stalled_by(by.stage), now, copying: 0s)
      }
    }

    if @recorder.is_cut_due() or @is_over() { @sample() }
    if now - started >= limit { return }
  }
}

// The relay goes on meanwhile, so a stage can write its last words.
fn Pipeline.stop(edit self, signal: unix.SignalKind) {
  @wind_down(time_before_forwarding)
  @signal_stages(signal)

  // Another Ctrl-C cuts this wait short.
  _ = sockets.until_signal([:int], 10s, () => @wind_down(time_before_killing))
  @signal_stages(:kill)

  // Whatever still holds a pipe open mustn't keep us.
  for edit joint in @joints { joint.abandon() }

  // If sudo has put a stage out of our reach, another signal still has to end us.
  _ = sockets.until_signal(stop_signals, 10s, () => {
    tasks.uncanceled(forever, () => @relay(forever))
  })

  @sample()
}

// Gives the stages time to end. A signal may end a stage's shell before the program that it ran.
fn Pipeline.wind_down(edit self, limit: Duration) {
  deadline = Clock.monotonic() + limit
  @relay(limit)
  while @stages.any(stage => stage.has_orphans()) and Clock.monotonic() < deadline {
    if tasks.sleep(20ms) is not :woke { return }
    for edit stage in @stages { stage.find_processes() }
  }
}

// The last stage goes first, so that none takes the death of its writer for the end of its input.
fn Pipeline.signal_stages(edit self, signal: unix.SignalKind) {
  for edit stage in reverse @stages { stage.signal(signal) }
}

// Returns the processor time that this loop has used.
fn own_cpu() -> Duration { Process.read_clock(:thread) / 1000 * 1us }

// Returns the read end, the write end, and the pipe's name in /proc. The runtime doesn't give out a
// descriptor's number, so that's found by looking for one that we didn't have before.
fn new_pipe() -> (net.Conn, net.Conn, StreamId?) {
  pid = Process.pid()
  before = Set.of(procfs.descriptor_numbers(pid))
  match Exec.pipe() {
    :ok(read_end, write_end) => {
      numbers = procfs.descriptor_numbers(pid).filter(number => not before.has(number))
      added = numbers.filter_map(number => procfs.descriptor(pid, number))
      (read_end, write_end, added.first_where(open => open.is_write_only())?.stream)
    }
    :failed(cause) => fail error.other("can't make a pipe: {cause}")
  }
}

fn own_stream(descriptor: Int) -> Connection {
  Connection { stdio: :inherit, stream: procfs.descriptor(Process.pid(), descriptor)?.stream }
}

// The first stage gets our own input, and the last our own output. Relaying those would take input
// that the stage never asked for, and hide that a stream is a file or a terminal.
fn Pipeline.start(shell: Setting, commands: [Text], continues: sockets.SignalQueue) -> Pipeline {
  claim if succeeds { result.recorder.stage_count() == commands.size }

  var joints = List<Joint>()
  var inputs: List<Connection> = [own_stream(0)]
  var outputs = List<Connection>()

  // Our copies of the stages' own ends of the pipes, which close when this function returns.
  var stage_ends = List<net.Conn>()
  for _ in 1..commands.size {
    (source, output, output_stream) = new_pipe()
    (input, sink, input_stream) = new_pipe()
    joints.push(Joint(source, sink))
    outputs.push(Connection { stdio: :conn(output.id()), stream: output_stream })
    inputs.push(Connection { stdio: :conn(input.id()), stream: input_stream })
    stage_ends.push(output)
    stage_ends.push(input)
  }

  outputs.push(own_stream(1))
  (_, _, some_pipe) = new_pipe()
  var pipeline = Pipeline {
    joints,
    own_pipes: OwnPipes(some_pipe),
    recorder: Recorder(commands.size, Clock.monotonic()),
    watch: suspension.Watch(continues),
  }

  for index, command in commands {
    pipeline.stages.push(Stage.start(shell, command, inputs[index], outputs[index]))
  }

  pipeline
}

fn Pipeline.has_running_stage(self) -> Bool { @stages.any(stage => stage.is_running()) }

fn Pipeline.is_over(self) -> Bool {
  not @has_running_stage() and @joints.all(joint => joint.state is not :open)
}

// Waits for at most `limit`, and returns the events that may have happened.
fn Pipeline.wait(self, limit: Duration) -> List<Event> {
  var targets = List<exec.Awaited>(), events = List<Event>()
  for index, stage in @stages {
    target = stage.awaited() else continue
    targets.push(target)
    events.push(:stage_changed(index))
  }

  for index, joint in @joints {
    target = joint.reader_watch() else continue
    targets.push(target)
    events.push(:reader_changed(index))
  }

  targets.append(@joints.filter_map(joint => joint.awaited()))
  helper.wait_for_any(targets, limit).filter_map(index => events.get(index))
}

// The runtime may not tell of one joint while another is busy, so all of them are tried.
fn Pipeline.pump(edit self) -> Stall? {
  var longest = Stall { stage: 0, time: 0s }
  for index, edit joint in @joints {
    times = joint.pump()
    if times.reading > longest.time { longest = Stall { stage: index, time: times.reading } }
    if times.writing > longest.time { longest = Stall { stage: index + 1, time: times.writing } }
  }

  if @stalls.is_stall(longest.time) { longest } else { none }
}

// Does the rest of what can be done without waiting.
fn Pipeline.advance(edit self, events: [Event]) {
  for event in events {
    match event {
      :stage_changed(index) => @stages[index].check()
      :reader_changed(index) => @joints[index].check_reader()
    }
  }

  if not @has_running_stage() {
    for edit joint in @joints { joint.hand_over() }
  }

  fed = (@joints.find_last_where(joint => joint.state is :finished) else -1) + 1
  @recorder.update_progress(stage: fed, written: @joints.get(fed)?.bytes_passed else 0)
}

fn Pipeline.snapshot(self) -> Snapshot {
  Snapshot {
    is_running: @stages.map(stage => stage.is_running()),
    sightings: @stages.map(stage => stage.sighting),
    flows: @joints.map(joint => joint.flow()),
    ends: @ends,
  }
}

// Ends the current span, with what has been counted since the last one.
fn Pipeline.sample(edit self) {
  cpu_before = own_cpu()

  // These come first, since they show how things stood before the relay paused.
  output = @own_pipes.look_at_output()
  input = @own_pipes.look_at_input()
  for index, edit joint in @joints { @recorder.add_bytes(index, joint.count_bytes()) }
  for index, edit stage in @stages {
    stage.sample()
    @recorder.add_cpu(index, stage.count_cpu())
  }

  // A stage that has just drained a ready input waits for a moment, as its feeder refills the pipe.
  if @stages[0].sighting.is_reading and input.contents is :something { @stages[0].sample() }

  @sample_ends(input, output)
  if procfs.own_time_queued() is some(queued) { @recorder.add_own_times(own_cpu(), queued) }
  @watch.sample()
  @recorder.cut(sampling_cost: own_cpu() - cpu_before)
}

fn Pipeline.sample_ends(edit self, input: OwnPipe, output: OwnPipe) {
  idle = ends.Idle {
    input: @stages[0].has_read_nothing() and input.contents is :something,
    output: output.contents is :nothing,
  }

  if idle.input { @recorder.excuse_input() }
  first = if @stages[0].sighting.is_reading { Posture.reading } else { @posture(0, input, output) }
  last = @posture(@joints.size, input, output)
  @ends.sample(
    first: ends.first_before_pause(first, @joints.first()?.flow(), input.contents),
    last: ends.last_before_pause(last, @joints.last()?.flow(), output.contents),
    idle,
  )
}

// Returns the posture of a stage at its last sample, with a wait for either of its streams resolved
// where it can be.
fn Pipeline.posture(self, stage: Size, input: OwnPipe, output: OwnPipe) -> Posture {
  posture = @stages[stage].sighting.posture

  // The relay never keeps a pipe locked, so that's done by our feeder or our reader. A lone stage
  // may hold either lock while it waits for the other, so there it can't be told.
  if posture is :locked_out and not @joints.is_empty() {
    return if stage == 0 { :reading } else { :writing }
  }

  if posture is not :polling { return posture }
  may_lack_input = match @joints.get(stage - 1) {
    some(joint) => joint.flow() is :awaiting_data
    none => input.may_lack_data()
  }

  may_lack_room = match @joints.get(stage) {
    some(joint) => joint.flow() is :awaiting_room
    none => output.may_lack_room()
  }

  ends.resolve_polling(may_lack_input, may_lack_room)
}

fn Pipeline.outcome(self, index: Size) -> Outcome {
  status = @stages[index].status else panic("every stage has ended")
  outcome.judge(status, left_input: @is_abandoned(index - 1), lost_reader: @is_abandoned(index))
}

// The ends of the pipeline have no joint, so SIGPIPE in the last stage is a failure, as in a shell.
fn Pipeline.is_abandoned(self, joint_index: Int) -> Bool {
  @joints.get(joint_index) is some(joint) and joint.state is :abandoned
}
