// Starts the stages, follows them until they end, and stops them at a signal.
import exec
import net
import sockets
import system
import tasks
import unix
import ./blame { Flow }
import ./forecast { Parallelism }
import ./helper { stop_signals }
import ./hindsight
import ./monitor { Monitor }
import ./outcome { Outcome }
import ./overrun
import ./procfs { StreamId }
import ./recorder { Recorder }
import ./relay { Change }
import ./sampler { Sampler }
import ./span { Snapshot, Span }
import ./stage { Connection, Stage }
import ./suspension

// After a signal, the stages get this long to end by themselves, since Ctrl-C has reached them too.
const time_before_forwarding = 500ms
const time_before_killing = 5s

pub data Run {
  spans: List<Span>,
  suspended: Duration,
  outcomes: List<Outcome>,
  parallelism: List<Parallelism>,  // of each stage
  has_leftovers: Bool,             // Background processes were still using a joint at the end.
  interruption: unix.SignalKind?,
}

// `monitors[i]` watches the joint between `stages[i]` and `stages[i + 1]`.
type Pipeline {
  stages: List<Stage> = [],
  monitors: List<Monitor>,
  flows: List<Flow>,  // as far as they've been recorded
  recorder: Recorder,
  sampler: Sampler,
  watch: suspension.Watch,
}
  claim every method { @recorder.stage_count() == (old @recorder).stage_count() }

// What the loop has to look into after a wait.
type Event = stage_changed(Size) | bulletin(Size)

// Runs the commands as a pipeline, until it ends or a signal tells us to stop it.
pub fn run(shell: Setting, commands: [Text]) -> Run {
  claim if succeeds {
    span.are_of(result.spans, commands.size)
      and result.outcomes.size == commands.size
      and result.parallelism.size == commands.size
  }

  sockets.receive_signals([:cont], continues => run_watched(shell, commands, continues))
}

fn run_watched(shell: Setting, commands: [Text], continues: sockets.SignalQueue) -> Run {
  claim if succeeds {
    span.are_of(result.spans, commands.size)
      and result.outcomes.size == commands.size
      and result.parallelism.size == commands.size
  }

  // Signals are caught before any stage starts, or an early one would leave it running unreported.
  (started, interruption) = sockets.until_signal(stop_signals, 10s, () => {
    var pipeline = tasks.uncanceled(forever, () => Pipeline.start(shell, commands, continues))
    pipeline.follow(forever)
    pipeline
  })

  var pipeline = started
  if interruption is some(signal) { pipeline.stop(signal) }

  Run {
    spans: hindsight.revise(pipeline.recorder.spans()),
    suspended: pipeline.recorder.suspended,
    outcomes: List.filled_by(commands.size, index => pipeline.outcome(index)),
    parallelism: List.filled_by(commands.size, index => pipeline.stages[index].parallelism()),
    has_leftovers: interruption is none
      and pipeline.monitors.any(monitor => monitor.state is :open),
    interruption,
  }
}

// Measures until the stages have ended, the time is up or this task is canceled.
fn Pipeline.follow(edit self, limit: Duration) {
  deadline = Clock.monotonic() + limit
  while @has_running_stage() and not tasks.is_canceled() {
    started = Clock.monotonic()
    time_to_wait = @recorder.time_to_wait(started)
    events = @wait(time_to_wait)
    pass = @watch.end_pass(overslept: Clock.monotonic() - started - time_to_wait)
    if pass.was_suspended {
      @record(until: pass.start)
      @recorder.leave_out(until: pass.end)
    }

    for event in events {
      match event {
        :bulletin(index) => @monitors[index].listen()
        :stage_changed(index) => {
          @record(until: pass.end)
          @stages[index].check()
        }
      }
    }

    if not @has_running_stage() {
      tasks.uncanceled(forever, () => monitor.hand_over(edit @monitors))
    }

    @update_progress()
    if @recorder.is_cut_due(pass.end) or not @has_running_stage() {
      @record(until: pass.end)
      @sample()
    }

    @pass_on_quits()
    if pass.end >= deadline { return }
  }
}

// Cuts off each writer that a plain pipe would have kept waiting until its reader quit.
fn Pipeline.pass_on_quits(edit self) {
  for index, edit monitor in reverse @monitors {
    quit = monitor.take_quit() else continue
    if overrun.at(quit, reader: @stages[index + 1].overrun) is some(found) {
      @stages[index].cut_off(found)
    }
  }
}

// Records the time up to `until`, with the changes at all the joints in the order that they came.
fn Pipeline.record(edit self, until: MonotonicTime) {
  var changes = List<(Size, Change)>()
  for index, edit monitor in @monitors {
    for change in monitor.take_changes() { changes.push((index, change)) }
  }

  changes.sort_by(((_, change)) => change.time)
  clock_start = Clock.monotonic() - Clock.monotonic_micros() * 1us
  var snapshot = @snapshot()
  for (index, change) in changes {
    if snapshot.flows[index] == change.flow { continue }
    @recorder.record(snapshot, until: min(clock_start + change.time * 1us, until))
    snapshot.flows[index] = change.flow
  }

  @recorder.record(snapshot, until)
  @flows = snapshot.flows
}

// The relays go on meanwhile, so a stage can write its last words.
fn Pipeline.stop(edit self, signal: unix.SignalKind) {
  @wind_down(time_before_forwarding)
  @signal_stages(signal)

  // Another Ctrl-C cuts this wait short.
  _ = sockets.until_signal([:int], 10s, () => @wind_down(time_before_killing))
  @signal_stages(:kill)

  // Whatever still holds a pipe open mustn't keep us.
  for edit monitor in @monitors { monitor.abandon() }

  // If sudo has put a stage out of our reach, another signal still has to end us.
  _ = sockets.until_signal(stop_signals, 10s, () => {
    tasks.uncanceled(forever, () => @follow(forever))
  })

  @sample()
}

// Gives the stages time to end. A signal may end a stage's shell before the program that it ran.
fn Pipeline.wind_down(edit self, limit: Duration) {
  deadline = Clock.monotonic() + limit
  @follow(limit)
  while @stages.any(stage => stage.has_orphans()) and Clock.monotonic() < deadline {
    if tasks.sleep(20ms) is not :woke { return }
    for edit stage in @stages { stage.find_processes() }
  }
}

// The last stage goes first, so that none takes the death of its writer for the end of its input.
fn Pipeline.signal_stages(edit self, signal: unix.SignalKind) {
  for edit stage in reverse @stages { stage.signal(signal) }
}

// Returns the processor time that this loop has used.
fn own_cpu() -> Duration { Process.read_clock(:thread) / 1000 * 1us }

fn own_stream(descriptor: Int) -> Connection {
  Connection { stdio: :inherit, stream: procfs.descriptor(Process.pid(), descriptor)?.stream }
}

// The first stage gets our own input, and the last our own output. Relaying those would take input
// that the stage never asked for, and hide that a stream is a file or a terminal.
fn Pipeline.start(shell: Setting, commands: [Text], continues: sockets.SignalQueue) -> Pipeline {
  claim if succeeds { result.recorder.stage_count() == commands.size }

  var monitors = List<Monitor>()
  var inputs: List<Connection> = [own_stream(0)]
  var outputs = List<Connection>()
  for _ in 1..commands.size {
    (started, output, input) = monitor.start()
    monitors.push(started)
    outputs.push(output)
    inputs.push(input)
  }

  outputs.push(own_stream(1))
  var pipeline = Pipeline {
    flows: List.filled(monitors.size, Flow.awaiting_data),
    monitors,
    sampler: Sampler(commands.size),
    recorder: Recorder(commands.size, Clock.monotonic()),
    watch: suspension.Watch(continues),
  }

  for index, command in commands {
    pipeline.stages.push(Stage.start(shell, command, inputs[index], outputs[index]))
    for end in [inputs[index].stdio, outputs[index].stdio] {
      if end is :conn(id) { Net.close(id) }
    }
  }

  pipeline
}

fn Pipeline.has_running_stage(self) -> Bool { @stages.any(stage => stage.is_running()) }

// Waits for at most `limit`, and returns the events that may have happened.
fn Pipeline.wait(self, limit: Duration) -> List<Event> {
  var watched = List<(exec.Awaited, Event)>()
  for index, stage in @stages {
    if stage.awaited() is some(target) { watched.push((target, :stage_changed(index))) }
  }

  for index, monitor in @monitors {
    if monitor.awaited() is some(target) { watched.push((target, :bulletin(index))) }
  }

  helper.wait_for_events(watched, limit)
}

fn Pipeline.update_progress(edit self) {
  fed = (@monitors.find_last_where(monitor => monitor.state is :finished) else -1) + 1
  @recorder.update_progress(stage: fed, written: @monitors.get(fed)?.totals.bytes else 0)
}

fn Pipeline.snapshot(self) -> Snapshot {
  Snapshot {
    is_running: @stages.map(stage => stage.is_running()),
    sightings: @stages.map(stage => stage.sighting),
    flows: @flows,
    ends: @sampler.ends,
  }
}

// Ends the current span, with what has been counted since the last one.
fn Pipeline.sample(edit self) {
  cpu_before = own_cpu()
  @sampler.sample(edit @stages, edit @monitors, @flows, edit @recorder)
  @watch.sample()
  @recorder.cut(sampling_cost: own_cpu() - cpu_before)
}

fn Pipeline.outcome(self, index: Size) -> Outcome {
  status = @stages[index].status else panic("every stage has ended")
  outcome.judge(status, left_input: @is_abandoned(index - 1), lost_reader: @is_abandoned(index))
}

// The ends of the pipeline have no joint, so SIGPIPE in the last stage is a failure, as in a shell.
fn Pipeline.is_abandoned(self, joint_index: Int) -> Bool {
  @monitors.get(joint_index) is some(monitor) and monitor.state is :abandoned
}
