// One stage of the pipeline, as a child process.
import error
import exec
import system
import tasks
import unix
import ./forecast { Parallelism }
import ./outcome { Status }
import ./overrun { Overrun }
import ./posture { Sighting, Streams }
import ./procfs

// What a stage is given as its input or output, and how /proc names that.
pub data Connection { stdio: exec.Stdio, stream: procfs.StreamId? }

pub type Stage {
  child: exec.Child,
  streams: Streams,
  pub readonly sighting: Sighting = Sighting {},  // at the last sample
  pub readonly status: Status? = none,            // none while it runs
  pub readonly overrun: Overrun? = none,          // if it has been cut off for one
  pub readonly sampled_at: Int = 0,               // by `Clock.monotonic_micros`
  cpu: Int = 0,                                   // the most that it has been seen to have used
  counted_cpu: Int = 0,
  tree: procfs.Tree = procfs.Tree {},  // at the last sample
  orphans: List<procfs.Process> = [],  // those that were in it, and have outlived their parents
  bytes_read: Int? = none,
  most_threads: Parallelism = 1,  // that it has been seen to have
}

// The stage stays in our process group, so that it can use the terminal as it would from a shell.
pub fn Stage.start(shell: Setting, command: Str, input: Connection, output: Connection) -> Stage {
  options = exec.Start {
    input: input.stdio,
    output: output.stdio,
    error: :inherit,
    group: :inherit,
    passes_inherited_fds: true,
  }

  match exec.start(exec.any_program(shell, ["-c", "--", command]), options) {
    :started(child) => {
      Exec.defer_reaping(child, true)  // No wait uses up its status, or frees its process ID.
      Stage { child, streams: Streams { input: input.stream, output: output.stream } }
    }
    :not_runnable => fail error.other("can't start {shell}: it isn't a program")
    :failed(cause) => fail error.other("can't start {shell}: {cause}")
  }
}

pub fn Stage.is_running(self) -> Bool { @status is none }

pub fn Stage.awaited(self) -> exec.Awaited? {
  if @is_running() { :child(@child.id()) } else { none }
}

// Collects the stage's status if it has ended.
pub fn Stage.check(edit self) {
  if not Exec.has_ended(@child) {
    // This uses up any news that the stage was stopped, which would keep waking the loop.
    _ = tasks.limit_waits(1ms, () => Exec.wait(@child))
    return
  }

  if Exec.resource_usage(@child) is :ok(user, kernel, _) { @cpu = max(@cpu, user + kernel) }
  @status = match exec.wait_for_end(@child) {
    :exited(code) => :exited(code)
    :killed(signal) => :killed(signal)
    :timed_out => none  // We've been told to stop, and will ask again as we do.
    :gone => panic("a stage that has ended has a status")
  }
}

// Brings the stage's tree and its orphans up to date.
pub fn Stage.find_processes(edit self) {
  tree = if @is_running() { procfs.tree(Exec.pid(@child)) } else { procfs.Tree {} }
  @orphans = tree.strays(@tree.processes + @orphans)
  @tree = tree
}

pub fn Stage.has_orphans(self) -> Bool { not @orphans.is_empty() }

// Signals the stage's shell and all that it has started, as a terminal would.
pub fn Stage.signal(edit self, signal: unix.SignalKind) {
  @find_processes()
  shell = Exec.pid(@child)

  // These fail for a process that has just ended, or that sudo has put out of our reach.
  if @is_running() { _ = Exec.signal(@child, signal, false) }
  for process in @tree.processes + @orphans {
    if process.pid == shell { continue }
    _ = ProcessControl.signal_exact(process.pid, process.stat.start_time, signal)
  }
}

// Gives SIGPIPE to the program that would have got it in a plain pipeline.
pub fn Stage.cut_off(edit self, found: Overrun) {
  @overrun = found
  @find_processes()
  writer = found.writer(@tree, @streams) else return
  @overrun = found.by(writer)

  // This fails if it has just ended, or if sudo has put it out of our reach.
  _ = ProcessControl.signal_exact(writer.process.pid, writer.process.stat.start_time, :pipe)
}

// Looks at the stage's processes in /proc.
pub fn Stage.sample(edit self) {
  @find_processes()
  if not @is_running() {
    @sighting = Sighting {}
    return
  }

  @cpu = max(@cpu, @tree.cpu())
  @sampled_at = Clock.monotonic_micros()
  seen = posture.observe(@tree, @streams, uptime: Process.read_clock(:since_boot) / 1000)
  @most_threads = max(@most_threads, seen.threads)
  @sighting.update(seen)
}

// Its processes share the flag, so its shell has it too.
pub fn Stage.is_input_nonblocking(self) -> Bool {
  procfs.descriptor(Exec.pid(@child), 0)?.is_nonblocking() else false
}

// Call this if the last sample found the stage polling for something of its own.
pub fn Stage.set_polls_aside(edit self) { @sighting.posture = @sighting.polls_aside }

pub fn Stage.parallelism(self) -> Parallelism { min(@most_threads, Process.cpu_count()) }

// Returns how many bytes the stage has read since the last call, if that's known.
pub fn Stage.count_bytes_read(edit self) -> Int? {
  before = replace(edit @bytes_read, @tree.bytes_read())
  (try @bytes_read) - (try before)
}

// Returns the processor time that the stage has used since the last call.
pub fn Stage.count_cpu(edit self) -> Int { @cpu - replace(edit @counted_cpu, @cpu) }
