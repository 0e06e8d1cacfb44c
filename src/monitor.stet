// What the main process knows of a joint, from its relay's bulletins and from /proc.
import error
import exec
import net
import ./blame { Flow }
import ./helper { Link }
import ./joint { State }
import ./procfs
import ./quit { Quit }
import ./recorder { Work }
import ./relay { Bulletin, Change, Request, Totals }
import ./stage { Connection }

// Only a relay that has been stopped should take this long to answer.
const time_for_last_bulletins = 5s

// `input` is for the stage before to write, and `output` for the stage after to read.
pub data Started { pid: Int, input: net.ConnId, output: net.ConnId, link: net.ConnId }

pub port Relays {
  start() within forever -> started(Started) | failed
}

default Relays = Processes {}

type Processes {}

Processes is Relays {
  fn start(self) -> Relays.start {
    (child, link) =
      helper.start("/proc/self/exe --relay", input: :pipe, output: :pipe) else return :failed

    :started(Started {
      pid: Exec.pid(child),
      input: Exec.stream(child, :input) else return :failed,
      output: Exec.stream(child, :output) else return :failed,
      link,
    })
  }
}

pub type Monitor {
  pid: Int,
  link: Link,
  pub readonly state: State = :open,  // It stays open if the relay carries on without us.
  pub readonly totals: Totals = Totals {},
  changes: List<Change> = [],  // those that haven't been recorded yet
  quit: Quit? = none,          // until it has been acted on
  owes_answer: Bool = false,   // to our last request to look
  counted: Totals = Totals {},
  times: procfs.Schedule = procfs.Schedule {},
}

// Starts a relay. Also returns the output of the stage before it, and the input of the one after.
pub fn start() -> (Monitor, Connection, Connection) {
  :started(started) = Relays.start() else fail error.other("can't start a relay")
  (
    Monitor { pid: started.pid, link: Link(started.link) },
    Connection { stdio: :conn(started.input), stream: procfs.descriptor(started.pid, 0)?.stream },
    Connection { stdio: :conn(started.output), stream: procfs.descriptor(started.pid, 1)?.stream },
  )
}

// Returns none once the relay has no more to say.
pub fn Monitor.awaited(self) -> exec.Awaited? {
  if @link.is_open { :readable(@link.id()) } else { none }
}

// Takes in the bulletins that have arrived.
pub fn Monitor.listen(edit self) {
  if @link.is_open { @take_in(@link.receive<Bulletin>()) }
}

fn Monitor.take_in(edit self, bulletins: [Bulletin]) {
  for bulletin in bulletins {
    @changes.extend(bulletin.changes)
    @totals = bulletin.totals
    @state = bulletin.state
    @quit = bulletin.quit
    if bulletin.has_input is not none { @owes_answer = false }
    if bulletin.is_last { return @link.close() }
  }

  // The next stage takes this for the end of its input, so the run mustn't seem to succeed.
  if not @link.is_open {
    fail error.other("a relay has died, so the output may be incomplete")
  }
}

// Returns how the joint stood, if its reader has quit since the last call.
pub fn Monitor.take_quit(edit self) -> Quit? { @quit.take() }

// Whether the next stage has surely had input to read ever since this time. A relay that's late
// with its answer isn't asked again until that has come.
pub fn Monitor.has_had_input(edit self, since: Int) -> Bool {
  if not @link.is_open or @owes_answer { return false }
  @owes_answer = true
  @link.send<Request>(:look(since))
  bulletins = @link.receive_until<Bulletin>(one => one.has_input is not none or one.is_last)
  @take_in(bulletins)
  bulletins.any(one => one.has_input == true)
}

// A relay that's waiting for a pipe's lock can't tell us so. Returns what it's waiting for.
fn Monitor.locked_out(self) -> Flow? {
  if not @link.is_open { return none }
  channel = try procfs.wait_channel(@pid, @pid)
  if channel.contains("pipe_write") { return :awaiting_room }
  if channel.contains("pipe_read") or channel.contains("fifo_open") { :awaiting_data } else { none }
}

// Returns the changes since the last call, up to the present.
pub fn Monitor.take_changes(edit self) -> List<Change> {
  time = Clock.monotonic_micros()
  locked_out = @locked_out()
  @listen()
  if locked_out is some(flow) { @changes.push(Change { time, flow }) }
  replace(edit @changes, [])
}

// Returns what the relay has done since the last call.
pub fn Monitor.count_work(edit self) -> Work {
  before = replace(edit @counted, @totals)
  times_before = @times
  if @link.is_open and procfs.schedule(@pid) is some(times) { @times = times }
  Work {
    bytes: @totals.bytes - before.bytes,
    chunks: @totals.chunks - before.chunks,
    copying: @totals.copying - before.copying,
    cpu: (@times.running - times_before.running).micros(),
    queued: (@times.queued - times_before.queued).micros(),
  }
}

// Call this once the stages have ended, to learn how each joint stands from its last bulletin.
pub fn hand_over(edit monitors: [Monitor]) {
  for one in monitors {
    if one.link.is_open { one.link.send<Request>(:carry_on) }
  }

  deadline = Clock.monotonic() + time_for_last_bulletins
  for edit one in monitors { one.listen_to_end(deadline) }
}

// A relay that's locked out can't answer, but then a background process has the joint open.
fn Monitor.listen_to_end(edit self, deadline: MonotonicTime) {
  while @link.is_open and Clock.monotonic() < deadline {
    bulletins = @link.receive_until<Bulletin>(_ => true)
    @take_in(bulletins)
    if bulletins.is_empty() and (@state is not :open or @locked_out() is not none) { return }
  }
}

// The relay then closes its pipes, with whatever is in them.
pub fn Monitor.abandon(edit self) {
  if not @link.is_open { return }
  @link.close()
  @state = :abandoned
  @changes.push(Change { time: Clock.monotonic_micros(), flow: :closed })
}
