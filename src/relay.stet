// The helper that relays at one joint, and tells the main process what it's waiting for.
import exec
import json { Json }
import ./blame { Flow }
import ./helper { Link }
import ./joint { Joint, State, trickle_bytes }
import ./pipe { Pipe }
import ./quit { Quit, shut_out_writer }
import ./stall

// News is held back for at most this long, so that it costs little however fast the data flows.
const bulletin_interval = 5ms

// From this time on, the relay was waiting for this. The time is from `Clock.monotonic_micros`,
// which is the same in every process.
pub data Change { time: Int, flow: Flow }

// What a relay has done. `copying` is in microseconds.
pub data Totals { bytes: Int = 0, chunks: Int = 0, copying: Int = 0 }

// The changes are those since the last bulletin. Only the last one can have a `quit`, and
// `has_input` answers a request to look.
pub data Bulletin {
  changes: List<Change>,
  totals: Totals,
  state: State,
  quit: Quit?,
  has_input: Bool?,
  is_last: Bool,
}

pub Bulletin is Json

pub type Request =
  // The stages have ended. A shell would return now, and what they left in the background would
  // carry on. So the relay does too, once it has sent its last bulletin.
  | carry_on
  // Asks whether the next stage has had input to read ever since this time.
  | look(since: Int)

pub Request is Json

type Relay {
  joint: Joint,
  source: Pipe,
  sink: Pipe,
  link: Link,
  stalls: stall.Detector = stall.Detector(),
  flow: Flow = :awaiting_data,
  changes: List<Change> = [],
  totals: Totals = Totals {},
  last_passed: Int = 0,  // the time by which it had last passed bytes on
  has_news: Bool = false,
  has_waited: Bool = true,  // in the last pass
  next_bulletin: MonotonicTime,
}

// Relays until the joint is closed, and returns it. The caller then closes the pipes. The main
// process has been told by the time that a stage can see the end of its input, or get SIGPIPE.
pub fn serve(source: Pipe, sink: Pipe, take link: Link) -> Joint {
  claim result.state is not :open

  var relay = Relay {
    joint: Joint(source.id, sink.id),
    source,
    sink,
    link,
    next_bulletin: Clock.monotonic(),
  }

  while relay.joint.state is :open { relay.pass() }
  if relay.link.is_open { relay.sign_off() }
  take relay.joint
}

// What a writer leaves behind is only known once it's shut out, so that takes a second bulletin.
fn Relay.sign_off(edit self) {
  if @joint.state is not :abandoned { return @send_bulletin(is_last: true) }
  @send_bulletin(is_last: false)
  @send_bulletin(is_last: true, quit: shut_out_writer(@joint, @source, @sink))
}

fn Relay.pass(edit self) {
  is_idle = @pump()
  if @joint.state is :open and @has_news and Clock.monotonic() >= @next_bulletin {
    @listen()
    if @link.is_open { @send_bulletin(is_last: false) }
  }

  @has_waited = is_idle
  if is_idle and @joint.state is :open { @wait() }
}

// Returns whether the joint has to wait now.
fn Relay.pump(edit self) -> Bool {
  started = Clock.monotonic_micros()
  bytes_before = @joint.bytes_passed
  pumped = @joint.pump()
  bytes = @joint.bytes_passed - bytes_before
  if bytes > 0 {
    @totals.chunks += 1
    @last_passed = Clock.monotonic_micros()
    @has_news = @link.is_open
  }

  // A wait for a pipe's lock is a wait for the stage that holds it.
  is_stall = @stalls.is_stall(max(pumped.reading, pumped.writing))
  if is_stall {
    @note(if pumped.reading > pumped.writing { :awaiting_data } else { :awaiting_room }, started)
  } else {
    @totals.copying += (pumped.reading + pumped.writing).micros()
  }

  // While there's plenty to copy, the last wait stands, since the next call may be locked out
  // again.
  is_trickle = bytes < trickle_bytes and not is_stall
  if pumped.is_idle or is_trickle { @note(@joint.flow(), Clock.monotonic_micros()) }
  if is_trickle and not pumped.is_idle and not @has_waited { let_bytes_gather() }
  pumped.is_idle
}

// Reading a fast writer's pipe after every few bytes would keep taking its lock from it. The pause
// is too short to sleep for. It's also counted, since a simulated clock would stand still.
fn let_bytes_gather() {
  until = Clock.monotonic() + 10us
  for _ in 0..1000 {
    if Clock.monotonic() >= until { return }
  }
}

fn Relay.note(edit self, flow: Flow, time: Int) {
  if flow == @flow or not @link.is_open { return }
  @flow = flow
  @changes.push(Change { time, flow })
  @has_news = true
}

// What ends a relay's wait. The next pass pumps in any case.
type Event = can_pump | reader_changed | request

fn Relay.wait(edit self) {
  var watched: List<(exec.Awaited, Event)> = [
    (@joint.awaited(), :can_pump),
    (@joint.reader_watch(), :reader_changed),
  ]
  if @link.is_open { watched.push((:readable(@link.id()), :request)) }
  limit = if @has_news { @next_bulletin - Clock.monotonic() } else { forever }
  events = helper.wait_for_events(watched, limit)
  if events.has(:reader_changed) { @joint.check_reader() }
  if events.has(:request) { @listen() }
}

fn Relay.listen(edit self) {
  if not @link.is_open { return }
  requests = @link.receive<Request>()
  if requests.has(:carry_on) {
    @joint.check_reader()
    @send_bulletin(is_last: true)
  } else if not @link.is_open {
    // The main process has stopped the run, or has been killed.
    @joint.abandon()
  } else if requests.last() is some(:look(since)) {
    @send_bulletin(is_last: false, has_input: @last_passed < since and @sink.has_unread())
  }
}

fn Relay.send_bulletin(edit self, is_last: Bool, quit: Quit? = none, has_input: Bool? = none) {
  // The main process may have found us locked out, so it always gets the present flow.
  now = Clock.monotonic_micros()
  is_closed = is_last or @joint.state is not :open
  @changes.push(Change { time: now, flow: if is_closed { :closed } else { @flow } })
  @link.send(Bulletin {
    changes: replace(edit @changes, []),
    totals: Totals { ..@totals, bytes: @joint.bytes_passed },
    state: @joint.state,
    quit,
    has_input,
    is_last,
  })

  @has_news = false
  @next_bulletin = Clock.monotonic() + bulletin_interval
  if is_last { @link.close() }
}
