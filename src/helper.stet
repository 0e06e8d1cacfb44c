// A program that splices to or from a server holds its pipe's lock as it waits. Whoever then reads,
// writes, opens or closes that pipe waits too, even in a nonblocking call, and can't be
// interrupted. So the main process leaves all of that to helpers, which are further copies of this
// program.
import error
import exec
import json { Json }
import net
import sockets
import tasks
import unix

pub const stop_signals: List<unix.SignalKind> = [:int, :term, :hup, :quit]

// A helper that takes longer than this to look into a pipe is waiting for its lock.
const time_to_answer = 20ms

// A socket between the main process and a helper, which carries a line of JSON for each message.
// It's the helper's standard error.
pub type Link { socket: net.ConnId, unread: List<u8> = [], pub readonly is_open: Bool = true }

pub fn Link.new(socket: net.ConnId) -> Link { Link { socket } }

pub fn Link.id(self) -> net.ConnId { @socket }

// A message is lost if the other side has gone, which `receive` then shows.
pub fn Link.send<T: Json>(self, message: T) {
  _ = tasks.uncanceled(forever, () => Net.write(@socket, json.encode(message) + "\n"))
}

// Returns the messages that have arrived, without waiting.
pub fn Link.receive<T: Json + Owned>(edit self) -> List<T> {
  while @is_open {
    match Net.read_some(@socket, edit @unread, 65_536) {
      :ok(0) => break
      :ok(_) => {}
      :closed | :broken => @close()
    }
  }

  end = (@unread.find_last('\n') else return []) + 1
  var messages = List<T>()
  for line in @unread[..end].utf8_lossy().lines() {
    if json.try_decode<T>(line) is some(message) {
      messages.push(message)
    } else {
      Log.line("holdup: a helper says {line}")
    }
  }

  @unread.remove_range(0, end)
  messages
}

// Waits a short time for an answer, and returns all the messages that came meanwhile.
pub fn Link.receive_until<T: Json + Owned>(edit self, is_answer: fn(T) -> Bool) -> List<T> {
  deadline = Clock.monotonic() + time_to_answer
  var messages = List<T>()
  while @is_open {
    is_silent = wait_for_any([:readable(@socket)], deadline - Clock.monotonic()).is_empty()
    messages.append(@receive<T>())
    if is_silent or messages.any(is_answer) or Clock.monotonic() >= deadline { break }
  }

  messages
}

pub fn Link.close(edit self) {
  if @is_open { Net.close(@socket) }
  @is_open = false
}

// Returns the helper, and our end of its link. It may outlive us, and no terminal's signals reach
// it.
pub fn start(
  command: Command,
  input: exec.Stdio,
  output: exec.Stdio,
) -> (exec.ChildId, net.ConnId)? {
  :ok(near, far) = Sockets.pair() else return none
  options = exec.Start {
    input,
    output,
    error: :conn(far.id()),
    group: :new_group,
    input_permit: exec.any_input(),
  }

  :started(child) = exec.start_detached(command, options) else return none
  (child, near.into_id())
}

// Runs a helper's work, given its link. The main process decides when that ends, so a signal that's
// sent to every process of a job mustn't.
pub fn run(work: fn(take Link) fails error.Error) {
  sockets.ignore_signals(stop_signals, () => work(Link(own_stream(:error))))
}

pub fn own_stream(stream: exec.Stream) -> net.ConnId {
  match Exec.standard_stream(stream) {
    :ok(id) => id
    :failed(cause) => fail error.other("can't open a standard stream: {cause}")
  }
}

// Waits for at most `limit`, and returns the positions of the targets that may be ready.
pub fn wait_for_any(targets: [exec.Awaited], limit: Duration) -> List<Int> {
  match tasks.limit_waits(limit, () => Exec.wait_for_any(targets)) {
    :ready(positions) => positions
    :timed_out | :canceled => []
    :unknown | :malformed => {
      _ = tasks.sleep(1ms)
      List.filled_by(targets.size, position => position)
    }
  }
}

// The same where each target stands for an event. Returns the events that may have happened.
pub fn wait_for_events<E: Plain>(watched: [(exec.Awaited, E)], limit: Duration) -> List<E> {
  wait_for_any(watched.map(one => one.0), limit).filter_map(position => watched.get(position)?.1)
}
