// The bytes between two neighboring stages. No call here waits for data or room, but any may wait
// for a pipe's lock.
import exec
import net
import ./blame { Flow }

// The size of a Linux pipe. Holding no more than this keeps the stages about as tightly coupled as
// they are in a plain pipeline.
pub const chunk_bytes = 65_536

// Copying fewer bytes than this costs little beside the calls that do it.
pub const trickle_bytes = 1024

pub type State =
  | open
  | finished   // The writer ended its output, and all of that was passed on.
  | abandoned  // The reader went away first, or the run was stopped.

// A reader such as head is gone this soon after its last read. In a shell, that's usually before a
// blocked writer has used the room.
const time_to_quit = 5ms

// When a wait ended, and how many bytes had been passed on before it.
data WaitForRoom { end: MonotonicTime, bytes_passed: Int }

// `source` is a pipe from the stage before, and `sink` is a pipe to the stage after. The first
// `sent` bytes of `chunk` have been passed on.
pub type Joint {
  source: net.ConnId,
  sink: net.ConnId,
  chunk: List<u8> = [],
  sent: Size = 0,
  pub readonly state: State = :open,
  pub readonly bytes_passed: Int = 0,
  last_wait: WaitForRoom? = none,
  received: ProofOnly<List<u8>> = proof_only([]),
  delivered: ProofOnly<List<u8>> = proof_only([]),
}
  claim @sent <= @chunk.size <= chunk_bytes

  // No byte is lost, repeated or moved, and a finished joint has held nothing back.
  claim @received == @delivered + @chunk[@sent..]
  claim if @state is :finished { @delivered == @received }

pub fn Joint.new(source: net.ConnId, sink: net.ConnId) -> Joint { Joint { source, sink } }

fn Joint.is_holding_bytes(self) -> Bool { @sent < @chunk.size }

pub fn Joint.flow(self) -> Flow {
  if @state is not :open { return :closed }
  if @is_holding_bytes() { :awaiting_room } else { :awaiting_data }
}

// Returns what has to happen before `pump` can do more.
pub fn Joint.awaited(self) -> exec.Awaited {
  if @is_holding_bytes() { :writable(@sink) } else { :readable(@source) }
}

// Returns what happens when the reader may have gone, which `check_reader` then looks into. The
// write end of a pipe only counts as readable once it has no reader.
pub fn Joint.reader_watch(self) -> exec.Awaited { :readable(@sink) }

// A plain pipe stops its writer at the first write after the reader has gone. If we only found out
// by passing that write on, a writer that then went quiet would never be stopped.
pub fn Joint.check_reader(edit self) {
  _ = @pump()  // A reader that leaves after the end of its input hasn't abandoned it.
  if @state is not :open { return }

  // A target is reported again and again until a read of it has found nothing.
  var nothing = List<u8>()
  _ = Net.read_some(@sink, edit nothing, 1)
  if Net.peek(@sink) is :broken { @abandon() }
}

pub fn Joint.abandon(edit self) {
  if @state is :open { @state = :abandoned }
}

// What a joint had of its writer's bytes when its reader quit. `held` is what it had read and not
// passed on in time. `has_more` says that the writer's pipe wasn't empty either, and `has_filled`
// that the reader's had been full.
pub data Quit { passed: Int, held: Int, has_more: Bool, has_filled: Bool }

// Closes the writer's pipe, so that its next write fails. That may wait for the pipe's lock.
pub fn Joint.shut_out_writer(self) -> Quit {
  late = @bytes_too_late()
  has_more = Net.peek(@source) is not :quiet or @plug_source()
  Net.close(@source)
  Quit {
    passed: @bytes_passed - late,
    held: @chunk.size - @sent + late,
    has_more,
    has_filled: @last_wait is not none,
  }
}

// A write between our last look at a pipe and its closing would neither fail nor be counted. So
// this fills the writer's pipe, and returns whether the writer got in first.
fn Joint.plug_source(self) -> Bool {
  :ok(write_end) = Exec.open_stream("/proc/self/fd/0", :writes) else return false
  _ = Net.write_some(write_end.id(), plug_mark.pad_end(chunk_bytes))

  // Reading less than a page makes no room.
  var front = List<u8>()
  _ = Net.read_some(@source, edit front, plug_mark.size)
  front != plug_mark.bytes
}

const plug_mark = "holdup has plugged this pipe"

// Returns how many bytes only got into the room that the reader made as it quit, and weren't read.
fn Joint.bytes_too_late(self) -> Int {
  wait = @last_wait else return 0
  if Clock.monotonic() - wait.end > time_to_quit { return 0 }

  read_end = sink_read_end() else return 0
  var unread = List<u8>()
  _ = Net.read_some(read_end.id(), edit unread, chunk_bytes)
  since = @bytes_passed - wait.bytes_passed
  if since <= unread.size { since } else { 0 }
}

// Whether the reader has yet to read some of what was passed on.
pub fn is_sink_unread() -> Bool {
  sink_read_end() is some(read_end) and Net.peek(read_end.id()) is :has_input
}

// A relay's sink is its standard output. This mustn't be kept, or the reader could quit unnoticed.
fn sink_read_end() -> net.Conn? {
  :ok(read_end) = Exec.open_stream("/proc/self/fd/1", :reads) else return none
  read_end
}

// `is_idle` says that the joint can do no more until it has waited.
pub data Pumped { reading: Duration, writing: Duration, is_idle: Bool }

// Moves what can be moved at once, up to one more chunk.
pub fn Joint.pump(edit self) -> Pumped {
  if @is_holding_bytes() {
    @last_wait = WaitForRoom { end: Clock.monotonic(), bytes_passed: @bytes_passed }
  }

  var writing = time_of(() => @send())

  // A peek takes no lock, so an empty pipe that's locked doesn't keep us from watching the reader.
  if @state is not :open or @is_holding_bytes() or Net.peek(@source) is :quiet {
    return Pumped { reading: 0s, writing, is_idle: true }
  }

  reading = time_of(() => @receive())
  writing += time_of(() => @send())
  Pumped { reading, writing, is_idle: @is_holding_bytes() }
}

inline fn time_of(call: fn()) -> Duration {
  started = Clock.monotonic()
  call()
  Clock.monotonic() - started
}

fn Joint.receive(edit self) {
  require @state is :open and not @is_holding_bytes()

  // The reader's input only ends once the writer's output has.
  claim @state is :open or last Net.read_some returned :closed

  @chunk.clear()
  @sent = 0
  @chunk.reserve(chunk_bytes)
  outcome = Net.read_some(@source, edit @chunk, chunk_bytes)
  @received = proof_only(@received + @chunk)
  match outcome {
    :ok(_) => {}
    :closed if @chunk.is_empty() => @state = :finished
    :closed | :broken => panic("reading a pipe gives bytes or its end")
  }
}

fn Joint.send(edit self) {
  // What's written is just what has arrived and hasn't been delivered, and what the pipe accepts of
  // it counts as delivered.
  claim before Net.write_some(_, bytes) { old @delivered + bytes == old @received }
  claim every Net.write_some(_, bytes) returned answer {
    if answer is :sent(count) { @delivered == old @delivered + bytes[..count] }
  }

  if @state is not :open or not @is_holding_bytes() { return }
  match Net.write_some(@sink, @chunk[@sent..]) {
    :sent(count) => {
      @delivered = proof_only(@delivered + @chunk[@sent..@sent + count])
      @sent += count
      @bytes_passed += count
    }
    :closed => @state = :abandoned
    :secured => panic("a pipe doesn't use TLS")
  }
}
