// The relay between two neighboring stages. It never waits for data or room, so one loop can serve
// every joint.
import error
import exec
import net
import ./blame { Flow }

// The size of a Linux pipe. Holding no more than this keeps the stages about as tightly coupled as
// they are in a plain pipeline.
pub const chunk_bytes = 65_536

pub type State =
  | open
  | finished     // The writer ended its output, and all of that was passed on.
  | abandoned    // The reader went away first.
  | handed_over  // Background processes outlived the stages, and another program relays for them.

// `source` is a pipe from the stage before, and `sink` is a pipe to the stage after. The first
// `sent` bytes of `chunk` have been passed on.
pub type Joint {
  source: net.Conn,
  sink: net.Conn,
  chunk: List<u8> = [],
  sent: Size = 0,
  pub readonly state: State = :open,
  pub readonly bytes_passed: Int = 0,
  bytes_counted: Int = 0,
  received: ProofOnly<List<u8>> = proof_only([]),
  delivered: ProofOnly<List<u8>> = proof_only([]),
}
  claim @sent <= @chunk.size <= chunk_bytes

  // No byte is lost, repeated or moved, and a finished joint has held nothing back.
  claim @received == @delivered + @chunk[@sent..]
  claim if @state is :finished | :handed_over { @delivered == @received }

pub fn Joint.new(take source: net.Conn, take sink: net.Conn) -> Joint { Joint { source, sink } }

fn Joint.is_holding_bytes(self) -> Bool { @sent < @chunk.size }

pub fn Joint.flow(self) -> Flow {
  if @state is not :open { return :closed }
  if @is_holding_bytes() { :awaiting_room } else { :awaiting_data }
}

// Returns how many bytes have been passed on since the last call.
pub fn Joint.count_bytes(edit self) -> Int {
  @bytes_passed - replace(edit @bytes_counted, @bytes_passed)
}

// Returns what has to happen before `pump` can do more.
pub fn Joint.awaited(self) -> exec.Awaited? {
  match @flow() {
    :awaiting_data => :readable(@source.id())
    :awaiting_room => :writable(@sink.id())
    :closed => none
  }
}

// Returns what happens when the reader may have gone, which `check_reader` then looks into.
pub fn Joint.reader_watch(self) -> exec.Awaited? {
  // The write end of a pipe only counts as readable once it has no reader.
  if @state is :open { :readable(@sink.id()) } else { none }
}

// A plain pipe stops its writer at the first write after the reader has gone. If we only found out
// by passing that write on, a writer that then went quiet would never be stopped.
pub fn Joint.check_reader(edit self) {
  _ = @pump()  // A reader that leaves after the end of its input hasn't abandoned it.
  if @state is not :open { return }

  // A target is reported again and again until a read of it has found nothing.
  var nothing = List<u8>()
  _ = Net.read_some(@sink, edit nothing, 1)
  if Net.peek(@sink) is :broken { @close(:abandoned) }
}

// A shell returns once the stages have ended, and what they left in the background carries on. So
// that it can here too, this leaves the joint to a `cat`, once we hold none of its bytes.
pub fn Joint.hand_over(edit self) {
  @check_reader()
  while @state is :open and @is_holding_bytes() {
    // The reader is behind, so a new pipe goes in front of its own, to take what we hold.
    :ok(read_end, write_end) = Exec.pipe() else fail error.other("can't make a pipe")
    start_cat(read_end, @sink)
    @sink = write_end
    @send()
  }

  if @state is not :open { return }
  start_cat(@source, @sink)
  @close(:handed_over)
}

fn start_cat(input: net.Conn, output: net.Conn) {
  options = exec.Start {
    input: :conn(input.id()),
    output: :conn(output.id()),
    input_permit: exec.any_input(),
  }

  if as_cleanup(() => exec.start_detached("cat", options)) is not :started(_) {
    fail error.other("can't start cat, to relay for a stage's background process")
  }
}

pub fn Joint.abandon(edit self) {
  if @state is :open { @close(:abandoned) }
}

pub data PumpTimes { reading: Duration, writing: Duration }

// Moves what can be moved at once. It reads just one chunk, so that other joints get their turn.
pub fn Joint.pump(edit self) -> PumpTimes {
  started = Clock.monotonic()
  var reading = 0s
  @send()
  if @state is :open and not @is_holding_bytes() {
    emptied = Clock.monotonic()
    @receive()
    reading = Clock.monotonic() - emptied
    @send()
  }

  PumpTimes { reading, writing: Clock.monotonic() - started - reading }
}

fn Joint.receive(edit self) {
  require @state is :open and not @is_holding_bytes()

  // The reader's input only ends once the writer's output has.
  claim @state is :open or last Net.read_some returned :closed

  @chunk.clear()
  @sent = 0
  @chunk.reserve(chunk_bytes)
  outcome = Net.read_some(@source, edit @chunk, chunk_bytes)
  @received = proof_only(@received + @chunk)
  match outcome {
    :ok(_) => {}
    :closed if @chunk.is_empty() => @close(:finished)
    :closed | :broken => panic("reading a pipe gives bytes or its end")
  }
}

fn Joint.send(edit self) {
  // What's written is just what has arrived and hasn't been delivered, and what the pipe accepts of
  // it counts as delivered.
  claim before Net.write_some(_, bytes) { old @delivered + bytes == old @received }
  claim every Net.write_some(_, bytes) returned answer {
    if answer is :sent(count) { @delivered == old @delivered + bytes[..count] }
  }

  if @state is not :open or not @is_holding_bytes() { return }
  match Net.write_some(@sink, @chunk[@sent..]) {
    :sent(count) => {
      @delivered = proof_only(@delivered + @chunk[@sent..@sent + count])
      @sent += count
      @bytes_passed += count
    }
    :closed => @close(:abandoned)
    :secured => panic("a pipe doesn't use TLS")
  }
}

// The reader now sees its input end, and the writer gets SIGPIPE if it writes again.
fn Joint.close(edit self, state: State) {
  require state is :abandoned or @sent == @chunk.size

  Net.close(@source)
  Net.close(@sink)
  @state = state
}
