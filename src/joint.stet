// The bytes between two neighboring stages. No call here waits for data or room, but any may wait
// for a pipe's lock.
import exec
import net
import ./blame { Flow }

// The size of a Linux pipe. Holding no more than this keeps the stages about as tightly coupled as
// they are in a plain pipeline.
pub const chunk_bytes = 65_536

// Copying fewer bytes than this costs little beside the calls that do it.
pub const trickle_bytes = 1024

pub type State =
  | open
  | finished   // The writer ended its output, and all of that was passed on.
  | abandoned  // The reader went away first, or the run was stopped.

// When a wait ended, and how many bytes had been passed on before it.
pub data WaitForRoom { end: MonotonicTime, bytes_passed: Int }

// `source` is a pipe from the stage before, and `sink` is a pipe to the stage after. The first
// `sent` bytes of `chunk` have been passed on.
pub type Joint {
  source: net.ConnId,
  sink: net.ConnId,
  chunk: List<u8> = [],
  sent: Size = 0,
  pub readonly state: State = :open,
  pub readonly bytes_passed: Int = 0,
  pub readonly last_wait: WaitForRoom? = none,
  received: ProofOnly<List<u8>> = proof_only([]),
  delivered: ProofOnly<List<u8>> = proof_only([]),
}
  claim @sent <= @chunk.size <= chunk_bytes

  // No byte is lost, repeated or moved, and a finished joint has held nothing back.
  claim @received == @delivered + @chunk[@sent..]
  claim if @state is :finished { @delivered == @received }

pub fn Joint.new(source: net.ConnId, sink: net.ConnId) -> Joint { Joint { source, sink } }

// Returns how many bytes it has read and not passed on.
pub fn Joint.bytes_held(self) -> Int { @chunk.size - @sent }

fn Joint.is_holding_bytes(self) -> Bool { @sent < @chunk.size }

pub fn Joint.flow(self) -> Flow {
  if @state is not :open { return :closed }
  if @is_holding_bytes() { :awaiting_room } else { :awaiting_data }
}

// Returns what has to happen before `pump` can do more.
pub fn Joint.awaited(self) -> exec.Awaited {
  if @is_holding_bytes() { :writable(@sink) } else { :readable(@source) }
}

// Returns what happens when the reader may have gone, which `check_reader` then looks into. The
// write end of a pipe only counts as readable once it has no reader.
pub fn Joint.reader_watch(self) -> exec.Awaited { :readable(@sink) }

// A plain pipe stops its writer at the first write after the reader has gone. If we only found out
// by passing that write on, a writer that then went quiet would never be stopped.
pub fn Joint.check_reader(edit self) {
  _ = @pump()  // A reader that leaves after the end of its input hasn't abandoned it.
  if @state is not :open { return }

  // A target is reported again and again until a read of it has found nothing.
  var nothing = List<u8>()
  _ = Net.read_some(@sink, edit nothing, 1)
  if Net.peek(@sink) is :broken { @abandon() }
}

pub fn Joint.abandon(edit self) {
  if @state is :open { @state = :abandoned }
}

// `is_idle` says that the joint can do no more until it has waited.
pub data Pumped { reading: Duration, writing: Duration, is_idle: Bool }

// Moves what can be moved at once, up to one more chunk.
pub fn Joint.pump(edit self) -> Pumped {
  if @is_holding_bytes() {
    @last_wait = WaitForRoom { end: Clock.monotonic(), bytes_passed: @bytes_passed }
  }

  var writing = time_of(() => @send())

  // A peek takes no lock, so an empty pipe that's locked doesn't keep us from watching the reader.
  if @state is not :open or @is_holding_bytes() or Net.peek(@source) is :quiet {
    return Pumped { reading: 0s, writing, is_idle: true }
  }

  reading = time_of(() => @receive())
  writing += time_of(() => @send())
  Pumped { reading, writing, is_idle: @is_holding_bytes() }
}

inline fn time_of(call: fn()) -> Duration {
  started = Clock.monotonic()
  call()
  Clock.monotonic() - started
}

fn Joint.receive(edit self) {
  require @state is :open and not @is_holding_bytes()

  // The reader's input only ends once the writer's output has.
  claim @state is :open or last Net.read_some returned :closed

  @chunk.clear()
  @sent = 0
  @chunk.reserve(chunk_bytes)
  outcome = Net.read_some(@source, edit @chunk, chunk_bytes)
  @received = proof_only(@received + @chunk)
  match outcome {
    :ok(_) => {}
    :closed if @chunk.is_empty() => @state = :finished
    :closed | :broken => panic("reading a pipe gives bytes or its end")
  }
}

fn Joint.send(edit self) {
  // What's written is just what has arrived and hasn't been delivered, and what the pipe accepts of
  // it counts as delivered.
  claim before Net.write_some(_, bytes) { old @delivered + bytes == old @received }
  claim every Net.write_some(_, bytes) returned answer {
    if answer is :sent(count) { @delivered == old @delivered + bytes[..count] }
  }

  if @state is not :open or not @is_holding_bytes() { return }
  match Net.write_some(@sink, @chunk[@sent..]) {
    :sent(count) => {
      @delivered = proof_only(@delivered + @chunk[@sent..@sent + count])
      @sent += count
      @bytes_passed += count
    }
    :closed => @state = :abandoned
    :secured => panic("a pipe doesn't use TLS")
  }
}
