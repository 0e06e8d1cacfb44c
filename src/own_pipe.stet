// Looks at our own input or output, where that's a pipe, and takes nothing from it.
import exec
import net
import unix
import ./procfs { StreamId }
import ./stall

// A pipe whose writer has gone counts as holding something, since its reader doesn't have to wait.
// Whether a pipe is full can't be seen without an ioctl.
pub type Contents = nothing | something | unknown

// `is_polled` says that a stage has set the pipe up for polling. It shares our open file, so we see
// the flag that it sets. The defaults are for a stream that isn't a pipe.
pub data OwnPipe { is_polled: Bool = false, contents: Contents = :unknown }

// Whether a stage that polls could be waiting to read this pipe.
pub fn OwnPipe.may_lack_data(self) -> Bool { @is_polled and @contents is not :something }

// The same for writing to it.
pub fn OwnPipe.may_lack_room(self) -> Bool { @is_polled and @contents is not :nothing }

// Which of our streams are pipes. Opening a pipe waits for its lock, which a feeder may hold for as
// long as it has nothing to send, so the input is opened just once.
pub type OwnPipes {
  input: net.ConnId? = none,
  is_output_a_pipe: Bool,
  next_opening: MonotonicTime,  // the earliest that the output may be opened again
  stalls: stall.Detector = stall.Detector(),
}

pub fn OwnPipes.new() -> OwnPipes {
  some_pipe = any_pipe()
  var pipes = OwnPipes { is_output_a_pipe: is_pipe(1, some_pipe), next_opening: Clock.monotonic() }
  if is_pipe(0, some_pipe) and Exec.standard_stream(:input) is :ok(input) { pipes.input = input }
  pipes
}

pub fn OwnPipes.look_at_input(self) -> OwnPipe {
  input = @input else return OwnPipe {}
  OwnPipe { contents: contents_of(input), is_polled: is_polled(0) }
}

pub fn OwnPipes.look_at_output(edit self) -> OwnPipe {
  if not @is_output_a_pipe { return OwnPipe {} }
  OwnPipe { contents: @output_contents(), is_polled: is_polled(1) }
}

// Its read end is only open for a moment, or the last stage wouldn't get SIGPIPE when our reader
// quits. Opening it fails if it's another user's.
fn OwnPipes.output_contents(edit self) -> Contents {
  started = Clock.monotonic()
  if started < @next_opening { return :unknown }
  contents = match Exec.open_stream("/proc/self/fd/1", :reads) {
    :ok(reader) => contents_of(reader.id())
    else => :unknown
  }

  // A reader that keeps the pipe locked may only stop the relay for a twentieth of the time.
  taken = Clock.monotonic() - started
  if @stalls.is_stall(taken) { @next_opening = started + taken * 20 }
  contents
}

// Returns how /proc names a new pipe, since they all have the same mount. The runtime doesn't give
// out a descriptor's number, so that's found by looking for one that we didn't have before.
fn any_pipe() -> StreamId? {
  pid = Process.pid()
  before = Set.of(procfs.descriptor_numbers(pid))
  :ok(_read_end, _write_end) = Exec.pipe() else return none
  numbers = procfs.descriptor_numbers(pid).filter(number => not before.has(number))
  added = numbers.filter_map(number => procfs.descriptor(pid, number))
  added.first_where(open => open.is_write_only())?.stream
}

fn is_pipe(descriptor: Int, some_pipe: StreamId?) -> Bool {
  procfs.descriptor(Process.pid(), descriptor) is some(open)
    and open.stream.mount == some_pipe?.mount
}

fn is_polled(descriptor: Int) -> Bool {
  procfs.descriptor(Process.pid(), descriptor) is some(open) and open.is_nonblocking()
}

fn contents_of(reader: net.ConnId) -> Contents {
  if Net.peek(reader) is :quiet { :nothing } else { :something }
}
