// Looks at our own input or output, where that's a pipe, and takes nothing from it.
import exec
import net
import system
import unix
import ./procfs { StreamId }

// A pipe whose writer has gone counts as holding something, since its reader doesn't have to wait.
// Whether a pipe is full can't be seen without an ioctl.
pub type Contents = nothing | something | unknown

// `is_polled` says that a stage has set the pipe up for polling. It shares our open file, so we see
// the flag that it sets. The defaults are for a stream that isn't a pipe.
pub data OwnPipe { is_polled: Bool = false, contents: Contents = :unknown }

// `some_pipe` is any pipe, since they all have the same mount.
pub fn input(some_pipe: StreamId?) -> OwnPipe { look(0, "/proc/self/fd/0", some_pipe) }

pub fn output(some_pipe: StreamId?) -> OwnPipe { look(1, "/proc/self/fd/1", some_pipe) }

// Whether a stage that polls could be waiting to read this pipe.
pub fn OwnPipe.may_lack_data(self) -> Bool { @is_polled and @contents is not :something }

// The same for writing to it.
pub fn OwnPipe.may_lack_room(self) -> Bool { @is_polled and @contents is not :nothing }

fn look(descriptor: Int, path: Path, some_pipe: StreamId?) -> OwnPipe {
  open = procfs.descriptor(Process.pid(), descriptor) else return OwnPipe {}
  if open.stream.mount != some_pipe?.mount { return OwnPipe {} }
  OwnPipe { is_polled: open.is_nonblocking(), contents: contents_of(path) }
}

// The pipe is only open for a moment, or the last stage wouldn't get SIGPIPE when our reader quits.
// Opening it fails if it's another user's.
fn contents_of(path: Path) -> Contents {
  :ok(reader) = Exec.open_stream(path, :reads) else return :unknown
  if Net.peek(reader) is :quiet { :nothing } else { :something }
}
