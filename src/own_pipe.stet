// What can be seen of our own input and output, where those are pipes.
import exec
import unix
import ./lookout { Contents, Lookout }
import ./procfs { StreamId }

// `is_polled` says that a stage has set the pipe up for polling. It shares our open file, so we see
// the flag that it sets. The defaults are for a stream that isn't a pipe.
pub data OwnPipe { is_polled: Bool = false, contents: Contents = :unknown }

// There's a lookout on each of our streams that's a pipe.
pub type OwnPipes { input: Lookout? = none, output: Lookout? = none }

pub fn OwnPipes.new() -> OwnPipes {
  some_pipe = any_pipe()
  OwnPipes {
    input: if is_pipe(0, some_pipe) { lookout.start_on_input() } else { none },
    output: if is_pipe(1, some_pipe) { lookout.start_on_output() } else { none },
  }
}

// Has the lookouts look now. The next two functions return what they saw.
pub fn OwnPipes.look(edit self) {
  if edit @input is some(on_input) { on_input.ask() }
  if edit @output is some(on_output) { on_output.ask() }
}

pub fn OwnPipes.seen_input(edit self) -> OwnPipe { seen(edit @input, 0) }

pub fn OwnPipes.seen_output(edit self) -> OwnPipe { seen(edit @output, 1) }

fn seen(edit posted: Lookout?, descriptor: Int) -> OwnPipe {
  edit on_pipe = posted else return OwnPipe {}
  OwnPipe { contents: on_pipe.answer(), is_polled: is_polled(descriptor) }
}

// Returns how /proc names a new pipe, since they all have the same mount. The runtime doesn't give
// out a descriptor's number, so that's found by looking for one that we didn't have before.
fn any_pipe() -> StreamId? {
  pid = Process.pid()
  before = Set.of(procfs.descriptor_numbers(pid))
  :ok(_read_end, _write_end) = Exec.pipe() else return none
  numbers = procfs.descriptor_numbers(pid).filter(number => not before.has(number))
  added = numbers.filter_map(number => procfs.descriptor(pid, number))
  added.first_where(open => open.is_write_only())?.stream
}

fn is_pipe(descriptor: Int, some_pipe: StreamId?) -> Bool {
  procfs.descriptor(Process.pid(), descriptor) is some(open)
    and open.stream.mount == some_pipe?.mount
}

fn is_polled(descriptor: Int) -> Bool {
  procfs.descriptor(Process.pid(), descriptor) is some(open) and open.is_nonblocking()
}
