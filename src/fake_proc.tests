// Fills in /proc for tests. A test that calls these needs a `FakeDisk`.
import system { FakeDisk }
import ./posture { Streams }
import ./procfs { Process, Stat, StreamId }

with Fs, Disk, FileInfo, FileControl = FakeDisk.new()

pub fn write(path: Str, text: Str) { Fs.files[path] = copy text.bytes }

// The fields of a stat file that we read. Times are in ticks, in user mode and then in system mode.
pub data StatFile {
  name: Text = "a",
  state: Text = "S",
  cpu: (Int, Int) = (0, 0),
  children_cpu: (Int, Int) = (0, 0),
  threads: Int = 1,
  start_time: Int = 5,
}

pub fn StatFile.line(self) -> Text {
  times = "{@cpu.0} {@cpu.1} {@children_cpu.0} {@children_cpu.1}"
  "7 ({@name}) {@state} 1 1 1 0 -1 4194304 104 0 0 0 {times} 20 0 {@threads} 0 {@start_time} 3133440\n"
}

pub fn set_stat(pid: Int, stat: StatFile) { write("/proc/{pid}/stat", stat.line()) }

pub fn set_thread_stat(pid: Int, thread: Int, stat: StatFile) {
  write("/proc/{pid}/task/{thread}/stat", stat.line())
}

pub fn set_children(pid: Int, thread: Int, children: [Int]) {
  write("/proc/{pid}/task/{thread}/children", children.map(child => "{child} ").join(""))
}

// `call` is the number of the system call that the thread is in, and then its arguments.
pub fn set_wait(pid: Int, thread: Int, channel: Str, call: Str) {
  write("/proc/{pid}/task/{thread}/wchan", channel)
  write("/proc/{pid}/task/{thread}/syscall", "{call}\n")
}

// For a process with one thread. `by_ended` is what its children that have ended wrote.
pub fn set_bytes_written(pid: Int, own: Int, by_ended: Int) {
  write("/proc/{pid}/io", "wchar: {own + by_ended}\n")
  write("/proc/{pid}/task/{pid}/io", "wchar: {own}\n")
}

// `flags` are those of open(2), in octal.
pub fn open(pid: Int, number: Int, stream: StreamId, flags: Str) {
  write(
    "/proc/{pid}/fdinfo/{number}",
    "pos:\t0\nflags:\t{flags}\nmnt_id:\t{stream.mount}\nino:\t{stream.inode}\n",
  )
}

pub const input = StreamId { mount: 20, inode: 100 }
pub const output = StreamId { mount: 20, inode: 101 }
pub const other_pipe = StreamId { mount: 20, inode: 102 }
pub const file = StreamId { mount: 20, inode: 103 }
pub const socket = StreamId { mount: 9, inode: 500 }

// The streams of a stage.
pub const own_streams = Streams { input, output }

// Returns a process as a tree lists it.
pub fn listed(pid: Int, take thread_ids: List<Int>) -> Process {
  stat = Stat { state: 'S', cpu: 0, children_cpu: 0, thread_count: thread_ids.size, start_time: 5 }
  Process { pid, stat, thread_ids }
}
