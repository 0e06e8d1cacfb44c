// What a stage's processes are doing at one instant, by where the kernel has them waiting.
import tasks
import ./procfs { Call, Process, Stat, StreamId, Tree }

// A stage has the first of these that any of its threads has. So one that's blocked on its output
// is `writing`, however hard its other threads spin.
pub type Posture =
  | writing     // blocked on the stage's own output
  | reading     // blocked on the stage's own input
  | polling     // waiting for one of several streams, which may be either of those
  | locked_out  // splicing one pipe to another, and waiting for the lock of either
  | unknown
  | running  // on a processor, or in line for one
  | on_disk
  | asleep  // waiting for something of its own, such as a timer
  | parent  // waiting for a child, as a shell does

// `polls_aside` is the posture that it has if its polls are waits of its own.
// `threads` counts those of all its processes, apart from parents.
// `is_flat_out` says that its busiest thread is running, even if another waits for a stream.
// `is_reading` says that a thread is blocked on its input, even if another is blocked on its
// output. `is_stale` says that it was carried over from the sample before.
pub data Sighting {
  posture: Posture = :unknown,
  polls_aside: Posture = :unknown,
  threads: Size = 0,
  is_flat_out: Bool = false,
  is_reading: Bool = false,
  is_stale: Bool = false,
}

pub fn Sighting.is_threaded(self) -> Bool { @threads > 1 }

// A sample is unknown if it catches a process as it ends or falls asleep. One such sample mustn't
// look like a break in the stage's work, so the sighting before it stands.
pub fn Sighting.update(edit self, seen: Sighting) {
  if seen.posture is :unknown and not @is_stale { @is_stale = true } else { self = seen }
}

// A stage's own input and output, if they could be identified.
pub data Streams { input: StreamId? = none, output: StreamId? = none }

pub fn observe(tree: Tree, streams: Streams, uptime: Int) -> Sighting {
  var postures: List<Posture> = if tree.is_complete { [] } else { [:unknown] }
  var stats = List<Stat>()
  for process in tree.processes {
    for thread in process.thread_ids {
      (posture, stat) = observe_thread(process.pid, thread, streams) else continue
      postures.push(posture)
      stats.push(stat)
    }
  }

  as_own_waits = postures.map(posture => if posture is :polling { Posture.asleep } else { posture })
  Sighting {
    posture: first_of(postures),
    polls_aside: first_of(as_own_waits),
    threads: postures.count(posture => posture is not :parent),
    is_flat_out: stats.max_by(stat => stat.load(uptime))?.state == 'R',
    is_reading: postures.has(:reading),
  }
}

fn first_of(postures: [Posture]) -> Posture {
  postures.min_by(posture => Int(posture)) else :unknown
}

// Whether any thread of the process is blocked on the stage's input.
pub fn is_reading(process: Process, streams: Streams) -> Bool {
  process.thread_ids.any(
    thread => observe_thread(process.pid, thread, streams) is some((:reading, _))
  )
}

// A thread that uses this much processor time without a pause isn't about to make one. It's in
// microseconds, and /proc counts in hundredths of a second.
const cpu_before_rest = 30_000

const longest_wait_for_rest = 1s

// Waits until each thread has ended, has been seen to wait for something, or has shown itself busy.
pub fn wait_for_rest(processes: [Process], streams: Streams) {
  deadline = Clock.monotonic() + longest_wait_for_rest
  for process in processes {
    for thread in process.thread_ids {
      first = procfs.thread_stat(process.pid, thread) else continue
      while look_at(process.pid, thread, streams) is some((:running | :unknown, stat)) {
        if stat.cpu >= first.cpu.saturating_add(cpu_before_rest) { break }
        if Clock.monotonic() >= deadline or tasks.sleep(1ms) is not :woke { return }
      }
    }
  }
}

// Returns none for a thread that has ended.
fn observe_thread(pid: Int, thread: Int, streams: Streams) -> (Posture, Stat)? {
  first = try look_at(pid, thread, streams)
  if first.0 is not :unknown { return first }

  // A thread that wakes between two reads gives an answer that makes no sense, so look again.
  var times_running = 0, stat = first.1
  for _ in 0..later_looks {
    (posture, latest) = try look_at(pid, thread, streams)
    if posture is not :unknown | :running { return (posture, latest) }
    if posture is :running { times_running += 1 }
    stat = latest
  }

  // One that keeps waking and sleeping that fast is keeping up with a trickle of data.
  if times_running == later_looks { return (:running, stat) }
  (if times_running > 0 { :polling } else { :unknown }, stat)
}

const later_looks = 3

fn look_at(pid: Int, thread: Int, streams: Streams) -> (Posture, Stat)? {
  stat = try procfs.thread_stat(pid, thread)
  posture = match stat.state {
    'R' => Posture.running
    'D' if not is_locked_out(pid, thread) => :on_disk
    'T' | 't' => :asleep
    'Z' | 'X' => return none
    else => observe_sleeper(pid, thread, streams)
  }

  (posture, stat)
}

// A thread that waits for a pipe's lock has the same state as one that waits for a disk.
fn is_locked_out(pid: Int, thread: Int) -> Bool {
  channel = procfs.wait_channel(pid, thread) else return false
  has_any(channel, source_waits) or has_any(channel, sink_waits) or has_any(channel, lock_waits)
}

fn observe_sleeper(pid: Int, thread: Int, streams: Streams) -> Posture {
  channel = procfs.wait_channel(pid, thread) else return :unknown
  if channel.contains("do_wait") { return :parent }
  if has_any(channel, own_waits) { return :asleep }
  if has_any(channel, lock_waits) { return :locked_out }

  call = procfs.system_call(pid, thread) else return :unknown
  if has_any(channel, poll_waits) {
    // Older Pythons and Perls sleep by calling select with no descriptors.
    if call.argument(0) == 0 { return :asleep }
    return if selects_only_input(pid, call, streams) { :reading } else { :polling }
  }

  descriptor = awaited_descriptor(pid, call, channel) else return :unknown
  stream = procfs.descriptor(pid, descriptor)?.stream else return :unknown
  streams.posture_on(stream, descriptor)
}

// As for bash's `read -t`, the call is a select with nothing to write, and nothing else to read.
fn selects_only_input(pid: Int, call: Call, streams: Streams) -> Bool {
  call.number is 23 | 270 | 72  // on x86-64, and then on ARM64 and RISC-V
    and call.argument(2) == 0
    and call.argument(0) is some(count)
    and procfs.descriptor(pid, 0) is some(first)
    and streams.input == first.stream
    and procfs.descriptor_numbers(pid).all(number => number <= 2 or number >= count)
}

// A call such as splice has two descriptors, and waits for just one of them.
fn awaited_descriptor(pid: Int, call: Call, channel: [u8]) -> Int? {
  (source_at, sink_at) = descriptor_positions(call.number)
  source = try call.argument(source_at)
  sink = try call.argument(sink_at)
  if has_any(channel, source_waits) { return source }
  if has_any(channel, sink_waits) { return sink }
  if not has_any(channel, two_way_waits) { return none }

  // It's waiting for a socket or a terminal. The other one is a pipe or a file.
  if (try procfs.descriptor(pid, sink)).is_two_way() { sink } else { source }
}

// Says which arguments of a system call are the descriptors that it reads and writes. Each call has
// its number on x86-64, and on ARM64 and RISC-V. Neither is that of another call on a stream.
table descriptor_positions(number: Int) -> (Size, Size) {
  275 or 76 => (0, 2)  // splice
  276 or 77 => (0, 1)  // tee
  40 or 71  => (1, 0)  // sendfile
  else      => (0, 0)
}

// Parts of the names of the kernel functions in which a thread sleeps.
const own_waits: List<Text> = ["nanosleep", "futex", "sigsuspend", "sigtimedwait", "pause"]

const poll_waits: List<Text> = ["poll", "select"]

// These wait for what a call reads, or for its lock.
const source_waits: List<Text> = [
  "pipe_read", "pipe_wait_readable", "ipipe_prep", "splice_to_socket", "unix_stream_read",
  "unix_stream_data_wait",
]

// The same for what it writes.
const sink_waits: List<Text> = [
  "pipe_write", "pipe_wait_writable", "opipe_prep", "splice_file_to_pipe", "sock_alloc_send",
]

const lock_waits: List<Text> = ["pipe_double_lock", "splice_pipe_to_pipe", "do_splice"]

const two_way_waits: List<Text> = ["wait_woken", "unix_stream"]

fn has_any(channel: [u8], parts: [Text]) -> Bool { parts.any(part => channel.contains(part)) }

fn Streams.posture_on(self, stream: StreamId, descriptor: Int) -> Posture {
  // A terminal may be both, and then the descriptor's number tells them apart.
  if @input == stream and (@output != stream or descriptor == 0) { return :reading }
  if @output == stream { return :writing }

  // It's a pipe inside the stage, or a connection of its own.
  if @input is none or @output is none { :unknown } else { :asleep }
}
