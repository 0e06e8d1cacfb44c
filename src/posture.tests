import system { FakeDisk }
import ./procfs { Process, Stat }

with Fs, Disk, FileInfo, FileControl = FakeDisk.new()

const input = StreamId { mount: 20, inode: 100 }
const output = StreamId { mount: 20, inode: 101 }

fn write(path: Str, text: Str) { Fs.files[path] = copy text.bytes }

// Each thread has a state, a wait channel, and the first argument of its system call. Descriptors 0
// and 1 are the stage's own streams, and 2 is some other pipe.
fn sighting_of(
  threads: [(Str, Str, Int)],
  streams: Streams = Streams { input, output },
) -> Sighting {
  for number in 0..3 {
    write("/proc/7/fdinfo/{number}", "pos:\t0\nflags:\t01\nmnt_id:\t20\nino:\t{100 + number}\n")
  }

  for id, (state, channel, argument) in threads {
    write("/proc/7/task/{id}/stat", "7 (a) {state} 1 1 1 0 -1 0 0 0 0 0 0 0 0 0 20 0 1 0 5 0\n")
    write("/proc/7/task/{id}/wchan", channel)
    write("/proc/7/task/{id}/syscall", "0 0x{argument.hex(1)} 0x7ffe 0x1000\n")
  }

  observe(tree_of(threads.size), streams, uptime: 1_000_000)
}

fn tree_of(thread_count: Size) -> Tree {
  stat = Stat { state: 'S', cpu: 0, children_cpu: 0, thread_count, start_time: 5 }
  Tree { processes: [Process { pid: 7, stat, thread_ids: List.filled_by(thread_count, id => id) }] }
}

fn posture_of(threads: [(Str, Str, Int)]) -> Posture { sighting_of(threads).posture }

test "a shell that waits for its one command doesn't make a stage threaded" {
  expect not sighting_of([("S", "do_wait", 0), ("R", "0", 0)]).is_threaded
  expect sighting_of([("S", "futex_wait", 0), ("R", "0", 0)]).is_threaded
}

// Each thread has a state, and its processor time and its age in ticks.
fn is_flat_out(threads: [(Str, Int, Int)]) -> Bool {
  for id, (state, cpu, age) in threads {
    write(
      "/proc/7/task/{id}/stat",
      "7 (a) {state} 1 1 1 0 -1 0 0 0 0 0 {cpu} 0 900 0 20 0 1 0 {1000 - age} 0\n",
    )
  }

  observe(tree_of(threads.size), Streams { input, output }, uptime: 10_000_000).is_flat_out
}

test "a stage is flat out when its busiest thread is running" {
  expect is_flat_out([("S", 10, 500), ("R", 400, 500)])
  expect not is_flat_out([("R", 10, 500), ("S", 400, 500)])

  // A pool with time to spare, in which some worker is always running.
  expect not is_flat_out([("S", 10, 500), ("R", 160, 500), ("S", 170, 500), ("S", 165, 500)])

  // A worker for just one batch, beside a reader that has used more time over the whole run.
  expect is_flat_out([("S", 50, 1000), each(("R", 5, 5), ("R", 0, 0))])
}

test "an absurd start time doesn't overflow" {
  expect is_flat_out([("R", 0, -923_720_368_547_758)])
}

test "a single thread" {
  expect posture_of([("R", "0", 0)]) == :running
  expect posture_of([("D", "folio_wait_bit_common", 0)]) == :on_disk
  expect posture_of([("S", "hrtimer_nanosleep", 0)]) == :asleep
  expect posture_of([("S", "anon_pipe_read", 0)]) == :reading
  expect posture_of([("S", "pipe_write", 1)]) == :writing
  expect posture_of([("D", "anon_pipe_read", 0)]) == :reading
  expect posture_of([("S", "do_poll.constprop.0", 0x7ffe00)]) == :polling
  expect posture_of([("S", "do_select", 0)]) == :asleep
}

test "a stage that's blocked on its output isn't busy, though another thread runs" {
  expect posture_of([("R", "0", 0), ("S", "pipe_write", 1), ("S", "pipe_read", 0)]) == :writing
}

test "a stage that's blocked on its output may be waiting for input as well" {
  expect sighting_of([("S", "pipe_write", 1), ("S", "pipe_read", 0)]).is_reading
  expect not sighting_of([("S", "pipe_write", 1), ("S", "pipe_read", 2)]).is_reading
}

test "waiting on a pipe inside the stage is the stage's own affair" {
  expect posture_of([("S", "do_wait", 0), ("S", "pipe_write", 2), ("R", "0", 0)]) == :running
}

test "what the kernel won't tell us never counts as being busy" {
  expect posture_of([("R", "0", 0), ("S", "0", 0)]) == :unknown
  expect posture_of([("S", "pipe_read", 9)]) == :unknown
  expect sighting_of([("S", "pipe_read", 0)], Streams {}).posture == :unknown
  expect posture_of([("Z", "0", 0)]) == :unknown
}

test "a splice waits for the descriptor that it reads, or for the one that it writes" {
  _ = sighting_of([("S", "pipe_wait_readable", 0)])
  write("/proc/7/task/0/syscall", "275 0x0 0x0 0x1 0x0 0x10000 0x0 0x7ffc37428ca8 0x7fa8ccb27103\n")
  expect observe_sleeper(7, 0, Streams { input, output }) == :reading
  write("/proc/7/task/0/wchan", "pipe_wait_writable")
  expect observe_sleeper(7, 0, Streams { input, output }) == :writing
}

test "reading and writing one terminal are told apart" {
  terminal = Streams { input: output, output }
  expect terminal.posture_on(output, 0) == :reading and terminal.posture_on(output, 1) == :writing
}

test "one unknown sample is passed over, but two in a row aren't" {
  var sighting = Sighting {}
  seen: List<Posture> = [:asleep, :unknown, :asleep, :unknown, :unknown, :unknown, :reading]
  var kept = List<Posture>()
  for posture in seen {
    sighting.update(Sighting { posture })
    kept.push(sighting.posture)
  }

  expect kept == [:asleep, :asleep, :asleep, :asleep, :unknown, :unknown, :reading]
}

test "a sleeper that wakes between two reads isn't taken to be polling" {
  write("/proc/7/task/7/wchan", "poll_schedule_timeout")
  write("/proc/7/task/7/syscall", "running\n")
  expect observe_sleeper(7, 7, Streams { input, output }) == :unknown
}
