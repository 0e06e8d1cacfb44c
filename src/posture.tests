import system { FakeDisk }
import ./fake_proc { StatFile, input, other_pipe, output, own_streams, socket }

with Fs, Disk, FileInfo, FileControl = FakeDisk.new()

// Each thread has a state, a wait channel, and the first argument of its system call. Descriptors 0
// and 1 are the stage's own streams, and 2 is some other pipe.
fn sighting_of(threads: [(Str, Str, Int)], streams: Streams = own_streams) -> Sighting {
  for number, stream in [input, output, other_pipe] {
    fake_proc.open(7, number, stream, flags: "01")
  }

  for id, (state, channel, argument) in threads {
    fake_proc.set_thread_stat(7, id, StatFile { state })
    fake_proc.set_wait(7, id, channel, call: "0 0x{argument.hex(1)} 0x7ffe 0x1000")
  }

  observe(tree_of(threads.size), streams, uptime: 1_000_000)
}

fn tree_of(thread_count: Size) -> Tree {
  Tree { processes: [fake_proc.listed(7, List.filled_by(thread_count, id => id))] }
}

fn posture_of(threads: [(Str, Str, Int)]) -> Posture { sighting_of(threads).posture }

test "a shell that waits for its one command doesn't make a stage threaded" {
  expect not sighting_of([("S", "do_wait", 0), ("R", "0", 0)]).is_threaded()
  expect sighting_of([("S", "futex_wait", 0), ("R", "0", 0)]).is_threaded()
}

test "a stage's threads are counted whatever they wait for, apart from a child" {
  threads = [("S", "do_wait", 0), ("R", "0", 0), ("S", "futex_wait", 0), ("S", "pipe_read", 0)]
  expect sighting_of(threads).threads == 3
}

// Each thread has a state, and its processor time and its age in ticks.
fn is_flat_out(threads: [(Str, Int, Int)]) -> Bool {
  for id, (state, cpu, age) in threads {
    stat = StatFile { state, cpu: (cpu, 0), children_cpu: (900, 0), start_time: 1000 - age }
    fake_proc.set_thread_stat(7, id, stat)
  }

  observe(tree_of(threads.size), own_streams, uptime: 10_000_000).is_flat_out
}

test "a stage is flat out when its busiest thread is running" {
  expect is_flat_out([("S", 10, 500), ("R", 400, 500)])
  expect not is_flat_out([("R", 10, 500), ("S", 400, 500)])

  // A pool with time to spare, in which some worker is always running.
  expect not is_flat_out([("S", 10, 500), ("R", 160, 500), ("S", 170, 500), ("S", 165, 500)])

  // A worker for just one batch, beside a reader that has used more time over the whole run.
  expect is_flat_out([("S", 50, 1000), each(("R", 5, 5), ("R", 0, 0))])
}

test "an absurd start time doesn't overflow" {
  expect is_flat_out([("R", 0, -923_720_368_547_758)])
}

test "a single thread" {
  expect posture_of([("R", "0", 0)]) == :running
  expect posture_of([("D", "folio_wait_bit_common", 0)]) == :on_disk
  expect posture_of([("S", "hrtimer_nanosleep", 0)]) == :asleep
  expect posture_of([("S", "anon_pipe_read", 0)]) == :reading
  expect posture_of([("S", "pipe_write", 1)]) == :writing
  expect posture_of([("D", "anon_pipe_read", 0)]) == :reading
  expect posture_of([("S", "do_poll.constprop.0", 0x7ffe00)]) == :polling
  expect posture_of([("S", "do_select", 0)]) == :asleep
}

test "a select that has no stream but the input to wait for is as good as a read" {
  (call, expected): (Str, Posture) = each(
    ("270 0x1 0x7ffe 0x0", :reading),
    ("72 0x3 0x7ffe 0x0", :reading),
    ("270 0x4 0x7ffe 0x0", :polling),
    ("270 0x2 0x7ffe 0x7fff", :polling),
    ("7 0x7ffe 0x1 0x0", :polling),
  )

  _ = sighting_of([("S", "poll_schedule_timeout", 1)])
  fake_proc.open(7, 3, socket, flags: "02")
  fake_proc.set_wait(7, 0, "poll_schedule_timeout", "{call} 0x0")
  expect observe_sleeper(7, 0, own_streams) == expected
}

test "if its polls are its own waits, a stage has the posture of its other threads" {
  poller = ("S", "do_epoll_wait", 5)
  expect sighting_of([poller, ("S", "do_wait", 0)]).polls_aside == :asleep
  expect sighting_of([poller, ("R", "0", 0)]).polls_aside == :running
}

test "a stage that's blocked on its output isn't busy, though another thread runs" {
  expect posture_of([("R", "0", 0), ("S", "pipe_write", 1), ("S", "pipe_read", 0)]) == :writing
}

test "a stage that's blocked on its output may be waiting for input as well" {
  expect sighting_of([("S", "pipe_write", 1), ("S", "pipe_read", 0)]).is_reading
  expect not sighting_of([("S", "pipe_write", 1), ("S", "pipe_read", 2)]).is_reading
}

test "waiting on a pipe inside the stage is the stage's own affair" {
  expect posture_of([("S", "do_wait", 0), ("S", "pipe_write", 2), ("R", "0", 0)]) == :running
}

test "what the kernel won't tell us never counts as being busy" {
  expect posture_of([("R", "0", 0), ("S", "0", 0)]) == :unknown
  expect posture_of([("S", "pipe_read", 9)]) == :unknown
  expect sighting_of([("S", "pipe_read", 0)], Streams {}).posture == :unknown
  expect posture_of([("Z", "0", 0)]) == :unknown
}

// A call that moves bytes between two descriptors, with its numbers on x86-64 and on ARM64.
table Move | numbers: (Int, Int) {
  splice   | (275, 76)
  tee      | (276, 77)
  sendfile | (40, 71)
}

// Returns the posture of a thread that's blocked in that call. Descriptor 3 is a server's socket.
fn posture_in(move: Move, source: Int, sink: Int, state: Str, channel: Str) -> Posture {
  _ = sighting_of([(state, channel, 0)])
  fake_proc.open(7, 3, socket, flags: "02000002")
  arguments = match move {
    :splice => "0x{source} 0x0 0x{sink} 0x0"
    :tee => "0x{source} 0x{sink} 0x10000 0x0"
    :sendfile => "0x{sink} 0x{source} 0x0 0xffffffffffffffff"
  }

  fake_proc.set_wait(7, 0, channel, "{each(move.numbers.0, move.numbers.1)} {arguments} 0x7ffc")
  observe(tree_of(1), own_streams, uptime: 1_000_000).posture
}

test "a splice waits for the descriptor that it reads, or for the one that it writes" {
  (state, channel, expected): (Str, Str, Posture) = each(
    ("S", "pipe_wait_readable", :reading),
    ("S", "pipe_wait_writable", :writing),
    ("D", "ipipe_prep.part.0", :reading),
    ("D", "opipe_prep.part.0", :writing),
    ("D", "pipe_double_lock", :locked_out),
  )

  expect posture_in(each(Move.all), 0, 1, state, channel) == expected
}

test "an upload only waits for its input if that's empty or locked" {
  (state, channel, expected): (Str, Str, Posture) = each(
    ("S", "sock_alloc_send_pskb", :asleep),
    ("S", "wait_woken", :asleep),
    ("S", "pipe_wait_readable", :reading),
    ("D", "splice_to_socket", :reading),
  )

  expect posture_in(each(:splice, :sendfile), 0, 3, state, channel) == expected
}

test "a download only waits for its output if that's full or locked" {
  (state, channel, expected): (Str, Str, Posture) = each(
    ("S", "unix_stream_read_generic", :asleep),
    ("S", "wait_woken", :asleep),
    ("S", "pipe_wait_writable", :writing),
    ("D", "splice_file_to_pipe", :writing),
  )

  expect posture_in(each(:splice, :sendfile), 3, 1, state, channel) == expected
}

test "reading and writing one terminal are told apart" {
  terminal = Streams { input: output, output }
  expect terminal.posture_on(output, 0) == :reading and terminal.posture_on(output, 1) == :writing
}

test "one unknown sample is passed over, but two in a row aren't" {
  var sighting = Sighting {}
  seen: List<Posture> = [:asleep, :unknown, :asleep, :unknown, :unknown, :unknown, :reading]
  var kept = List<Posture>()
  for posture in seen {
    sighting.update(Sighting { posture })
    kept.push(sighting.posture)
  }

  expect kept == [:asleep, :asleep, :asleep, :asleep, :unknown, :unknown, :reading]
}

test "a sleeper that wakes between two reads isn't taken to be polling" {
  fake_proc.set_wait(7, 7, "poll_schedule_timeout", call: "running")
  expect observe_sleeper(7, 7, own_streams) == :unknown
}
