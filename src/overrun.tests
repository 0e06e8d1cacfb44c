import system { FakeDisk }
import ./procfs { Stat, StreamId }

with Fs, Disk, FileInfo, FileControl = FakeDisk.new()

fn fitted(passed: Int, held: Int, has_filled: Bool, reader: Overrun? = none) -> Int? {
  at(Quit { passed, held, has_more: false, has_filled }, reader)?.fitted
}

test "a writer has only overrun if the joint took what a pipe couldn't have" {
  expect fitted(passed: 1_000_000, held: 0, has_filled: true) is none
  expect fitted(passed: 1_000_000, held: 1, has_filled: true) == 1_000_000
  expect fitted(passed: 40_000, held: 2000, has_filled: true) == 40_000
  expect fitted(passed: 0, held: 2000, has_filled: false) is none
  expect fitted(passed: 40_000, held: 30_000, has_filled: false) == 65_536
}

test "or if it wrote again before its pipe was closed" {
  expect at(Quit { passed: 70_000, held: 0, has_more: true, has_filled: false }, none)?.fitted
    == 70_000
}

test "or if its reader would have been blocked, and left over a pipeful unread" {
  reader = Overrun { written: 100_000, fitted: 75_000 }
  expect fitted(passed: 100_000, held: 0, has_filled: false, reader) is none
  expect fitted(passed: 400_000, held: 0, has_filled: false, reader) == 365_536
}

// `own` and `by_ended` are the bytes that it and its ended children have written.
data Program {
  own: Int = 0,
  by_ended: Int = 0,
  is_redirected: Bool = false,
  has_file: Bool = false,
  is_reading: Bool = false,
}

fn write(path: Str, text: Str) { Fs.files[path] = copy text.bytes }

fn open(pid: Int, number: Int, flags: Str, inode: Int) {
  write("/proc/{pid}/fdinfo/{number}", "flags:\t{flags}\nmnt_id:\t20\nino:\t{inode}\n")
}

// Returns the position of the program that's taken for the writer, where 65,536 bytes fitted.
fn writer_of(programs: [Program]) -> Int? {
  var tree = Tree {}
  for pid, program in programs {
    open(pid, 0, "00", 100)
    open(pid, 1, "01", if program.is_redirected { 102 } else { 101 })
    if program.has_file { open(pid, 3, "01", 103) }
    task = "/proc/{pid}/task/{pid}"
    write("/proc/{pid}/io", "wchar: {program.own + program.by_ended}\n")
    write("{task}/io", "wchar: {program.own}\n")
    write("{task}/stat", "7 (a) S 1 1 1 0 -1 0 0 0 0 0 0 0 0 0 20 0 1 0 5 0\n")
    write("{task}/wchan", if program.is_reading { "pipe_read" } else { "hrtimer_nanosleep" })
    write("{task}/syscall", "0 0x0 0x7ffe 0x1000\n")
    stat = Stat { state: 'S', cpu: 0, children_cpu: 0, thread_count: 1, start_time: 5 }
    tree.processes.push(Process { pid, stat, thread_ids: [pid] })
  }

  streams = Streams {
    input: StreamId { mount: 20, inode: 100 },
    output: StreamId { mount: 20, inode: 101 },
  }

  Overrun { written: 150_000, fitted: 65_536 }.writer(tree, streams)?.process.pid
}

test "the writer is the program that wrote more than fitted, and not its shell or its feeder" {
  shell = Program { own: 7, is_reading: true }
  writer = Program { own: 100_000, has_file: each(false, true) }
  expect writer_of([shell, writer, Program { own: 100_000, is_redirected: true }]) == 1
}

test "a filter that splices is known by its wait for input" {
  expect writer_of([Program {}, Program { is_reading: true }]) == 1
}

test "a script carries on once its writer has ended" {
  next = each(Program {}, Program { is_reading: true }, Program { own: 500_000, has_file: true })
  expect writer_of([Program { own: 7, by_ended: 100_000 }, next]) is none
}

test "absurd counts don't overflow" {
  absurd = Program { by_ended: Int.max_value() }
  expect writer_of([absurd, absurd]) is none
}

test "what an earlier program wrote doesn't hide a writer that has no other output" {
  expect writer_of([Program { by_ended: 100_000 }, Program { own: 100_000 }]) == 1
}
