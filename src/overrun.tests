import system { FakeDisk }
import ./fake_proc { StatFile, file, input, other_pipe, output, own_streams }

with Fs, Disk, FileInfo, FileControl = FakeDisk.new()

fn fitted(passed: Int, held: Int, has_filled: Bool, reader: Overrun? = none) -> Int? {
  at(Quit { passed, held, has_more: false, has_filled }, reader)?.fitted
}

test "a writer has only overrun if the joint took what a pipe couldn't have" {
  expect fitted(passed: 1_000_000, held: 0, has_filled: true) is none
  expect fitted(passed: 1_000_000, held: 1, has_filled: true) == 1_000_000
  expect fitted(passed: 40_000, held: 2000, has_filled: true) == 40_000
  expect fitted(passed: 0, held: 2000, has_filled: false) is none
  expect fitted(passed: 40_000, held: 30_000, has_filled: false) == 65_536
}

test "or if it wrote again before its pipe was closed" {
  expect at(Quit { passed: 70_000, held: 0, has_more: true, has_filled: false }, none)?.fitted
    == 70_000
}

test "or if its reader would have been blocked, and left over a pipeful unread" {
  reader = Overrun { written: 100_000, fitted: 75_000 }
  expect fitted(passed: 100_000, held: 0, has_filled: false, reader) is none
  expect fitted(passed: 400_000, held: 0, has_filled: false, reader) == 365_536
}

// `own` and `by_ended` are the bytes that it and its ended children have written.
data Program {
  own: Int = 0,
  by_ended: Int = 0,
  is_redirected: Bool = false,
  has_file: Bool = false,
  is_reading: Bool = false,
}

// Returns the position of the program that's taken for the writer, where 65,536 bytes fitted.
fn writer_of(programs: [Program]) -> Int? {
  var tree = Tree {}
  for pid, program in programs {
    fake_proc.open(pid, 0, input, flags: "00")
    fake_proc.open(pid, 1, if program.is_redirected { other_pipe } else { output }, flags: "01")
    if program.has_file { fake_proc.open(pid, 3, file, flags: "01") }
    fake_proc.set_bytes_written(pid, program.own, program.by_ended)
    fake_proc.set_thread_stat(pid, pid, StatFile {})
    channel = if program.is_reading { "pipe_read" } else { "hrtimer_nanosleep" }
    fake_proc.set_wait(pid, pid, channel, call: "0 0x0 0x7ffe 0x1000")
    tree.processes.push(fake_proc.listed(pid, [pid]))
  }

  Overrun { written: 150_000, fitted: 65_536 }.writer(tree, own_streams)?.process.pid
}

test "the writer is the program that wrote more than fitted, and not its shell or its feeder" {
  shell = Program { own: 7, is_reading: true }
  writer = Program { own: 100_000, has_file: each(false, true) }
  expect writer_of([shell, writer, Program { own: 100_000, is_redirected: true }]) == 1
}

test "a filter that splices is known by its wait for input" {
  expect writer_of([Program {}, Program { is_reading: true }]) == 1
}

test "a script carries on once its writer has ended" {
  next = each(Program {}, Program { is_reading: true }, Program { own: 500_000, has_file: true })
  expect writer_of([Program { own: 7, by_ended: 100_000 }, next]) is none
}

test "absurd counts don't overflow" {
  absurd = Program { by_ended: Int.max_value() }
  expect writer_of([absurd, absurd]) is none
}

test "what an earlier program wrote doesn't hide a writer that has no other output" {
  expect writer_of([Program { by_ended: 100_000 }, Program { own: 100_000 }]) == 1
}
