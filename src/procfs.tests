import system { FakeDisk }
import tasks
import ./fake_proc { StatFile, set_children, set_stat }

with Fs, Disk, FileInfo, FileControl = FakeDisk.new()

// It has used so many ticks in user mode, and six more in all.
fn program(name: Str, state: Str, ticks: Int, threads: Int) -> StatFile {
  StatFile { name, state, cpu: (ticks, 1), children_cpu: (2, 3), threads, start_time: 10393 }
}

test "a program's name can't pose as the other fields" (name: Text) {
  expect parse_stat(program("{name}) R 9", "S", 4, 2).line().bytes)
    == Stat { state: 'S', cpu: 50_000, children_cpu: 50_000, thread_count: 2, start_time: 10393 }
}

expect parse_stat("") is none and parse_stat("7 (cat) R 1 1") is none

test "a tree has the children of every thread, apart from those that have just gone" {
  set_stat(10, program("java", "S", 4, 2))
  set_children(10, 10, [20])
  set_children(10, 11, [30, 40])
  set_stat(20, program("gzip", "R", 94, 1))
  set_children(20, 20, [])
  set_stat(30, program("sort", "R", 14, 1))
  set_children(30, 30, [])
  found = tree(10)
  expect found.processes.map(process => process.pid).sorted() == [10, 20, 30]
  expect found.cpu() == 1_300_000 and found.is_complete
}

test "a kernel that doesn't list children gives an incomplete tree" {
  set_stat(10, program("sh", "S", 0, 1))
  expect not tree(10).is_complete
}

test "a process that leaves a tree is followed, until it ends or its ID is used again" {
  for pid in [10, 20, 30, 40, 50] {
    set_stat(pid, program("sh", "S", 0, 1))
    set_children(pid, pid, [])
  }

  set_children(10, 10, [20, 30, 40])
  known = tree(10).processes
  expect tree(10).strays(known).is_empty()

  set_children(10, 10, [])
  set_children(20, 20, [50])
  set_stat(30, program("sh", "Z", 0, 1))
  set_stat(40, StatFile { ..program("sh", "S", 0, 1), start_time: 20000 })
  expect tree(10).strays(known).map(process => process.pid) == [20, 50]
}

test "a signal that cancels our task doesn't make processes seem to have gone" {
  set_stat(10, program("sort", "S", 0, each(1, 2)))
  set_children(10, 10, [])
  expected = tree(10)
  found = tasks.cancel_when(
    () => {
      _ = tasks.sleep(1s)
      tree(10)
    },
    () => {},
  )

  expect found == expected
}
