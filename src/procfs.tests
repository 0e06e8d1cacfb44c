import system { FakeDisk }
import tasks

with Fs, Disk, FileInfo, FileControl = FakeDisk.new()

fn stat_line(name: Str, state: Str, ticks: Int, threads: Int) -> Text {
  "7 ({name}) {state} 1 1 1 0 -1 4194304 104 0 0 0 {ticks} 1 2 3 20 0 {threads} 0 10393 3133440\n"
}

fn write(path: Str, text: Str) { Fs.files[path] = copy text.bytes }

test "a program's name can't pose as the other fields" (name: Text) {
  expect parse_stat(stat_line("{name}) R 9", "S", 4, 2).bytes)
    == Stat { state: 'S', cpu: 50_000, children_cpu: 50_000, thread_count: 2, start_time: 10393 }
}

expect parse_stat("") is none and parse_stat("7 (cat) R 1 1") is none

test "a tree has the children of every thread, apart from those that have just gone" {
  write("/proc/10/stat", stat_line("java", "S", 4, 2))
  write("/proc/10/task/10/children", "20 ")
  write("/proc/10/task/11/children", "30 40 ")
  write("/proc/20/stat", stat_line("gzip", "R", 94, 1))
  write("/proc/20/task/20/children", "")
  write("/proc/30/stat", stat_line("sort", "R", 14, 1))
  write("/proc/30/task/30/children", "")
  found = tree(10)
  expect found.processes.map(process => process.pid).sorted() == [10, 20, 30]
  expect found.cpu() == 1_300_000 and found.is_complete
}

test "a kernel that doesn't list children gives an incomplete tree" {
  write("/proc/10/stat", stat_line("sh", "S", 0, 1))
  expect not tree(10).is_complete
}

test "a process that leaves a tree is followed, until it ends or its ID is used again" {
  for pid in [10, 20, 30, 40, 50] {
    write("/proc/{pid}/stat", stat_line("sh", "S", 0, 1))
    write("/proc/{pid}/task/{pid}/children", if pid == 10 { "20 30 40 " } else { "" })
  }

  known = tree(10).processes
  expect tree(10).strays(known).is_empty()

  write("/proc/10/task/10/children", "")
  write("/proc/20/task/20/children", "50 ")
  write("/proc/30/stat", stat_line("sh", "Z", 0, 1))
  write("/proc/40/stat", stat_line("sh", "S", 0, 1).replace("10393", "20000"))
  expect tree(10).strays(known).map(process => process.pid) == [20, 50]
}

test "a signal that cancels the relay doesn't make processes seem to have gone" {
  write("/proc/10/stat", stat_line("sort", "S", 0, each(1, 2)))
  write("/proc/10/task/10/children", "")
  expected = tree(10)
  found = tasks.cancel_when(
    () => {
      _ = tasks.sleep(1s)
      tree(10)
    },
    () => {},
  )

  expect found == expected
}
