// Reads /proc. A process can end or be hidden from us at any moment, so a file that can't be read
// is no error, and just leaves something unknown.
import io
import tasks

// /proc counts processor time in hundredths of a second, whatever the kernel's own tick is.
const micros_per_tick = 10_000

// Flags of open(2).
const access_mode = 3
const write_only = 1
const read_write = 2
const nonblocking = 0x800

// Processor times are in microseconds. `children_cpu` is that of the children that the process has
// waited for.
pub data Stat { state: u8, cpu: Int, children_cpu: Int, thread_count: Int, start_time: Int }

pub data Process { pid: Int, stat: Stat, thread_ids: List<Int> }

// `is_complete` is false if some process may have children that aren't listed.
pub data Tree { processes: List<Process> = [], is_complete: Bool = true }

// Names a pipe or another open file, in the same way for every process that has it open.
pub data StreamId { mount: Int, inode: Int }

pub data Descriptor { stream: StreamId, flags: Int }

pub fn Descriptor.is_write_only(self) -> Bool { (@flags & access_mode) == write_only }

pub fn Descriptor.is_writable(self) -> Bool { @is_write_only() or @is_two_way() }

pub fn Descriptor.is_two_way(self) -> Bool { (@flags & access_mode) == read_write }

pub fn Descriptor.is_nonblocking(self) -> Bool { (@flags & nonblocking) != 0 }

// An argument is none if it's too large for an Int.
pub data Call { number: Int, arguments: List<Int?> }

pub fn Call.argument(self, position: Size) -> Int? { try @arguments.get(position) }

// Returns the share of its life that a thread has spent on a processor. One that's running gets the
// tick that it has begun, or a new worker would look idle.
pub fn Stat.load(self, uptime: Int) -> F64 {
  tick = F64(micros_per_tick)
  age = F64(uptime) - F64(@start_time) * tick
  (F64(@cpu) + (if @state == 'R' { tick } else { 0.0 })) / max(age, tick)
}

// Returns a process and its descendants. A parent is read before its children, so the time of a
// child that ends meanwhile may be missed, but is never counted twice.
pub fn tree(root: Int) -> Tree {
  var found = Tree {}, unvisited: List<Int> = [root]
  while unvisited.pop() is some(pid) {
    process = read_process(pid) else continue
    for thread in process.thread_ids {
      if read("/proc/{pid}/task/{thread}/children") is some(children) {
        unvisited.append(children.words().filter_map(word => word.to_int()))
      } else {
        found.is_complete = false
      }
    }

    found.processes.push(process)
  }

  found
}

// Returns those of the processes that are still running outside the tree, and their descendants.
pub fn Tree.strays(self, known: [Process]) -> List<Process> {
  var found = List<Process>(), seen = Set.of(@processes.map(process => process.pid))
  for earlier in known {
    if seen.has(earlier.pid) { continue }

    // Its ID may have been given to another process.
    if read_process(earlier.pid)?.stat.start_time != earlier.stat.start_time { continue }
    for process in tree(earlier.pid).processes {
      if not seen.has(process.pid) and not process.has_ended() { found.push(process) }
      seen.add(process.pid)
    }
  }

  found
}

fn Process.has_ended(self) -> Bool { @stat.state is 'Z' | 'X' and @stat.thread_count <= 1 }

pub fn Tree.cpu(self) -> Int {
  @processes.sum(process => process.stat.cpu + process.stat.children_cpu)
}

// Returns how many bytes the processes have read from any file, with those of the children that
// they have waited for.
pub fn Tree.bytes_read(self) -> Int? {
  var total = 0
  for process in @processes {
    total = try total.checked_add(try info_field(try read("/proc/{process.pid}/io"), "rchar:", 10))
  }

  total
}

// How many bytes a process has written to any file. `by_ended` is what its threads that have ended
// wrote, and the children that it has waited for.
pub data Written { own: Int, by_ended: Int }

pub fn bytes_written(process: Process) -> Written? {
  all = try info_field(try read("/proc/{process.pid}/io"), "wchar:", 10)
  var own = 0
  for thread in process.thread_ids {
    counts = read("/proc/{process.pid}/task/{thread}/io") else continue
    own = try own.checked_add(try info_field(counts, "wchar:", 10))
  }

  // It may have written more between the two reads.
  Written { own, by_ended: max(all - own, 0) }
}

fn read_process(pid: Int) -> Process? {
  stat = try parse_stat(try read("/proc/{pid}/stat"))
  if stat.thread_count <= 1 { return Process { pid, stat, thread_ids: [pid] } }
  Process { pid, stat, thread_ids: try list_numbers("/proc/{pid}/task") }
}

pub fn thread_stat(pid: Int, thread: Int) -> Stat? {
  parse_stat(try read("/proc/{pid}/task/{thread}/stat"))
}

// How long a thread has been on a processor, and in line for one, in all.
pub data Schedule { running: Duration = 0s, queued: Duration = 0s }

// Returns that of a process's first thread.
pub fn schedule(pid: Int) -> Schedule? { read_schedule("/proc/{pid}/schedstat") }

pub fn own_time_queued() -> Duration? { read_schedule("/proc/thread-self/schedstat")?.queued }

fn read_schedule(path: Path) -> Schedule? {
  text = try read(path)
  [running, queued, ..] = text.words().list() else return none
  Schedule {
    running: (try running.to_int()) / 1000 * 1us,
    queued: (try queued.to_int()) / 1000 * 1us,
  }
}

// Returns the name of the kernel function that a thread sleeps in, or "0" if it's awake or hidden.
pub fn wait_channel(pid: Int, thread: Int) -> List<u8>? { read("/proc/{pid}/task/{thread}/wchan") }

// Returns the system call that a thread is blocked in, or none if it has woken.
pub fn system_call(pid: Int, thread: Int) -> Call? {
  line = try read("/proc/{pid}/task/{thread}/syscall")
  words = line.words().list()
  number = try (try words.first()).to_int()
  Call { number, arguments: words[1..].map(word => hexadecimal(word)) }
}

fn hexadecimal(word: [u8]) -> Int? { Int.of(try (try word.strip_prefix("0x")).parse_digits(16)) }

// Returns none before Linux 5.14, which added the inode.
pub fn descriptor(pid: Int, number: Int) -> Descriptor? {
  info = try read("/proc/{pid}/fdinfo/{number}")
  Descriptor {
    stream: StreamId {
      mount: try info_field(info, "mnt_id:", 10),
      inode: try info_field(info, "ino:", 10),
    },
    flags: try info_field(info, "flags:", 8),
  }
}

// Returns the numbers of a process's open descriptors.
pub fn descriptor_numbers(pid: Int) -> List<Int> { list_numbers("/proc/{pid}/fdinfo") else [] }

fn info_field(info: [u8], label: Str, radix: Int) -> Int? {
  line = try info.split('\n').first_where(line => line.starts_with(label))
  Int.of(try line[label.size..].trim().parse_digits(radix))
}

// These two go on after a signal has canceled our task, or every process would seem to have gone.
fn read(path: Path) -> List<u8>? {
  tasks.uncanceled(forever, () => io.read(path)) catch _ { return none }
}

fn list_numbers(folder: Path) -> List<Int>? {
  names = tasks.uncanceled(forever, () => io.list_names(folder)) catch _ { return none }
  names.filter_map(name => name.to_int())
}

fn parse_stat(line: [u8]) -> Stat? {
  // The program's name comes before this, and may have spaces and parentheses of its own.
  (_, after_name) = line.cut_last(')')
  fields = (try after_name).words().list()

  // Fields are numbered as in proc(5).
  Stat {
    state: try (try fields.first()).first(),
    cpu: try cpu_fields(fields, 14),
    children_cpu: try cpu_fields(fields, 16),
    thread_count: try stat_field(fields, 20),
    start_time: try stat_field(fields, 22),
  }
}

// Adds a time in user mode to the time in system mode that follows it.
fn cpu_fields(fields: [[u8]], number: Int) -> Int? {
  ticks = try (try stat_field(fields, number)).checked_add(try stat_field(fields, number + 1))
  ticks.checked_mul(micros_per_tick)
}

fn stat_field(fields: [[u8]], number: Int) -> Int? { (try fields.get(number - 3)).to_int() }
