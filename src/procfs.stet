// Reads /proc. A process can end or be hidden from us at any moment, so a file that can't be read
// is no error, and just leaves something unknown.
import io
import ./span { Micros }

// /proc counts processor time in hundredths of a second, whatever the kernel's own tick is.
const micros_per_tick = 10_000

// `cpu` includes the children that the process has waited for.
pub data Stat { state: u8, cpu: Micros, thread_count: Int, start_time: Int }

pub data Process { pid: Int, stat: Stat, thread_ids: List<Int> }

// `is_complete` is false if some process may have children that aren't listed.
pub data Tree { processes: List<Process> = [], is_complete: Bool = true }

// Returns a process and its descendants. A parent is read before its children, so the time of a
// child that ends meanwhile may be missed, but is never counted twice.
pub fn tree(root: Int) -> Tree {
  var found = Tree {}, unvisited: List<Int> = [root]
  while unvisited.pop() is some(pid) {
    process = read_process(pid) else continue
    for thread in process.thread_ids {
      if read("/proc/{pid}/task/{thread}/children") is some(children) {
        unvisited.append(children.words().filter_map(word => word.to_int()))
      } else {
        found.is_complete = false
      }
    }

    found.processes.push(process)
  }

  found
}

pub fn Tree.cpu(self) -> Micros { @processes.sum(process => process.stat.cpu) }

fn read_process(pid: Int) -> Process? {
  stat = try parse_stat(try read("/proc/{pid}/stat"))
  if stat.thread_count <= 1 { return Process { pid, stat, thread_ids: [pid] } }
  names = io.list_names("/proc/{pid}/task") catch _ { return none }
  Process { pid, stat, thread_ids: names.filter_map(name => name.to_int()) }
}

fn read(path: Path) -> List<u8>? {
  io.read(path) catch _ { return none }
}

fn parse_stat(line: [u8]) -> Stat? {
  // The program's name comes before this, and may have spaces and parentheses of its own.
  (_, after_name) = line.cut_last(')')
  fields = (try after_name).words().list()

  // Fields are numbered as in proc(5). From 14 to 17 are the times in user and system mode.
  var ticks = 0
  for number in 14..=17 { ticks += try stat_field(fields, number) }
  Stat {
    state: try (try fields.first()).first(),
    cpu: try ticks.checked_mul(micros_per_tick),
    thread_count: try stat_field(fields, 20),
    start_time: try stat_field(fields, 22),
  }
}

fn stat_field(fields: [[u8]], number: Int) -> Int? { (try fields.get(number - 3)).to_int() }
