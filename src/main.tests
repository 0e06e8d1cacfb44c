// These tests run the real main on a simulated machine, whose stages play scripts.
import exec { Script, ScriptStep }
import net
import sim
import sockets
import tasks
import unix
import server/scenarios {
  main_host, read_file, run_command, set_disk_fault, start_command, write_file,
}
import ./monitor { Relays, Started }

with scenarios

// A simulated process can't be given pipes, so each relay runs as a task beside main.
data Pipes { source: net.ConnId, sink: net.ConnId, link: net.ConnId }

shared port Unserved = Pending { add, next }

type Pending { all: List<Pipes> = [] }

fn Pending.add(edit self, pipes: Pipes) { @all.push(pipes) }

fn Pending.next(edit self) -> Pipes? { @all.pop() }

const relay_started = tasks.Notify.new()

type RelayTasks {}

RelayTasks is Relays {
  fn start(self) -> Relays.start {
    :ok(source, input) = Exec.pipe() else return :failed
    :ok(output, sink) = Exec.pipe() else return :failed
    :ok(near, far) = Sockets.pair() else return :failed
    Unserved.add(Pipes { source: source.into_id(), sink: sink.into_id(), link: far.into_id() })
    relay_started.wake_all()
    :started(Started {
      pid: 2,
      input: input.into_id(),
      output: output.into_id(),
      link: near.into_id(),
    })
  }
}

with Unserved = Pending {}, Relays = RelayTasks {}

fn serve_relay() {
  while not tasks.is_canceled() {
    if Unserved.next() is some(pipes) {
      _ = relay.serve(Pipe { id: pipes.source }, Pipe { id: pipes.sink }, helper.Link(pipes.link))
      Net.close(pipes.source)
      Net.close(pipes.sink)
      return
    }

    _ = relay_started.wait(forever)
  }
}

fn serve_relays() {
  _ = tasks.map_index(3, _ => serve_relay())
  _ = tasks.sleep(forever)
}

fn with_tool(scene: fn()) {
  scenarios.run(() => tasks.cancel_when(main, serve_relays), autostart: false, scene)
}

// Makes the stage whose command is `name` play the script.
fn define_stage(name: Str, script: Script) { Exec.register("sh", script, [name]) }

test "a stage gets just what the one before it wrote" (pieces: List<Text>) {
  with_tool(() => {
    define_stage("write", Script { steps: pieces.map(piece => :stdout(piece)) })
    define_stage("read", Script { steps: [:read_to_end] })
    expect run_command("write read").exit_code == 0
    expect Exec.stdin_of(1) == pieces.join("")
  })
}

test "at least one stage is needed" {
  with_tool(() => { expect run_command("").exit_code == 2 })
}

test "a wrong plan is refused before any stage starts" {
  typed = each("1=2,3=2", "1=0.5", "1=2,1=3", "1", "-1=2", "--shell")
  with_tool(() => {
    define_stage("write", Script { steps: [:stdout("ran")] })
    result = run_command("--faster 1=2 --faster {typed} write write")
    expect result.exit_code == 2 and result.stderr.contains("--faster")
    expect Exec.spawn never called
  })
}

test "each plan on the command line is forecast" {
  with_tool(() => {
    define_stage("wait", Script { steps: [:sleep(5s)] })
    result = run_command("--faster 1=2.5 wait --faster=1=2")
    expect result.exit_code == 0 and Exec.spawn.calls.size == 1
    expect result.stderr.lines().filter(line => line.starts_with("With ")) == [
      "With 1=2.5: about 60% saved, and then stage 1 (wait) is the bottleneck.",
      "With 1=2: about 50% saved, and then stage 1 (wait) is the bottleneck.",
    ]
  })
}

test "a failure in the middle is reported, and the others finish" {
  with_tool(() => {
    define_stage("write", Script { steps: [:stdout("reads")] })
    define_stage("crash", Script { steps: [:read_to_end, :stdout("half")], code: 3 })
    define_stage("read", Script { steps: [:read_to_end] })
    result = run_command("write crash read")
    expect result.exit_code == 3
    expect result.stderr.contains("Stage 2 (crash) FAILED with exit code 3.")
    expect Exec.stdin_of(2) == "half"
  })
}

test "the time goes to a slow reader, and not to the writer behind it" {
  // The shares below are exact, so the fakes mustn't take time of their own.
  sim.set_max_delay(0ms)
  with_tool(() => {
    define_stage("write", Script { steps: [:stdout("x".repeat(400_000))] })
    define_stage("slow", Script { steps: [:sleep(5s), :read_to_end] })
    lines = run_command("write slow").stderr.lines().map(line => line.words().list().join(" "))
    expect lines.any(line => line.starts_with("1 write 0% 0% 100%"))
    expect lines.any(line => line.starts_with("2 slow 100% 0% 0%"))
    expect lines.any(line => line.starts_with("1 > 2 400.0 kB"))
  })
}

type Code = Int where 0 <= it <= 255
type Pause = Int where 0 <= it <= 3

// A stage that reads all its input, writes a word, and exits some time later.
data Ending { code: Code, is_success: Bool, pause: Pause }

type Endings = List<Ending> where 1 <= it.size <= 4

test "the last stage that failed gives the exit code, whichever ended last" (endings: Endings) {
  codes = endings.map(ending => if ending.is_success { 0 } else { ending.code })
  names = List.filled_by(codes.size, index => "s{index + 1}")
  with_tool(() => {
    for index, ending in endings {
      steps: List<ScriptStep> = [:read_to_end, :stdout(names[index]), :sleep(ending.pause * 100ms)]
      define_stage(names[index], Script { steps, code: codes[index] })
    }

    result = run_command(names.join(" "))
    expect result.exit_code == (codes.last_where(code => code != 0) else 0)
    for index, code in codes {
      failure = "Stage {index + 1} ({names[index]}) FAILED with exit code {code}."
      expect result.stderr.contains(failure) == (code != 0)
      if index > 0 { expect Exec.stdin_of(index) == names[index - 1] }
    }
  })
}

type Delay = Int where 1 <= it <= 2000

test "a signal at any time stops the stages, and gives a report" (ms: Delay, is_stubborn: Bool) {
  set_time_limit(120s)
  signal: unix.SignalKind = each(:int, :term, :hup, :quit)
  with_tool(() => {
    define_stage("write", Script { steps: [:sleep(1s), :stdout("x".repeat(200_000)), :sleep(1h)] })
    define_stage("stuck", Script { steps: [:sleep(1h)], ignores_signals: is_stubborn })
    tool = start_command("write stuck")
    _ = tasks.sleep(ms * 1ms)
    tool.signal(signal)
    expect tool.wait_for_exit(7s) == 128 + signal.number

    name = outcome.signal_name(signal.number)
    killer = if is_stubborn { "SIGKILL" } else { name }
    expect tool.stderr().contains("The run was INTERRUPTED by {name},")
    expect tool.stderr().contains("Stage 2 (stuck) FAILED, killed by {killer}.")
    expect tool.stderr().contains("\n1 > 2 ")
  })
}

test "a second Ctrl-C kills the stages at once, and still gives a report" {
  with_tool(() => {
    define_stage("stuck", Script { steps: [:sleep(1h)], ignores_signals: true })
    tool = start_command("stuck")
    for _ in 0..2 {
      _ = tasks.sleep(1s)
      tool.signal(:int)
    }

    expect tool.wait_for_exit(1s) == 130
    expect tool.stderr().contains("Stage 1 (stuck) FAILED, killed by SIGKILL.")
  })
}

table Request | signal: unix.SignalKind {
  int         | :int
  term        | :term
  hup         | :hup
  quit        | :quit
}

type Requests = List<(Delay, Request)> where 1 <= it.size <= 3

test "no series of signals costs the report, or puts off the end" (requests: Requests) {
  with_tool(() => {
    define_stage("stuck", Script { steps: [:sleep(1h)], ignores_signals: true })
    tool = start_command("stuck")
    _ = tasks.sleep(1s)
    deadline = Clock.monotonic() + 7s
    for (ms, request) in requests {
      tool.signal(request.signal)
      _ = tasks.sleep(ms * 1ms)
    }

    code = tool.wait_for_exit(deadline - Clock.monotonic())
    expect requests.any(((_, request)) => code == 128 + request.signal.number)
    expect tool.stderr().contains("Stage 1 (stuck) FAILED, killed by SIGKILL.")
  })
}

// The ways for the program to lose the thread of a run. In the last, one of its own calls is slow.
type Gap = stopped | frozen | blocked
type GapSeconds = Int where 3 <= it <= 20

test "time is left out only if the run was suspended" (ms: Delay, seconds: GapSeconds) {
  gap = each(Gap.all)
  sim.set_max_delay(0ms)
  with_tool(() => {
    define_stage("wait", Script { steps: [:sleep(30s)] })
    write_file("/proc/uptime", "")  // A folder has to be there to stall.
    tool = start_command("wait")
    _ = tasks.sleep(ms * 1ms)
    match gap {
      :stopped => tool.signal(:stop)
      :frozen => main_host().pause(seconds * 1s)
      :blocked => set_disk_fault(:stalled("/proc"))
    }

    _ = tasks.sleep(seconds * 1s)
    if gap is :stopped { tool.signal(:cont) }
    if gap is :blocked { set_disk_fault(:ok) }
    expect tool.wait_for_exit(1m) == 0
    counted = seconds_after("holdup ran 1 stage in ", tool.stderr())
    left_out = seconds_after("That leaves out ", tool.stderr())
    expect (counted + left_out - 30.0).abs() <= 0.2
    expect (left_out - (if gap is :blocked { 0.0 } else { F64(seconds) })).abs() <= 0.2
  })
}

// Returns the time that a report gives after these words, or 0 if it doesn't have them.
fn seconds_after(words: Str, text: Str) -> F64 {
  (_, some(rest)) = text.cut_text(words) else return 0.0
  rest.cut('s').0.to_float() else panic("a time under a minute is in seconds")
}

test "a relay that dies doesn't pass for the end of the data" {
  scenarios.run(() => tasks.cancel_when(main, drop_relay), autostart: false, () => {
    define_stage("write", Script { steps: [:sleep(1s), :stdout("reads")] })
    define_stage("read", Script { steps: [:read_to_end] })
    result = run_command("write read")
    expect result.exit_code == 125 and result.stderr.contains("output may be incomplete")
  })
}

fn drop_relay() {
  _ = tasks.sleep(500ms)
  pipes = Unserved.next() else panic("a relay has been started")
  for id in [pipes.source, pipes.sink, pipes.link] { Net.close(id) }
  _ = tasks.sleep(forever)
}

const earlier_report = "stale line from an earlier run\n".repeat(200)

fn is_whole_report(text: Str) -> Bool {
  text.starts_with("holdup ran ")
    and text.ends_with("s\n")
    and text.contains(" CPU time\n")
    and not text.contains("stale")
}

test "a saved report is the text that would have been printed" (ending: Ending, is_new: Bool) {
  sim.set_max_delay(0ms)
  code = if ending.is_success { 0 } else { ending.code }
  with_tool(() => {
    define_stage("wait", Script { steps: [:sleep(ending.pause * 100ms)], code })
    if not is_new { write_file("run.txt", earlier_report) }
    printed = run_command("--faster 1=2 wait")
    saved = run_command("--faster 1=2 --report run.txt wait")
    expect saved.exit_code == code and saved.stderr == ""
    expect read_file("run.txt") == printed.stderr and is_whole_report(printed.stderr)
  })
}

test "only the last --report counts" {
  first = each("old.txt", "new.txt", "missing/run.txt")
  with_tool(() => {
    define_stage("write", Script {})
    write_file("old.txt", "kept")
    expect run_command("--report {first} write --report=run.txt").exit_code == 0
    expect is_whole_report(read_file("run.txt") else "")
    expect read_file("old.txt") == "kept" and read_file("new.txt") is none
  })
}

test "a file that can't be used is refused before any stage starts" {
  name = each("", "-", "logs", "logs/", "new/", "missing/run.txt", "logs/a.txt/run.txt", "locked")
  with_tool(() => {
    define_stage("write", Script {})
    write_file("logs/a.txt", "a")
    write_file("locked", "a")
    main_host().edit_disk(disk => { disk.denied = ["locked"] })
    result = run_command("--report={name} write")
    expect result.exit_code == 2 and result.stderr.contains("--report")
    expect Exec.spawn never called
  })
}

test "a command line that's refused leaves the file as it was" {
  rest = each("", "--faster 3=2 write", "--unknown write", "write --shell", "--report no/a write")
  before: Text? = each(none, "kept")
  with_tool(() => {
    if before is some(text) { write_file("run.txt", text) }
    expect run_command("--report run.txt {rest}").exit_code == 2
    expect read_file("run.txt") == before
  })
}

test "no series of signals costs the saved report, even on a slow disk" (requests: Requests) {
  is_stubborn = each(false, true)
  with_tool(() => {
    define_stage("stuck", Script { steps: [:sleep(1h)], ignores_signals: is_stubborn })
    write_file("run.txt", earlier_report)
    tool = start_command("--report run.txt stuck")
    _ = tasks.sleep(1s)
    set_disk_fault(:slow(1s))
    for (ms, request) in requests {
      tool.signal(request.signal)
      _ = tasks.sleep(ms * 1ms)
    }

    code = tool.wait_for_exit(10s)
    expect requests.any(((_, request)) => code == 128 + request.signal.number)
    saved = read_file("run.txt") else ""
    expect is_whole_report(saved) and saved.contains("The run was INTERRUPTED by SIG")
    expect tool.stderr() == ""
  })
}

test "a report that can't be saved is printed, and the run doesn't pass for a success" {
  (code, expected) = each((0, 125), (3, 3))
  fault: scenarios.DiskFault = each(:full, :error)
  with_tool(() => {
    define_stage("wait", Script { steps: [:sleep(2s)], code })
    write_file("run.txt", earlier_report)
    tool = start_command("--report run.txt wait")
    _ = tasks.sleep(1s)
    set_disk_fault(fault)
    expect tool.wait_for_exit(1m) == expected
    stderr = tool.stderr()
    (message, printed) = stderr.cut('\n')
    expect message.contains("--report") and is_whole_report(printed else "")
    expect read_file("run.txt") == earlier_report
  })
}

test "two runs that save at once leave one whole report" {
  with_tool(() => {
    for name in ["one", "two"] { define_stage(name, Script { steps: [:sleep(1s)] }) }
    tools = ["one", "two"].map(name => start_command("--report run.txt {name}"))
    for tool in tools { expect tool.wait_for_exit(1m) == 0 }
    saved = read_file("run.txt") else ""
    expect is_whole_report(saved) and saved.contains("(one)") != saved.contains("(two)")
  })
}
