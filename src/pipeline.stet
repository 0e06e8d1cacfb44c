// Starts the stages, and runs the one loop that relays between them.
import error
import exec
import net
import system
import tasks
import ./joint { Joint }
import ./stage { Stage, Status }

// `joints[i]` is between `stages[i]` and `stages[i + 1]`.
type Pipeline { stages: List<Stage> = [], joints: List<Joint> = [] }

// What the loop has to look into after a wait, besides pumping the joints.
type Event = stage_changed(Size)

// Runs the commands as a pipeline, and returns how each one ended.
pub fn run(shell: Setting, commands: [Text]) -> List<Status> {
  var pipeline = Pipeline.start(shell, commands)
  while not pipeline.is_over() {
    for event in pipeline.wait(1s) { pipeline.handle(event) }

    // The runtime may not tell of one joint while another is busy, so all of them are tried.
    for edit joint in pipeline.joints { joint.pump() }
  }

  pipeline.stages.map(stage => stage.status else panic("every stage has ended"))
}

fn new_pipe() -> (net.Conn, net.Conn) {
  match Exec.pipe() {
    :ok(read_end, write_end) => (read_end, write_end)
    :failed(cause) => fail error.other("can't make a pipe: {cause}")
  }
}

// The first stage gets our own input, and the last our own output. Relaying those would take input
// that the stage never asked for, and hide that a stream is a file or a terminal.
fn Pipeline.start(shell: Setting, commands: [Text]) -> Pipeline {
  var pipeline = Pipeline {}

  // Our copies of the stages' own ends of the pipes, which close when this function returns.
  var inputs = List<net.Conn>(), outputs = List<net.Conn>()
  for _ in 1..commands.size {
    (source, output) = new_pipe()
    (input, sink) = new_pipe()
    pipeline.joints.push(Joint(source, sink))
    outputs.push(output)
    inputs.push(input)
  }

  for index, command in commands {
    input: exec.Stdio = if index == 0 { :inherit } else { :conn(inputs[index - 1].id()) }
    output: exec.Stdio = if index == outputs.size { :inherit } else { :conn(outputs[index].id()) }
    pipeline.stages.push(Stage.start(shell, command, input, output))
  }

  pipeline
}

fn Pipeline.is_over(self) -> Bool {
  @stages.all(stage => not stage.is_running()) and @joints.all(joint => joint.state is not :open)
}

// Waits for at most `limit`, and returns the events that may have happened.
fn Pipeline.wait(self, limit: Duration) -> List<Event> {
  var targets = List<exec.Awaited>(), events = List<Event>()
  for index, stage in @stages {
    target = stage.awaited() else continue
    targets.push(target)
    events.push(:stage_changed(index))
  }

  targets.append(@joints.filter_map(joint => joint.awaited()))
  match tasks.limit_waits(limit, () => Exec.wait_for_any(targets)) {
    :ready(indexes) => indexes.filter_map(index => events.get(index))
    :timed_out | :canceled => []
    :unknown | :malformed => {
      _ = tasks.sleep(1ms)
      events
    }
  }
}

fn Pipeline.handle(edit self, event: Event) {
  match event {
    :stage_changed(index) => @stages[index].check()
  }
}
