// Samples the stages, and works out what that shows of them and of the pipeline's two ends.
import tasks
import ./blame { Flow }
import ./ends { Ends }
import ./monitor { Monitor }
import ./own_pipe { OwnPipe, OwnPipes }
import ./posture { Posture }
import ./recorder { Recorder, Work }
import ./stage { Stage }

// A feeder that has data ready refills its pipe within this time.
const time_to_refill = 3ms

pub type Sampler {
  own_pipes: OwnPipes,
  pub readonly ends: Ends = Ends {},
  was_input_ready: Bool = false,  // at the last sample
}

pub fn Sampler.new() -> Sampler { Sampler { own_pipes: OwnPipes() } }

// The pipes around the stages, at one sample.
data Pipes { input: OwnPipe, flows: [Flow], output: OwnPipe }

// Also gives the recorder what has been counted since the last sample.
pub fn Sampler.sample(
  edit self,
  edit stages: [Stage],
  edit monitors: [Monitor],
  flows: [Flow],
  edit recorder: Recorder,
) {
  claim recorder.stage_count() == (old recorder).stage_count()

  // The stages are sampled meanwhile, or a wait for a lock would choose the moment for that.
  @own_pipes.look()
  for index, edit stage in stages {
    stage.sample()
    recorder.add_cpu(index, stage.count_cpu())
  }

  input = @own_pipes.seen_input()
  @confirm_wait_for_input(edit stages[0], input)
  pipes = Pipes { input, flows, output: @own_pipes.seen_output() }
  var work = List<Work>()
  for edit monitor in monitors { work.push(monitor.count_work()) }
  recorder.add_work(work)
  for index, edit stage in stages {
    judge_poll(
      edit stage,
      index,
      pipes,
      edit monitors,
      is_fed: (work.get(index - 1)?.bytes else 0) > 0,
    )
  }

  idle = ends.Idle {
    input: stages[0].count_bytes_read() == 0 and input.contents is :something,
    output: pipes.output.contents is :nothing,
  }

  if idle.input { recorder.excuse_input() }
  first = if stages[0].sighting.is_reading { Posture.reading } else { posture_of(stages, 0, pipes) }
  last = posture_of(stages, flows.size, pipes)
  @ends.sample(
    first: ends.first_before_pause(first, flows.first(), input.contents),
    last: ends.last_before_pause(last, flows.last(), pipes.output.contents),
    idle,
  )
}

// A stage that drains a ready input waits for a moment, as its feeder refills the pipe. One sample
// of that would put the blame on the input for the next few too, so it takes a second look.
fn Sampler.confirm_wait_for_input(edit self, edit first: Stage, input: OwnPipe) {
  is_ready = input.contents is :something
  was_ready = replace(edit @was_input_ready, is_ready)
  if first.sighting.is_reading and not @ends.is_input_dry() and (is_ready or was_ready) {
    _ = tasks.sleep(time_to_refill)
    first.sample()
  }
}

// A poll that's for neither of the stage's streams is a wait of its own, as for a server.
fn judge_poll(
  edit stage: Stage,
  index: Size,
  pipes: Pipes,
  edit monitors: [Monitor],
  is_fed: Bool,
) {
  if stage.sighting.posture is not :polling or pipes.may_lack_room(index) { return }
  has_input = match pipes.flows.get(index - 1) {
    some(:awaiting_data) => monitors[index - 1].has_had_input(since: stage.sampled_at)
    some(_) => true
    none => match pipes.input.contents {
      :something => true
      :nothing => false
      :unknown => not stage.is_input_nonblocking()
    }
  }

  stage.judge_poll(has_input, is_fed)
}

// Returns the posture of a stage at its last sample, with a wait for either of its streams resolved
// where it can be.
fn posture_of(stages: [Stage], stage: Size, pipes: Pipes) -> Posture {
  posture = stages[stage].sighting.posture

  // The relay never keeps a pipe locked, so that's done by our feeder or our reader. A lone stage
  // may hold either lock while it waits for the other, so there it can't be told.
  if posture is :locked_out and stages.size > 1 {
    return if stage == 0 { :reading } else { :writing }
  }

  if posture is not :polling { return posture }
  may_lack_input = match pipes.flows.get(stage - 1) {
    some(flow) => flow is :awaiting_data
    none => pipes.input.may_lack_data()
  }

  ends.resolve_polling(may_lack_input, pipes.may_lack_room(stage))
}

fn Pipes.may_lack_room(self, stage: Size) -> Bool {
  match @flows.get(stage) {
    some(flow) => flow is :awaiting_room
    none => @output.may_lack_room()
  }
}
