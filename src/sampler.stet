// Samples the stages, and works out what that shows of them and of the pipeline's two ends.
import tasks
import ./blame { Flow }
import ./ends { Ends }
import ./monitor { Monitor }
import ./own_pipe { OwnPipe, OwnPipes }
import ./polls { Habits, Poll, Side }
import ./posture { Posture }
import ./recorder { Recorder, Work }
import ./stage { Stage }

// A feeder that has data ready refills its pipe within this time.
const time_to_refill = 3ms

pub type Sampler {
  own_pipes: OwnPipes,
  habits: List<Habits>,  // of each stage
  pub readonly ends: Ends = Ends {},
  was_input_ready: Bool = false,  // at the last sample
}

pub fn Sampler.new(stage_count: Size) -> Sampler {
  Sampler { own_pipes: OwnPipes(), habits: List.filled(stage_count, Habits {}) }
}

// The pipes around the stages, at one sample.
data Pipes { input: OwnPipe, flows: [Flow], output: OwnPipe }

fn Pipes.before(self, stage: Size) -> Side {
  if stage > 0 { :joint(@flows[stage - 1]) } else { :own(@input) }
}

fn Pipes.after(self, stage: Size) -> Side {
  if stage < @flows.size { :joint(@flows[stage]) } else { :own(@output) }
}

// Also gives the recorder what has been counted since the last sample.
pub fn Sampler.sample(
  edit self,
  edit stages: [Stage],
  edit monitors: [Monitor],
  flows: [Flow],
  edit recorder: Recorder,
) {
  claim recorder.stage_count() == (old recorder).stage_count()

  // The stages are sampled meanwhile, or a wait for a lock would choose the moment for that.
  @own_pipes.look()
  for index, edit stage in stages {
    @look_at(edit stage, index)
    recorder.add_cpu(index, stage.count_cpu())
  }

  input = @own_pipes.seen_input()
  @confirm_wait_for_input(edit stages[0], input)
  pipes = Pipes { input, flows, output: @own_pipes.seen_output() }
  var work = List<Work>()
  for edit monitor in monitors { work.push(monitor.count_work()) }
  recorder.add_work(work)

  var postures = List<Posture>()
  for index, edit stage in stages {
    is_fed = index > 0 and work[index - 1].bytes > 0
    postures.push(@resolve_poll(edit stage, index, pipes, is_fed, edit monitors))
  }

  idle = ends.Idle {
    input: stages[0].count_bytes_read() == 0 and input.contents is :something,
    output: pipes.output.contents is :nothing,
  }

  if idle.input { recorder.excuse_input() }
  @sample_ends(stages[0].sighting.is_reading, postures, pipes, idle)
}

fn Sampler.look_at(edit self, edit stage: Stage, index: Size) {
  stage.sample()

  // A stale sighting was counted when it was new.
  if stage.sighting.is_reading and not stage.sighting.is_stale { @habits[index].see_reading() }
}

// A stage that drains a ready input waits for a moment, as its feeder refills the pipe. One sample
// of that would put the blame on the input for the next few too, so it takes a second look.
fn Sampler.confirm_wait_for_input(edit self, edit first: Stage, input: OwnPipe) {
  is_ready = input.contents is :something
  was_ready = replace(edit @was_input_ready, is_ready)
  if first.sighting.is_reading and not @ends.is_input_dry() and (is_ready or was_ready) {
    _ = tasks.sleep(time_to_refill)
    @look_at(edit first, 0)
  }
}

// Returns the stage's posture, with a poll replaced by the wait that it stands for if that's known.
fn Sampler.resolve_poll(
  edit self,
  edit stage: Stage,
  index: Size,
  pipes: Pipes,
  is_fed: Bool,
  edit monitors: [Monitor],
) -> Posture {
  if stage.sighting.posture is not :polling { return stage.sighting.posture }
  poll = Poll {
    input: pipes.before(index),
    output: pipes.after(index),
    is_fed,
    is_nonblocking: stage.is_input_nonblocking(),
  }

  since = stage.sampled_at
  match @habits[index].judge(poll, () => monitors[index - 1].has_had_input(since)) {
    :own => {
      stage.set_polls_aside()
      stage.sighting.posture
    }
    :input => :reading
    :output => :writing
    :unclear => :polling
  }
}

// `is_reading` says that a thread of the first stage is blocked on its input, whatever its posture.
fn Sampler.sample_ends(
  edit self,
  is_reading: Bool,
  postures: [Posture],
  pipes: Pipes,
  idle: ends.Idle,
) {
  var first = postures[0], last = postures[postures.size - 1]

  // The relay never keeps a pipe locked, so that's done by our feeder or our reader. A lone stage
  // may hold either lock while it waits for the other, so there it can't be told.
  is_alone = postures.size == 1
  if is_reading or (first is :locked_out and not is_alone) { first = :reading }
  if last is :locked_out and not is_alone { last = :writing }
  @ends.sample(
    first: ends.first_before_pause(first, pipes.flows.first(), pipes.input.contents),
    last: ends.last_before_pause(last, pipes.flows.last(), pipes.output.contents),
    idle,
  )
}
