// What was measured over a stretch of time. Two stretches add up to a longer one.
must only panic explicitly

import ./blame { Flow }
import ./ends { Ends }
import ./fairness { is_fair, only_waited }
import ./meanwhile { Turn }
import ./posture { Sighting }
import ./progress { Step }

// A time that's kept. The limit is 142 years, which leaves room to work out a percentage.
pub type Micros = Int where -(1 << 52) <= it <= 1 << 52

pub type Length = Micros where it >= 0

// A few of those, added or subtracted.
pub type Measure = Int where -(1 << 55) <= it <= 1 << 55

// Every total goes through here, so this is all that the proofs assume about the size of a time.
pub fn bounded(time: Int) -> Micros {
  claim result == time

  Micros.of(time) else panic("no time adds up to 142 years")
}

pub inline fn add_up<T>(items: [T], measure: fn(T) -> Measure) -> Micros {
  var sum: Micros = 0
  for item in items { sum = bounded(sum + measure(item)) }
  sum
}

pub fn length_of(spans: [Span]) -> Length {
  claim result == spans.sum(span => span.length)

  var sum: Length = 0
  for span in spans { sum = bounded(sum + span.length) }
  sum
}

fn increase(edit total: Micros, time: Micros) { total = bounded(total + time) }

// Something that can hold up the pipeline.
pub type Party =
  | stage(Size)
  | input   // whatever feeds the first stage
  | output  // whatever reads the last
  | relay   // this program

// Sorts the stages in order, before any other party.
pub table Party.rank(self) -> (Int, Size) {
  :stage(index) => (0, index)
  :input        => (1, 0)
  :output       => (2, 0)
  :relay        => (3, 0)
}

pub data StageTally {
  alive: Micros = 0,
  starved: Micros = 0,
  backed_up: Micros = 0,
  cpu: Micros = 0,

  // The part of `cpu` that it used while it was blamed, as measured or as corrected. This shows how
  // hard the stage can work, so it stays when a correction takes blame away. The recorder also
  // needs it before any correction. A span's `turns` differ: they follow the blame, and only exist
  // for its longest few parties once it's settled.
  blamed_cpu: Micros = 0,

  // Unlike the times above, these are estimated from samples of its posture.
  running: Micros = 0,
  on_disk: Micros = 0,
  asleep: Micros = 0,
  writing: Micros = 0,  // blocked on its output, and not on its input
  threaded: Micros = 0,
  flat_out: Micros = 0,

  // What the corrections have added to `running`. In a settled span, that mustn't pass for
  // evidence.
  inferred: Length = 0,
  overlapped: Micros = 0,  // the part of that for which its output was blocked
}

pub data JointTally { bytes: Int = 0, awaiting_data: Micros = 0, awaiting_room: Micros = 0 }

// The state of the pipeline at one instant.
pub data Snapshot {
  is_running: List<Bool>,
  sightings: List<Sighting>,
  flows: List<Flow>,
  ends: Ends = Ends {},
}

// The write that begins a step is counted in the last span of the step before.
pub type Span {
  pub readonly start: Length,
  pub readonly stage_count: Size,
  pub step: Step,
  pub readonly length: Length = 0,
  pub readonly blame: Map<Party, Micros> = Map(),
  pub stages: List<StageTally>,
  pub joints: List<JointTally>,

  // How long each end is taken to have kept its stage waiting. A correction can only lower these.
  pub input_dry: Length = 0,
  pub output_full: Length = 0,
  pub input_blocked: Micros = 0,  // the parts of those two times for which a stage was seen waiting
  pub output_blocked: Micros = 0,
  pub copying: Micros = 0,  // the time that the relays spent moving bytes, and not waiting
  pub turns: Map<Party, Turn> = Map(),  // empty until the span has been settled
} where stages.size == stage_count, joints.size == stage_count - 1, step.stage < stage_count
  // Each microsecond is blamed on exactly one party, which is one that the report knows.
  claim @blame.values().sum() == @length
  claim every party, time in @blame { time >= 0 and is_party(party, @stage_count) }

pub spec fn is_party(party: Party, stage_count: Int) -> Bool {
  if party is :stage(index) { index < stage_count } else { true }
}

// Whether the spans are of one pipeline, and follow each other from time 0 with no gap or overlap.
pub spec fn is_run(spans: [Span], stage_count: Int) -> Bool {
  every index, span in spans {
    span.stage_count == stage_count and span.start == end_of(spans[..index])
  }
}

// Whether the spans are of one pipeline, which has this stage.
pub spec fn have_stage(spans: [Span], stage: Int) -> Bool {
  every span in spans {
    stage < span.stage_count and span.stage_count == spans[0].stage_count
  }
}

// Whether there are some spans, and all are of a pipeline with so many stages.
pub spec fn are_of(spans: [Span], stage_count: Int) -> Bool {
  spans.size > 0 and every span in spans { span.stage_count == stage_count }
}

pub spec fn blame_in(spans: [Span], party: Party) -> Int { spans.sum(span => span.blame_on(party)) }

pub spec fn end_of(spans: [Span]) -> Int {
  if spans.size == 0 { 0 } else { spans[spans.size - 1].start + spans[spans.size - 1].length }
}

pub proof fn ends_in_order(spans: [Span], stage_count: Int, count: Int) {
  require is_run(spans, stage_count), 0 <= count <= spans.size
  claim end_of(spans[..count]) <= end_of(spans)
  decreases spans.size - count

  if count < spans.size { ends_in_order(spans, stage_count, count + 1) }
}

pub fn Span.new(start: Length, stage_count: Size, step: Step = Step {}) -> Span {
  require step.stage < stage_count

  Span {
    start,
    stage_count,
    step,
    stages: List.filled(stage_count, StageTally {}),
    joints: List.filled(stage_count - 1, JointTally {}),
  }
}

pub fn Span.end(self) -> Length { bounded(@start + @length) }

// Whether it has had the corrections that were known before it was merged.
pub fn Span.is_settled(self) -> Bool { not @turns.is_empty() }

// Returns the part of the span that a time leaves over, if any.
pub fn Span.time_besides(self, time: Measure) -> Length { bounded(max(@length - time, 0)) }

pub fn Span.blame_on(self, party: Party) -> Length {
  claim 0 <= result <= @length

  @blame.get(party) else 0
}

pub fn Span.parties(self) -> List<Party> {
  claim result.size > 0 and every party in result { is_party(party, @stage_count) }
  claim every party: Party {
    if is_party(party, @stage_count) { result.has(party) }
  }

  List<Party>.filled_by(@stages.size, index => :stage(index)) + [:input, :output, :relay]
}

// Lengthens the span by a time for which the pipeline was in one state.
pub fn Span.record(edit self, snapshot: Snapshot, elapsed: Length) {
  require snapshot.is_running.size == @stage_count, snapshot.sightings.size == @stage_count
  require snapshot.flows.size == @joints.size
  claim @length == old @length + elapsed
  claim @start == old @start and @stage_count == old @stage_count and @step == old @step

  // None of the time goes to a stage that has no data to read, or no room to write.
  claim every joint, flow in snapshot.flows {
    (flow != :awaiting_data
        or @blame_on(:stage(joint + 1)) == (old self).blame_on(:stage(joint + 1)))
      and (flow != :awaiting_room or @blame_on(:stage(joint)) == (old self).blame_on(:stage(joint)))
  }

  @length = bounded(@length + elapsed)
  @blame.get_or_insert(:stage(blame.culprit(snapshot.is_running, snapshot.flows)), 0) += elapsed

  if snapshot.ends.is_input_dry() { @input_dry = bounded(@input_dry + elapsed) }
  if snapshot.ends.is_output_full() { @output_full = bounded(@output_full + elapsed) }
  if snapshot.ends.is_input_blocked() { increase(edit @input_blocked, elapsed) }
  if snapshot.ends.is_output_blocked() { increase(edit @output_blocked, elapsed) }

  for index, flow in snapshot.flows {
    match flow {
      :awaiting_data => increase(edit @joints[index].awaiting_data, elapsed)
      :awaiting_room => increase(edit @joints[index].awaiting_room, elapsed)
      :closed => {}
    }
  }

  for index, is_running in snapshot.is_running {
    if not is_running { continue }
    edit tally = @stages[index]
    increase(edit tally.alive, elapsed)
    sighting = snapshot.sightings[index]
    if sighting.is_threaded() { increase(edit tally.threaded, elapsed) }
    if sighting.is_flat_out { increase(edit tally.flat_out, elapsed) }
    match sighting.posture {
      :running => increase(edit tally.running, elapsed)
      :on_disk => increase(edit tally.on_disk, elapsed)
      :asleep | :parent => increase(edit tally.asleep, elapsed)
      :writing if not sighting.is_reading => increase(edit tally.writing, elapsed)
      :writing | :reading | :polling | :locked_out | :unknown => {}
    }

    if blame.is_backed_up(snapshot.flows, index) {
      increase(edit tally.backed_up, elapsed)
    } else if blame.is_starved(snapshot.flows, index) {
      increase(edit tally.starved, elapsed)
    }
  }
}

pub spec fn Span.differs_only_in_blame(self, other: Span) -> Bool {
  fairness.is_same_time(other, self)
    and @stages == other.stages
    and (@input_dry, @output_full) == (other.input_dry, other.output_full)
    and (@input_blocked, @output_blocked) == (other.input_blocked, other.output_blocked)
    and @copying == other.copying
}

pub fn Span.move_blame(edit self, from: Party, to: Party, time: Micros) {
  require 0 <= time <= @blame_on(from)
  proved require is_party(to, @stage_count)
  claim every party: Party {
    @blame_on(party)
      == (old self).blame_on(party)
        - (if party == from { time } else { 0 })
        + (if party == to { time } else { 0 })
  }

  claim @differs_only_in_blame(old self)

  if time == 0 { return }
  @blame.get_or_insert(from, 0) -= time
  @blame.get_or_insert(to, 0) += time
}

// Gives a stage the blame of each one before it, apart from a time that each may keep.
pub fn Span.excuse_feeders(edit self, stage: Size, except: Measure = 0) {
  require stage < @stage_count, except >= 0
  claim if not only_waited(old self, stage) or except >= @length { is_fair(old self, self) }

  for earlier in 0..stage {
    @move_blame(:stage(earlier), :stage(stage), max(@blame_on(:stage(earlier)) - except, 0))
  }

  @recount_blamed_cpu(stage)
}

// Call this when a stage has been given more blame.
pub fn Span.recount_blamed_cpu(edit self, stage: Size) {
  proved require stage < @stage_count
  claim is_fair(old self, self)

  blamed_cpu = bounded(@share(@stages[stage].cpu, :stage(stage)))
  @stages[stage].blamed_cpu = max(@stages[stage].blamed_cpu, blamed_cpu)
}

// Call this if the first stage left its input unread for the whole span.
pub fn Span.excuse_input(edit self) { @input_dry = max(@input_blocked, 0) }

// Returns how long a stage waited for the pipeline's own input, which only the first one reads.
pub fn Span.input_wait(self, stage: Size) -> Micros {
  if stage == 0 { @input_blocked } else { 0 }
}

// Returns how long a stage waited for the pipeline's own output, which only the last one writes.
pub fn Span.output_wait(self, stage: Size) -> Micros {
  if stage == @joints.size { @output_blocked } else { 0 }
}

// Returns how long a stage's output was blocked, whoever reads it.
pub fn Span.room_wait(self, stage: Size) -> Measure {
  proved require stage < @stage_count

  @stages[stage].backed_up + @output_wait(stage)
}

// Call this once the span's time has been recorded.
pub fn Span.add_cpu(edit self, stage: Size, cpu: Micros) {
  require stage < @stage_count

  increase(edit @stages[stage].cpu, cpu)
  blamed_cpu = bounded(@share(cpu, :stage(stage)))
  increase(edit @stages[stage].blamed_cpu, blamed_cpu)
}

// Returns the part of an amount that falls in a party's time, if it's spread evenly over the span.
pub fn Span.share(self, amount: Measure, party: Party) -> Measure {
  if @length == 0 { 0 } else { Int(i128(amount) * @blame_on(party) / @length) }
}

// Lengthens the span by the one that follows it.
pub fn Span.absorb(edit self, next: Span) {
  require next.stage_count == @stage_count
  claim @length == old @length + next.length
  claim every party: Party {
    @blame_on(party) == (old self).blame_on(party) + next.blame_on(party)
  }

  claim @start == old @start and @stage_count == old @stage_count and @step == old @step

  @length = bounded(@length + next.length)
  @input_dry = bounded(@input_dry + next.input_dry)
  @output_full = bounded(@output_full + next.output_full)
  increase(edit @input_blocked, next.input_blocked)
  increase(edit @output_blocked, next.output_blocked)
  increase(edit @copying, next.copying)
  entries = next.blame.entry_list()
  for at, entry in entries {
    invariant @blame.values().sum() == old @length + entries[..at].sum(done => done.value)
    invariant every party: Party {
      (@blame.get(party) else 0)
        == (old self).blame_on(party)
          + (if entries[..at].any(done => done.key == party) { next.blame_on(party) } else { 0 })
    }

    @blame.get_or_insert(entry.key, 0) += entry.value
  }

  meanwhile.add_turns(edit @turns, next.turns)
  for index, tally in next.stages { @stages[index].add(tally) }
  for index, tally in next.joints { @joints[index].add(tally) }
}

// Returns the time for which the stage was seen not to be waiting for a neighbor.
pub fn StageTally.busy(self) -> Measure { @running + @on_disk + @asleep }

// The same without what the corrections have inferred.
pub fn StageTally.seen_busy(self) -> Measure { @running - @inferred + @on_disk + @asleep }

pub fn StageTally.infer_running(edit self, time: Measure) {
  require time >= 0

  @running = bounded(@running + time)
  @inferred = bounded(@inferred + time)
}

// Returns the time for which it could be computing on one thread while another one waits.
pub fn StageTally.flat_out_beside_another(self) -> Measure {
  min(min(@flat_out, @threaded), @alive - @on_disk - @asleep)
}

fn StageTally.add(edit self, other: StageTally) {
  increase(edit @alive, other.alive)
  increase(edit @starved, other.starved)
  increase(edit @backed_up, other.backed_up)
  increase(edit @cpu, other.cpu)
  increase(edit @blamed_cpu, other.blamed_cpu)
  increase(edit @running, other.running)
  increase(edit @on_disk, other.on_disk)
  increase(edit @asleep, other.asleep)
  increase(edit @writing, other.writing)
  increase(edit @threaded, other.threaded)
  increase(edit @flat_out, other.flat_out)
  @inferred = bounded(@inferred + other.inferred)
  increase(edit @overlapped, other.overlapped)
}

pub fn JointTally.was_written_to(self) -> Bool { @bytes > 0 or @awaiting_room > 0 }

pub fn JointTally.add_bytes(edit self, count: Int) {
  @bytes = @bytes.checked_add(count) else panic("no joint passes 8 exabytes")
}

fn JointTally.add(edit self, other: JointTally) {
  @add_bytes(other.bytes)
  increase(edit @awaiting_data, other.awaiting_data)
  increase(edit @awaiting_room, other.awaiting_room)
}

// Returns one span for several that follow each other.
pub fn total(spans: [Span]) -> Span {
  require spans.size > 0
  proved require every span in spans { span.stage_count == spans[0].stage_count }
  claim result.stage_count == spans[0].stage_count and result.start == spans[0].start
  claim every party: Party { result.blame_on(party) == blame_in(spans, party) }

  var sum = copy spans[0]
  for span in spans[1..] { sum.absorb(span) }
  sum
}
