import random
import ./examples { AnyRun, named_by, recording_of, run_of, sampled_run_of, sort_run }
import ./hindsight
import ./speed { Factor, Speed, unchanged }

// A factor of 0 stands for instant.
fn speeds_of(factors: [Int]) -> Speeds {
  var by_stage = Map<Size, Speed>()
  for stage, factor in factors {
    by_stage[stage] = if factor == 0 { :instant } else { :times(factor * unchanged) }
  }

  Speeds { by_stage }
}

data Answer { saved_ms: Int, named: List<Party> }

// Names the leader of the forecast run, followed by its rivals.
fn answer(spans: [Span], factors: [Int], parallelism: Parallelism = 1) -> Answer {
  basis = Basis(phases.divide(spans), List.filled(factors.size, parallelism))
  speeds = speeds_of(factors)
  Answer { saved_ms: basis.saving(speeds) / 1000, named: named_by(basis.verdict(speeds)) }
}

// For 5 s, the first stage holds things up, and the second works for so many spans of the 100.
fn overlapping(spans_worked: Int, posture: Str = "R") -> List<Span> {
  sampled_run_of([(spans_worked, "<", "R{posture}"), (100 - spans_worked, "<", "Rr")])
}

test "a stage's time is divided by its factor" {
  expect answer(overlapping(0), [4, 1]) == Answer { saved_ms: 3750, named: [:stage(0)] }
  expect answer(overlapping(0), [0, 1]).saved_ms == 5000
}

test "speeding a stage that held nothing up saves nothing" {
  expect answer(overlapping(60), [1, each(2, 0)]) == Answer { saved_ms: 0, named: [:stage(0)] }
}

test "the time never falls below another stage's work, even if that's a wait for a server" {
  spans = overlapping(60, each("R", "S", "D"))
  expect answer(spans, [each(4, 0), 1]) == Answer { saved_ms: 2000, named: [:stage(1)] }
  expect answer(spans, [0, 3]) == Answer { saved_ms: 4000, named: [:stage(1)] }
  expect answer(spans, [2, 3]) == Answer { saved_ms: 2500, named: [:stage(0)] }
}

test "on a tie the blame stays, and the call is close" {
  expect answer(overlapping(50), [2, 1]) == Answer { saved_ms: 2500, named: [:stage(0), :stage(1)] }
  spans = sampled_run_of([(50, ">", "RR"), (50, ">", "wR")])
  expect answer(spans, [1, 2]) == Answer { saved_ms: 2500, named: [:stage(1), :stage(0)] }
}

test "a stage that loses the blame by a hair still makes a close call" {
  expect answer(overlapping(58), [2, 1]).named == [:stage(1), :stage(0)]
  expect answer(overlapping(59), [2, 1]).named == [:stage(1)]
}

test "twins only save time together" {
  expect answer(overlapping(100), [2, 1]) == Answer { saved_ms: 0, named: [:stage(1)] }
  expect answer(overlapping(100), [2, 2])
    == Answer { saved_ms: 2500, named: [:stage(0), :stage(1)] }
}

test "processor time is work, but never more than the time that there was" {
  (cpu, saved_ms) = each((20_000, 3000), (60_000, 0))
  var spans = overlapping(0)
  for edit span in spans { span.add_cpu(1, cpu) }
  expect answer(spans, [0, 1]) == Answer { saved_ms, named: [:stage(1)] }
}

test "a threaded stage worked at least its processor time, spread over all that it could use" {
  (parallelism, saved_ms) = each((2, 2000), (3, 3000), (12, 4000))
  var spans = sampled_run_of([(20, "<", "RT"), (80, "<", "RB")])
  for edit span in spans { span.add_cpu(1, 60_000) }
  expect answer(spans, [0, 1], parallelism) == Answer { saved_ms, named: [:stage(1)] }
}

test "a threaded stage that has shown its top speed is measured against that" {
  var spans = sampled_run_of([(80, "<", "RB"), (20, ">", "wT")])
  for index, edit span in spans {
    span.add_cpu(1, if index < 80 { 50_000 } else { 100_000 })
  }

  merged = [span.total(spans)]  // so that it's one phase
  expect answer(merged, [0, 1], parallelism: 8).saved_ms == 1600
}

test "the reader of our output limits the saving" {
  var spans = overlapping(0)
  for edit span in spans[..30] { span.output_blocked = span.length }
  expect answer(spans, [0, 1]) == Answer { saved_ms: 3500, named: [:output] }
}

test "our own copying doesn't limit the saving, but can make a close call" {
  var spans = overlapping(0)
  for edit span in spans { span.copying = span.length / 2 }
  expect answer(spans, [4, 1]) == Answer { saved_ms: 3750, named: [:stage(0), :relay] }
}

test "no faster stage shortens the time of the input, the output or the relays" {
  party: Party = each(:input, :output, :relay)
  var spans = overlapping(0)
  for edit span in spans { span.move_blame(:stage(0), party, 40_000) }
  expect answer(spans, [0, 0]) == Answer { saved_ms: 1000, named: [party] }
}

test "a sort's phases are forecast separately" {
  spans = sort_run("<<", "x>")
  expect answer(spans, [4, 1, 4]) == Answer { saved_ms: 3000, named: [:stage(1)] }
  expect answer(spans, [2, 1, 2]).named == [:stage(0), :stage(1), :stage(2)]
}

test "work in one phase doesn't hide in the slack of another" {
  // Stage 2 is behind in both, beside stage 1 in the first and stage 3 in the second.
  var spans = sampled_run_of([(40, "><", "RRr"), (40, "x<", "?RR")])
  for edit span in spans[40..] { span.step.stage = 1 }
  expect answer(spans, [1, 0, 1]).saved_ms == 0
}

test "two stages that take turns would save the same shares of a short run and a long one" {
  turns = each(20, 600, 2400)
  cycle: List<(Int, Text, Text)> = [(300, "<", "Sr"), (200, ">", "wS")]
  spans =
    hindsight.revise(recording_of(List.filled(turns, cycle).flat_map(states => states), 0, 1000))
  expect 50 <= 100 * answer(spans, [0, 1]).saved_ms / (500 * turns) <= 60
  expect 30 <= 100 * answer(spans, [1, 0]).saved_ms / (500 * turns) <= 40
}

// Small factors are the likeliest to make ties, and 0 is instant.
type SmallFactor = Int where 0 <= it <= 6
type SmallParallelism = Int where 1 <= it <= 3

// A run of fewer than four stages uses the first items.
data Question { run: AnyRun, parallelism: [SmallParallelism; 4], factors: [SmallFactor; 4] }

fn Question.phases(self) -> List<Phase> { phases.divide(hindsight.revise(@run.spans())) }

fn Question.basis(self) -> Basis {
  Basis(@phases(), List.filled_by(@run.stage_count, stage => @parallelism[stage]))
}

fn Question.speeds(self) -> Speeds { speeds_of(List.filled_by(4, stage => @factors[stage])) }

fn Question.divided(self, time: Int, party: Party) -> Int {
  :stage(index) = party else return time
  if @factors[index] == 0 { 0 } else { time / @factors[index] }
}

// The rule under "How a forecast is made" in README.md, word for word. It returns each party's
// blame in the forecast run.
fn Question.model(self) -> Map<Party, Int> {
  var blame: Map<Party, Int> = Map.of(@run.spans()[0].parties(), party => (party, 0))
  for phase in @phases() {
    whole = span.total(phase.spans)
    for holder in whole.parties() {
      held = whole.blame_on(holder)
      var times: List<(Party, Int)> = [(holder, @divided(held, holder))]
      for other in whole.parties() {
        if other == holder or other is :input | :relay { continue }
        var worked =
          time_at_work(phase.spans, whole, Suspect { party: holder, blamed: held }, other)
        if other is :stage(index) {
          cpu = phase.spans.sum(span => span.share(span.stages[index].cpu, holder))
          worked = max(worked, cpu / @parallelism[index])
        }

        times.push((other, @divided(min(worked, held), other)))
      }

      (setter, length) = times.sorted_by(((_, time)) => -time)[0]
      blame[setter] += length
    }
  }

  blame
}

test "a forecast is what the rule says" (question: Question) {
  blame = question.model()
  basis = question.basis()
  expect basis.saving(question.speeds())
    == span.length_of(question.run.spans()) - blame.values().sum()
  found = basis.verdict(question.speeds())
  expect found.leader.blamed == blame.values().max()
  expect found.leader.blamed == blame[found.leader.party]
  for rival in found.rivals { expect rival.blamed == blame[rival.party] }
}

test "a forecast saves no more than the faster stages' blame" (question: Question) {
  whole = span.total(hindsight.revise(question.run.spans()))
  faster = whole.parties().filter(party => party is :stage(index) and question.factors[index] != 1)
  saved = question.basis().saving(question.speeds())
  expect 0 <= saved <= faster.sum(party => whole.blame_on(party))
}

test "making a stage faster still never saves less" (question: Question, by: Factor) {
  stage = each(0..4)
  speeds = question.speeds()
  :times(factor) = speeds.for_party(:stage(stage)) else return
  basis = question.basis()
  var faster = copy speeds
  faster.by_stage[stage] = each(:times(max(factor, by)), :instant)
  expect basis.saving(faster) >= basis.saving(speeds)
}

test "a forecast that changes nothing has the real run's leader" (question: Question) {
  real = verdict.judge(hindsight.revise(question.run.spans())) else return
  expect question.basis().verdict(speeds_of([])).leader == real.leader
}

type StintTime = Int where 60 <= it <= 3000  // in milliseconds

// What a stage does while another party holds things up.
type Pastime = waits | computes | sleeps | computes_on_a_thread

// One party holds things up. Position 0 is our input, and the one after the stages is our reader.
data Stint { position: u8, time: StintTime, pastimes: [Pastime; 4] }

// A pipeline that goes through the same stints again and again.
data Steady {
  stage_count: examples.StageCount,
  first: Stint,
  second: Stint,
  third: Stint?,
  is_trickle: Bool,
  seed: u16,
}

fn Stint.state(self, stage_count: Size) -> (Int, Text, Text) {
  holder = Int(@position) % (stage_count + 2) - 1
  var flows = "", postures = ""
  for stage in 0..stage_count {
    if stage > 0 {
      flows.add(if stage <= holder { ">" } else { "<" })
    }

    // The first and last stages are all that shows an end to be holding things up.
    is_witness = (holder < 0 and stage == 0) or (holder == stage_count and stage == holder - 1)
    postures.add(match @pastimes[stage] {
      :sleeps if not is_witness => "S"
      :computes if not is_witness => "R"
      _ if stage == holder => "T"
      :computes_on_a_thread => if stage < holder { "W" } else { "B" }
      else => if stage < holder { "w" } else { "r" }
    })
  }

  (@time, flows, postures)
}

// Returns about a minute of the run, which is short enough to be kept as it was recorded.
fn Steady.minute(self) -> List<Span> {
  var stints: List<Stint> = [@first, @second]
  if @third is some(stint) { stints.push(stint) }
  cycle = stints.map(stint => stint.state(@stage_count))
  states = List.filled(60_000 / stints.sum(stint => stint.time), cycle).flat_map(all => all)
  var spans = recording_of(states, @seed, detail: 1000, ends_are_pipes: true)
  for edit span in spans {
    for stage in 0..span.stage_count { span.add_cpu(stage, span.stages[stage].flat_out) }
    for edit joint in span.joints {
      joint.bytes = if @is_trickle { 100 } else { 10 * span.length }
    }
  }

  spans
}

// Returns the percentage that each stage would save if it were instant, and twice as fast.
fn shares_saved(take spans: List<Span>) -> List<Int> {
  count = spans[0].stage_count
  length = span.length_of(spans)
  basis = Basis(phases.divide(hindsight.revise(spans)), List.filled(count, 2))
  List.filled_by(2 * count, index => {
    speeds = Speeds.only(index / 2, if index % 2 == 0 { :instant } else { speed.twice })
    100 * basis.saving(speeds) / length
  })
}

// Returns the most points by which a forecast for so many minutes differs from that for one.
fn Steady.drift(self, minutes: Int) -> Int {
  minute = @minute()
  short = shares_saved(minute)
  long = shares_saved(examples.repeated(minute, times: minutes))
  List.filled_by(short.size, index => (long[index] - short[index]).abs()).max() else 0
}

fn any_stint(edit rng: random.Rng) -> Stint {
  var pastimes = [Pastime.waits; 4]
  for edit pastime in pastimes {
    if rng.below(2) == 0 { pastime = Pastime.all[rng.below(Pastime.all.size)] }
  }

  longest = if rng.below(2) == 0 { 500 } else { 2900 }
  Stint { position: u8(rng.below(256)), time: 60 + rng.below(longest), pastimes }
}

// As README.md says, about one in 150 does drift, since its blame is corrected again once merged.
test "a steady pipeline's forecasts are the same shares of any run" {
  set_time_limit(120s)
  var rng = random.new(1), drifting = 0
  for _ in 0..150 {
    steady = Steady {
      stage_count: 1 + rng.below(4),
      first: any_stint(edit rng),
      second: any_stint(edit rng),
      third: if rng.below(2) == 0 { none } else { any_stint(edit rng) },
      is_trickle: rng.below(2) == 0,
      seed: u16(rng.below(65_536)),
    }

    if steady.drift(minutes: 20) > 5 { drifting += 1 }
  }

  expect drifting <= 2
}

test "all afternoon, a stage that works in just one of the turns only limits that one's saving" {
  set_time_limit(120s)
  stint = Stint { position: 1, time: 900, pastimes: [:waits, :waits, :waits, :computes] }
  idle = [Pastime.waits; 4]
  steady = Steady {
    stage_count: 4,
    first: stint,
    second: Stint { position: 2, time: 700, pastimes: idle },
    third: Stint { position: 3, time: 400, pastimes: idle },
    is_trickle: false,
    seed: 0,
  }

  expect steady.drift(minutes: 240) <= 1
}
