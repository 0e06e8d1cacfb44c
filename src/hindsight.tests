import ./examples { AnyRun, named, recording_of, run_of, sampled_run_of, span_length }
import ./phases
import ./posture
import ./span { Party }

// Returns how many spans' worth of blame the party ends up with.
fn blame_on(party: Party, spans: List<Span>) -> Int {
  span.total(revise(spans)).blame_on(party) / span_length
}

test "hindsight neither loses blame, nor gives it to a stage that's only backed up" (
  drawn: AnyRun,
) {
  measured = drawn.spans()
  for index, revised in revise(measured) {
    expect revised.blame.values().sum() == revised.length
    for tally in revised.stages {
      expect [tally.starved, tally.backed_up].all(time => 0 <= time <= revised.length)
    }

    for stage, joint in measured[index].joints {
      tally = measured[index].stages[stage]
      carried_on =
        tally.busy() + tally.flat_out_beside_another() + measured[index].input_wait(stage)
      if joint.awaiting_room > 0 and carried_on == 0 { expect revised.blame_on(:stage(stage)) == 0 }
    }
  }
}

test "a stage that only waits for our own input or output isn't blamed" (drawn: AnyRun) {
  measured = drawn.spans()
  for index, revised in revise(measured) {
    for stage, tally in measured[index].stages {
      waited = max(measured[index].input_wait(stage), measured[index].output_wait(stage))
      if waited == revised.length and tally.busy() + tally.flat_out_beside_another() == 0 {
        expect revised.blame_on(:stage(stage)) == 0
      }
    }
  }
}

test "a stage that never caught up was the cause all along" {
  // Its writer ends, or its pipe fills at last.
  spans = sampled_run_of([(60, "<<", "SSr"), (40, each("x<", "><"), "wSr")])
  expect blame_on(:stage(1), spans) == 100
  expect span.total(revise(spans)).stages[1].starved == 0
}

test "a stage that keeps catching up isn't" {
  spans =
    sampled_run_of([(8, "<", "SS"), (2, "<", "Sr"), (8, "<", "SS"), (2, "<", "Sr"), (8, "x", "?S")])
  expect blame_on(:stage(0), spans) == 20 and blame_on(:stage(1), spans) == 8
}

test "a sort isn't blamed for the time that it waited for its input" {
  expect blame_on(:stage(1), sampled_run_of([(60, "<<", "Rrr"), (40, "x<", "?Rr")])) == 40
}

test "where data flows fast, the relay is believed" {
  var spans = sampled_run_of([(60, "<", "RR"), (40, ">", "wR")])
  for edit span in spans { span.joints[0].bytes = 1_000_000 }
  expect blame_on(:stage(1), spans) == 40
}

test "a filter's last batch doesn't hide a backlog, though its span is a brief one" {
  var spans = sampled_run_of([(60, "<<", "SrS")])
  examples.add_spans(edit spans, 1, "x<", "?rS", length: 600)
  examples.add_spans(edit spans, 30, "xx", "??S")
  spans[60].joints[1].bytes = 1328
  expect blame_on(:stage(2), spans) == 90
}

test "a backlog that comes to light after an hour still corrects the spans that were settled" {
  (during, after) = each(("SSr", "?Sr"), ("RBr", "?Tr"))
  spans = revise(
    examples.repeated(sampled_run_of([(72_000, "<<", during), (18_000, "x<", after)]), times: 1)
  )
  whole = span.total(spans)
  expect whole.blame_on(:stage(1)) == whole.length and whole.stages[1].starved == 0
  expect meanwhile.while_blamed(spans, :stage(1), :stage(0, :busy)) == 72_000 * span_length
}

test "of two stages with backlogs, the one that finishes the run is blamed" {
  spans = sampled_run_of([(10, "<<", "SSS"), (10, "x<", "?SS"), (10, "xx", "??S")])
  expect blame_on(:stage(2), spans) == 30
}

test "without samples, nothing is revised" {
  spans = run_of([(60, "<<"), (40, "x<")])
  expect revise(spans) == spans
}

test "the first stage is innocent while it waits for our own input" {
  var spans = run_of([(10, "<"), (10, ">")])
  for edit span in spans { span.input_dry = span.length }
  expect blame_on(:input, spans) == 10 and blame_on(:stage(1), spans) == 10
}

test "the last stage is innocent while it waits for our own reader, even at a trickle" {
  var spans = sampled_run_of([(10, "<", "Sw"), (10, ">", "ww")])
  for edit span in spans {
    span.output_full = span.length
    span.output_blocked = span.length
  }

  expect blame_on(:output, spans) == 20
}

test "a last stage that has caught up isn't behind, though it waited for our reader just before" {
  var spans = sampled_run_of([(1, ">", "ww"), (4, "<", "Rr"), (1, ">", "ww")])
  for index, edit span in spans {
    span.output_full = span.length
    if index is 0 | 5 { span.output_blocked = span.length }
  }

  expect blame_on(:stage(0), spans) == 4
}

test "no stage is blamed while the relay itself can't keep up" {
  var spans = run_of([(30, "<<")])
  for index, edit span in spans {
    span.copying = if index < 10 { 45_000 } else { 30_000 }
  }

  expect blame_on(:relay, spans) == 10 and blame_on(:stage(0), spans) == 20
}

test "a stage that computes while it reads is blamed once its feeder has 15% to spare" {
  expect blame_on(:stage(1), sampled_run_of([(85, "<", "RB"), (15, ">", "wT")])) == 100
  expect blame_on(:stage(1), sampled_run_of([(86, "<", "RB"), (14, ">", "wT")])) == 14
}

test "that holds if it queues all its input, and leaves the joint's waits as they were timed" {
  spans = sampled_run_of([(10, "<", "Rr"), (50, "<", "RB"), (40, "x", "?T")])
  expect blame_on(:stage(1), spans) == 90
  expect span.total(revise(spans)).joints == span.total(spans).joints
}

test "it holds for the first stage too, whose feeder is our own input" {
  var spans = sampled_run_of([(60, "<", "Br"), (40, "<", "Tr")])
  for edit span in spans[..64] { span.input_dry = span.length }
  expect blame_on(:stage(0), spans) == 100
}

test "a stage that burns a processor isn't blamed for what follows its last backlog" {
  spans = sampled_run_of([(30, ">", "wT"), (70, "<", "RB")])
  expect revise(spans) == spans
}

test "nor is it at work while it's backed up" {
  spans = sampled_run_of([(30, "<<", "RBr"), (65, ">>", "wBR"), (5, "x<", "?Tr")])
  expect blame_on(:stage(1), spans) == 5 and named(revise(spans)) == [:stage(2)]
}

test "it is if it later rests, or keeps its reader waiting for more" {
  sign = each((2, ">", "wS"), (2, "<", "Tr"))
  spans = revise(sampled_run_of([(90, ">", "WS"), sign, (10, ">", "WS")]))
  expect span.total(spans).stages[0].overlapped == 90 * span_length
  expect named(spans) == [:stage(1), :stage(0)]
}

test "a first stage's joint shows that its reader caught up, even if the samples miss it" {
  states = List.filled_by(40, index => if index % 2 == 0 { (3, ">", "WS") } else { (2, "<", "Wr") })
  expect blame_on(:stage(0), sampled_run_of(states)) >= 90
}

// What a sample finds of a stage that's working on its input. It may catch it in a write.
table Glimpse | symbol: Str {
  running     | "R"
  asleep      | "S"
  on_disk     | "D"
  writing     | "w"
}

type Brief = Int where 1 <= it <= 30_000

// A second or more of that work. It has one span that's cut short, and in which a batch of any size
// may arrive. `misread` is what one of its samples wrongly shows.
data Spell { odd: Glimpse, brief: Brief, batch: u16, is_computing: Bool, misread: Misread? }

table Misread | symbol: Str {
  unknown     | "?"
  reading     | "r"
}

// How the run ends. In the last two, no joint ever shows the backlog.
type Finale = input_ends | pipe_fills | stopped | quits

// Returns a run of three stages, of which the second is at work from its first input to the end.
fn backlogged(spells: [Spell], finale: Finale) -> List<Span> {
  var spans = sampled_run_of([(4, "<<", "Srr")])
  for spell in spells {
    at_work = if spell.is_computing { "SRr" } else { "SSr" }
    examples.add_spans(edit spans, 20, "<<", at_work)
    examples.add_spans(edit spans, 1, "<<", "S{spell.odd.symbol}r")
    examples.add_spans(edit spans, 1, "<<", at_work, spell.brief)
    spans[spans.size - 1].joints[0].bytes = spell.batch
    if spell.misread is some(wrong) { examples.add_spans(edit spans, 1, "<<", "S{wrong.symbol}r") }
  }

  match finale {
    :input_ends => examples.add_spans(edit spans, 4, "x<", "?Sr")
    :pipe_fills => examples.add_spans(edit spans, 4, "><", "wSr")
    :stopped => {}
    :quits => {
      var after = Span(spans[spans.size - 1].end(), 3)
      after.record(
        span.Snapshot {
          is_running: [true, false, false],
          sightings: List.filled(3, posture.Sighting {}),
          flows: [:closed, :closed],
        },
        span_length,
      )

      spans.push(after)
    }
  }

  spans
}

test "a slow stage that always has input waiting isn't called starved" (
  first: Spell,
  rest: List<Spell>,
  finale: Finale,
) {
  spans = revise(backlogged([first] + rest, finale))
  working = span.total(spans[4..])
  expect 100 * working.stages[1].starved <= 10 * working.length
  expect named(spans[4..]).has(:stage(1))
  if finale is :input_ends | :pipe_fills {
    expect 100 * working.blame_on(:stage(1)) >= 90 * working.length
  }
}

test "one that only seems busy, and ends as soon as its input does, isn't blamed" (
  first: Spell,
  rest: List<Spell>,
  time_to_exit: Brief,
) {
  var spans = backlogged([first] + rest, :stopped)
  examples.add_spans(edit spans, 1, "x<", "?Sr", time_to_exit)
  expect span.total(revise(spans)).blame_on(:stage(1)) == time_to_exit
}

type BatchTime = Int where 100 <= it <= 600
type CatCount = Int where 0 <= it <= 2
type Detail = Int where 50 <= it <= 1000

// A feeder, and a worker that takes its data in batches, with some idle stages around the worker.
data Line { feed_ms: BatchTime, between: CatCount, after: CatCount, detail: Detail, seed: u16 }

// What the worker does while it reads a batch.
type Habit = works_on_last_batch | rests | spins

fn Line.worker(self) -> Party { :stage(@between + 1) }

fn Line.state(self, duration: Int, flow: Str, worker: Str) -> (Int, Text, Text) {
  (feeder, idle) = match flow {
    "<" => ("R", "r")
    ">" => ("w", "w")
    else => ("?", "?")
  }

  flows = flow.repeat(@between + 1) + "<".repeat(@after)
  (duration, flows, "{feeder}{idle.repeat(@between)}{worker}{"r".repeat(@after)}")
}

// Returns the revised run. Alone, the feeder takes `length_ms`, and the worker `percent` of that.
fn Line.run(self, habit: Habit, percent: Int, length_ms: Int = 12_000) -> List<Span> {
  work = @feed_ms * percent / 100
  overlap = if habit is :works_on_last_batch { min(work, @feed_ms) } else { 0 }
  waiting = if habit is :spins { "B" } else { "r" }
  var states: List<(Int, Text, Text)> = [@state(@feed_ms, "<", waiting)]
  for _ in 1..length_ms / @feed_ms {
    states.push(@state(overlap, "<", "B"))
    states.push(@state(@feed_ms - overlap, "<", waiting))
    states.push(@state(work - overlap, ">", "T"))
  }

  states.push(@state(work, "x", "T"))
  revise(recording_of(states, @seed, @detail))
}

test "a feeder that easily keeps a slower stage supplied isn't blamed" (line: Line, extra: u8) {
  spans = line.run(:works_on_last_batch, percent: 140 + Int(extra))
  whole = span.total(spans)
  expect named(spans) == [line.worker()]
  expect 100 * whole.blame_on(line.worker()) >= 80 * whole.length
  expect 100 * whole.stages[line.between + 1].starved <= 10 * whole.length
}

test "a stage that's about as slow as its feeder is a close call" (line: Line, extra: u8) {
  suspects = named(line.run(:works_on_last_batch, percent: 95 + extra % 11))
  expect Set.of(suspects) == Set.of([:stage(0), line.worker()])
}

test "that's so even if the first and last batches are much of the run" (line: Line, extra: u8) {
  spans = Line { ..line, feed_ms: 600 }.run(:works_on_last_batch, 95 + extra % 11, length_ms: 3600)
  expect Set.of(named(spans)) == Set.of([:stage(0), line.worker()])
}

test "a stage that easily keeps up with its feeder isn't blamed" (line: Line, percent: u8) {
  expect named(line.run(:works_on_last_batch, percent % 66)) == [:stage(0)]
}

test "a stage that stops reading in order to work shares the blame" (line: Line) {
  whole = span.total(line.run(:rests, percent: 100))
  expect 100 * whole.blame_on(:stage(0)) >= 42 * whole.length
  expect 100 * whole.blame_on(line.worker()) >= 42 * whole.length
}

test "a stage that only burns a processor while it waits is innocent" (line: Line, percent: u8) {
  spans = line.run(:spins, percent % 6)
  whole = span.total(spans)
  expect named(spans) == [:stage(0)]
  expect 100 * whole.stages[line.between + 1].starved >= 90 * whole.length
}

type Period = Int where 300 <= it <= 900
type Easy = Int where 0 <= it <= 60  // a percentage of the slowest party's time
type Place = stage | outside

// A worker that reads one batch, computes on a second and writes a third, all at once. It may have
// no feeder, and its feeder and its reader may be outside the pipeline.
data Chain {
  feeder: Place?,
  reader: Place,
  between: CatCount,  // idle stages after the worker
  period_ms: Period,
  detail: Detail,
  seed: u16,
  ends_are_pipes: Bool = false,
}

// Returns a chain whose worker is the last stage, and writes to our own reader.
fn last_worker(feeder: Place, period_ms: Period, detail: Detail, seed: u16) -> Chain {
  Chain { feeder, reader: :outside, between: 0, period_ms, detail, seed }
}

fn Chain.worker_index(self) -> Size {
  if @feeder == :stage { 1 } else { 0 }
}

fn Chain.worker(self) -> Party { :stage(@worker_index()) }

fn Chain.reader_party(self) -> Party {
  if @reader is :stage { :stage(@worker_index() + @between + 1) } else { :output }
}

table worker_symbol(reads: Bool, computes: Bool, writes: Bool) -> Str {
  true  | true  | true  => "A"
  true  | true  | false => "B"
  true  | false | true  => "b"
  true  | false | false => "r"
  false | true  | true  => "W"
  false | true  | false => "T"
  false | false | _     => "w"
}

// `feed` is the flow that the feeder's joint has, or would have if there were one.
fn Chain.state(self, duration: Int, feed: Str, computes: Bool, writes: Bool) -> (Int, Text, Text) {
  var flows = "", postures = ""
  if @feeder == :stage {
    flows.add(feed)
    postures.add(if feed == "<" { "S" } else { "w" })
  }

  postures.add(worker_symbol(feed == "<", computes, writes))
  postures.add((if writes { "w" } else { "r" }).repeat(@between))
  if @reader is :stage {
    postures.add(if writes { "S" } else { "r" })
  }

  (duration, flows.pad_end(postures.size - 1, if writes { '>' } else { '<' }), postures)
}

// Returns the revised run, given each party's time for a batch as a percentage of the period.
fn Chain.run(self, feed: Int, work: Int, send: Int) -> List<Span> {
  batches = 20_000 / @period_ms
  var states = List<(Int, Text, Text)>()
  for turn in 0..batches + 2 {
    reading = if @feeder is not none and turn < batches { @period_ms * feed / 100 } else { 0 }
    computing = if 1 <= turn <= batches { @period_ms * work / 100 } else { 0 }
    writing = if turn >= 2 { @period_ms * send / 100 } else { 0 }
    var now = 0
    for end in [reading, computing, writing].sorted() {
      flow = if turn >= batches { "x" } else if now < reading { "<" } else { ">" }
      states.push(@state(end - now, flow, computes: now < computing, writes: now < writing))
      now = end
    }
  }

  // Too much flows for a backlog to hide in a pipe.
  var spans = recording_of(states, @seed, @detail, @ends_are_pipes)
  for edit span in spans {
    for edit joint in span.joints { joint.bytes = 10 * span.length }
  }

  revise(spans)
}

// The verdict, the table of stages and the phases all have to say so.
fn expect_bottleneck(spans: [Span], party: Party) {
  whole = span.total(spans)
  expect named(spans) == [party]
  expect 100 * whole.blame_on(party) >= 80 * whole.length
  if party is :stage(index) {
    expect 100 * whole.stages[index].backed_up <= 20 * whole.length
  }

  for phase in phases.divide(spans) {
    if 5 * span.total(phase.spans).length > whole.length { expect named(phase.spans) == [party] }
  }
}

test "a reader that easily keeps up isn't blamed for a slow stage" (
  chain: Chain,
  feed: Easy,
  send: Easy,
) {
  expect_bottleneck(chain.run(feed, work: 100, send), chain.worker())
}

test "that holds for a lone stage whose every backlog is shorter than the input is remembered" {
  chain = last_worker(feeder: :outside, period_ms: 300, detail: 67, seed: 16)
  expect_bottleneck(chain.run(feed: 54, work: 100, send: 46), :stage(0))
}

test "a worker that's as slow as its feeder is a close call, whatever its reader does" (
  chain: Chain,
  send: Easy,
  extra: u8,
) {
  spans = Chain { ..chain, feeder: :stage }.run(feed: 100, work: 95 + extra % 11, send)
  expect Set.of(named(spans)) == Set.of([:stage(0), :stage(1)])
}

test "a reader that keeps up isn't blamed for what's slow further back" (
  chain: Chain,
  work: Easy,
  send: Easy,
) {
  feeder = chain.feeder else :stage
  spans = Chain { ..chain, feeder }.run(feed: 100, work, send)
  expect_bottleneck(spans, if feeder is :stage { :stage(0) } else { :input })

  // Nor does the worker seem to be backed up behind that reader.
  whole = span.total(spans)
  expect 100 * whole.stages[Chain { ..chain, feeder }.worker_index()].backed_up <= 20 * whole.length
}

test "that holds if our own reader catches up for only a sample or two at a time" {
  chain = last_worker(feeder: :outside, period_ms: 300, detail: 93, seed: 0)
  expect_bottleneck(chain.run(feed: 100, work: 0, send: 59), :input)
}

test "a reader that really is slower is blamed" (chain: Chain, feed: Easy, work: Easy) {
  expect_bottleneck(chain.run(feed, work, send: 100), chain.reader_party())
}

test "a stage that's about as slow as its reader is a close call" (
  chain: Chain,
  feed: Easy,
  extra: u8,
) {
  suspects = named(chain.run(feed, work: 100, send: 95 + extra % 11))
  expect Set.of(suspects) == Set.of([chain.worker(), chain.reader_party()])
}

test "an input that keeps up doesn't inherit the blame of a reader that's excused" {
  chain = last_worker(feeder: :outside, period_ms: 863, detail: 77, seed: 0)
  expect not named(chain.run(feed: 46, work: 100, send: 95)).has(:input)
}

test "a slow last stage is found in a coarse history, though it writes while it reads" {
  chain = last_worker(feeder: :stage, period_ms: 400, detail: 50, seed: 0)
  expect_bottleneck(chain.run(feed: 58, work: 100, send: 32), :stage(1))
}

test "the slowest party is named, and one with time to spare isn't" (
  chain: Chain,
  feed: Easy,
  send: u8,
) {
  suspects = named(chain.run(feed, work: 100, send: send % 101))
  expect suspects.has(chain.worker())
  expect suspects.all(party => party == chain.worker() or party == chain.reader_party())
}

test "a stage that only burns a processor while it's backed up is innocent" (
  chain: Chain,
  before_ms: Period,
  after_ms: Period,
) {
  states = [
    chain.state(before_ms, ">", computes: true, writes: false),
    chain.state(12_000, ">", computes: true, writes: true),
    chain.state(after_ms, "x", computes: true, writes: false),
  ]

  spans = revise(recording_of(states, chain.seed, chain.detail, chain.ends_are_pipes))
  whole = span.total(spans)
  expect named(spans) == [chain.reader_party()]
  expect 100 * whole.stages[chain.worker_index()].backed_up >= 80 * whole.length
}

type End = input | output
type Wait = Int where 5 <= it <= 20  // a percentage of the stage's time

// A lone stage that takes turns at working and at waiting for one end of the pipeline.
data Turns { end: End, detail: Detail, seed: u16 }

fn Turns.party(self) -> Party {
  if @end is :input { :input } else { :output }
}

fn Turns.run(self, work_ms: Int, symbol: Str, wait_ms: Int) -> List<Span> {
  var states = List<(Int, Text, Text)>()
  for _ in 0..60_000 / (work_ms + wait_ms) {
    states.push((work_ms, "", symbol))
    states.push((wait_ms, "", if @end is :input { "r" } else { "w" }))
  }

  revise(recording_of(states, @seed, @detail, ends_are_pipes: true))
}

test "an end that's idle while the stage works is only blamed for the stage's waits" (
  turns: Turns,
  period_ms: Period,
  wait: Wait,
) {
  wait_ms = period_ms * wait / 100
  spans = turns.run(period_ms - wait_ms, "R", wait_ms)
  whole = span.total(spans)
  expect named(spans) == [:stage(0)]
  expect (100 * whole.blame_on(turns.party()) / whole.length - wait).abs() <= 5
}

test "an end that's never idle is blamed, though the stage is often at work" (
  turns: Turns,
  work: Easy,
) {
  expect_bottleneck(turns.run(work / 5, "C", wait_ms: 20 - work / 5), turns.party())
}
