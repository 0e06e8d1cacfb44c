// What each party did while one of them was blamed. Within a span as it's recorded, that can only
// be spread evenly. A long span may have many turns, so there it has to be kept for each party.
must only panic explicitly

import ./span { Length, Measure, Micros, Party, Span, add_up, bounded, have_stage }

// A span keeps the turns of only so many parties, or a long pipeline's would take too much memory.
const most_turns = 8

pub type Activity = busy | running | on_disk | asleep | cpu | starved | backed_up

// A time that a span counts.
pub type Gauge = copying | output_blocked | stage(index: Size, activity: Activity)

const activity_count = Activity.all.size

// The time for which one party was blamed, and the part of each gauge that fell in it. A stage has
// a time for each activity.
pub data Turn {
  length: Length = 0,
  copying: Micros = 0,
  output_blocked: Micros = 0,
  stages: List<[Micros; activity_count]> = [],
}

fn Turn.new(span: Span, party: Party) -> Turn {
  var stages = List.filled(span.stage_count, [Micros(0); activity_count])
  for index, edit times in stages {
    for activity in Activity.all {
      times[Int(activity)] = even_share(span, party, :stage(index, activity))
    }
  }

  Turn {
    length: span.blame_on(party),
    copying: even_share(span, party, :copying),
    output_blocked: even_share(span, party, :output_blocked),
    stages,
  }
}

fn Turn.amount(self, gauge: Gauge) -> Micros? {
  match gauge {
    :copying => @copying
    :output_blocked => @output_blocked
    :stage(index, activity) => (try @stages.get(index))[Int(activity)]
  }
}

fn Turn.add(edit self, other: Turn) {
  @length = bounded(@length + other.length)
  @copying = bounded(@copying + other.copying)
  @output_blocked = bounded(@output_blocked + other.output_blocked)
  @stages.grow_to(other.stages.size, [0; activity_count])
  for index, times in other.stages {
    for at, edit sum in @stages[index] { sum = bounded(sum + times[at]) }
  }
}

pub spec fn is_gauge(gauge: Gauge, stage_count: Int) -> Bool {
  if gauge is :stage(index, _) { index < stage_count } else { true }
}

fn amount(span: Span, gauge: Gauge) -> Micros {
  proved require is_gauge(gauge, span.stage_count)

  match gauge {
    :copying => span.copying
    :output_blocked => span.output_blocked
    :stage(index, :busy) => bounded(span.stages[index].busy())
    :stage(index, :running) => span.stages[index].running
    :stage(index, :on_disk) => span.stages[index].on_disk
    :stage(index, :asleep) => span.stages[index].asleep
    :stage(index, :cpu) => span.stages[index].cpu
    :stage(index, :starved) => span.stages[index].starved
    :stage(index, :backed_up) => span.stages[index].backed_up
  }
}

fn even_share(span: Span, party: Party, gauge: Gauge) -> Micros {
  proved require is_gauge(gauge, span.stage_count)

  bounded(span.share(amount(span, gauge), party))
}

// Returns the turns in a span that's as it was recorded, once its blame has been corrected.
pub fn turns_in(span: Span) -> Map<Party, Turn> {
  var turns = Map<Party, Turn>()
  for party, length in span.blame {
    if length > 0 { turns[party] = Turn { length } }
  }

  keep_longest(edit turns)
  for party, edit turn in turns { turn = Turn(span, party) }
  turns
}

pub fn add_turns(edit turns: Map<Party, Turn>, later: Map<Party, Turn>) {
  for party, turn in later { turns.get_or_insert(party, Turn {}).add(turn) }
  keep_longest(edit turns)
}

fn keep_longest(edit turns: Map<Party, Turn>) {
  if turns.size <= most_turns { return }
  by_length = turns.map((party, turn) => (party, turn.length)).sorted_by(((_, length)) => -length)
  for (party, _) in by_length[most_turns..] { _ = turns.swap_remove(party) }
}

// Adds up a gauge over the time for which `party` is blamed in the end. `StageTally.blamed_cpu`
// says how that differs from it, for a stage's own processor time.
pub fn while_blamed(spans: [Span], party: Party, gauge: Gauge) -> Micros {
  proved require every span in spans { is_gauge(gauge, span.stage_count) }

  add_up(spans, span => share(span, party, gauge))
}

fn share(span: Span, party: Party, gauge: Gauge) -> Measure {
  proved require is_gauge(gauge, span.stage_count)

  if span.blame_on(party) == 0 { return 0 }
  var known: Micros = 0
  for other, _ in span.turns { known = bounded(known + known_share(span, other, gauge)) }
  own = known_share(span, party, gauge)

  // What no turn accounts for goes into the time that's left. Processor time has no such limit.
  rest = amount(span, gauge) - known
  free = span.time_besides(known)
  if gauge is :stage(_, :cpu) or rest < 0 or free == 0 { return own + span.share(rest, party) }
  own + Int(i128(rest) * (span.blame_on(party) - own).clamp(0, free) / free)
}

// A later correction may have taken some of the party's blame, and that takes its share along.
fn known_share(span: Span, party: Party, gauge: Gauge) -> Micros {
  turn = span.turns.get(party) else return 0
  time = turn.amount(gauge) else return 0
  blamed = span.blame_on(party)
  if blamed >= turn.length { time } else { bounded(Int(i128(time) * blamed / turn.length)) }
}
