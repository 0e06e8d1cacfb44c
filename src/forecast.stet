// Estimates how the run would have gone if some stages had been faster.
must only panic explicitly

import ./phases { Phase }
import ./span { Length, Party, Span, add_up, are_of, bounded, is_party }
import ./speed { Speeds }
import ./verdict { Rival, Suspect, Verdict, time_at_work, while_blamed }

// The most processors that a stage could have used at once.
pub type Parallelism = Int where it >= 1

// The time for which one party held things up in one phase, and how much of it each party worked.
type Hold { party: Party, length: Length, work: Map<Party, Length> }

// All that a forecast needs to know of a run.
pub type Basis { parties: List<Party>, holds: List<Hold> } where parties.size > 0

pub fn Basis.new(found: [Phase], parallelism: [Parallelism]) -> Basis {
  proved require found.size > 0 and every phase in found { are_of(phase.spans, parallelism.size) }

  var holds = List<Hold>()
  for phase in found {
    whole = span.total(phase.spans)
    for party in whole.parties() {
      if whole.blame_on(party) > 0 { holds.push(Hold(phase.spans, whole, party, parallelism)) }
    }
  }

  Basis { parties: found[0].spans[0].parties(), holds }
}

fn Hold.new(spans: [Span], whole: Span, party: Party, parallelism: [Parallelism]) -> Hold {
  proved require are_of(spans, whole.stage_count) and parallelism.size == whole.stage_count

  length = whole.blame_on(party)
  holder = Suspect { party, blamed: length }
  var work = Map<Party, Length>()
  for other in whole.parties() {
    var time = if other == party { length } else { time_at_work(spans, whole, holder, other) }

    // A threaded stage that has time to spare never shows its top speed, but that has a limit.
    if other is :stage(index) {
      cpu = while_blamed(spans, party, span => span.stages[index].cpu)
      time = max(time, cpu / parallelism[index])
    }

    if time > 0 { work[other] = min(time, length) }
  }

  Hold { party, length, work }
}

// Returns how long the hold would last, and who'd be to blame for it.
fn Hold.at(self, speeds: Speeds) -> Suspect {
  var slowest = Suspect { party: @party, blamed: speeds.for_party(@party).time_for(@length) }

  // Nobody worked for longer than the whole hold, and most holds aren't of a faster stage.
  if slowest.blamed == @length { return slowest }
  for party, work in @work {
    time = speeds.for_party(party).time_for(work)
    if party is not :relay and time > slowest.blamed { slowest = Suspect { party, blamed: time } }
  }

  slowest
}

pub fn Basis.saving(self, speeds: Speeds) -> Length {
  add_up(@holds, hold => hold.length - hold.at(speeds).blamed)
}

// Judges the forecast run by the usual rules.
pub fn Basis.verdict(self, speeds: Speeds) -> Verdict {
  var blame = Map<Party, Length>()
  for hold in @holds {
    slowest = hold.at(speeds)
    increase(edit blame, slowest.party, slowest.blamed)
  }

  suspects = @parties.map(party => Suspect { party, blamed: blame.get(party) else 0 })
  leader = suspects.max_by(suspect => suspect.blamed) else panic("there's a suspect")
  var busy = Map<Party, Length>()
  for hold in @holds {
    if hold.at(speeds).party != leader.party { continue }
    for party, work in hold.work {
      increase(edit busy, party, speeds.for_party(party).time_for(work))
    }
  }

  verdict.decide(leader, suspects.map(suspect => Rival {
    party: suspect.party,
    blamed: suspect.blamed,
    busy: busy.get(suspect.party) else 0,
  }))
}

fn increase(edit totals: Map<Party, Length>, party: Party, time: Length) {
  totals[party] = bounded((totals.get(party) else 0) + time)
}
