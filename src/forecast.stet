// Estimates how the run would have gone if some stages had been faster.
must only panic explicitly

import ./meanwhile { while_blamed }
import ./phases { Phase }
import ./span { Length, Party, Span, add_up, are_of, blame_in, bounded, is_party }
import ./speed { Speeds, unchanged }
import ./verdict { Rival, Suspect, Verdict, time_at_work }

// The most processors that a stage could have used at once.
pub type Parallelism = Int where it >= 1

// The time for which one party held things up in one phase, and how much of it each party worked.
type Hold { party: Party, length: Length, work: Map<Party, Length> }
  claim every _, time in @work { time <= @length }

// All that a forecast needs to know of a run.
pub type Basis { pub readonly stage_count: Size, parties: List<Party>, holds: List<Hold> }
  where parties.size > 0
  claim every party in @parties { is_party(party, @stage_count) }

spec fn held_by(holds: [Hold], party: Party) -> Int {
  holds.sum(hold => if hold.party == party { hold.length } else { 0 })
}

pub fn Basis.new(found: [Phase], parallelism: [Parallelism]) -> Basis {
  proved require found.size > 0 and every phase in found { are_of(phase.spans, parallelism.size) }
  claim result.stage_count == parallelism.size

  // The holds of each party add up to its blame.
  claim every party: Party {
    held_by(result.holds, party) == found.sum(phase => blame_in(phase.spans, party))
  }

  var holds = List<Hold>()
  for phase in found { holds.append(holds_in(phase.spans, parallelism)) }

  Basis { stage_count: parallelism.size, parties: found[0].spans[0].parties(), holds }
}

fn holds_in(spans: [Span], parallelism: [Parallelism]) -> List<Hold> {
  proved require are_of(spans, parallelism.size)
  claim every party: Party { held_by(result, party) == blame_in(spans, party) }

  whole = span.total(spans)
  var holds = List<Hold>()
  for party, length in whole.blame {
    invariant every other: Party {
      held_by(holds, other) == if _rest.has(other) { 0 } else { whole.blame_on(other) }
    }

    if length > 0 { holds.push(Hold(spans, whole, party, parallelism)) }
  }

  holds
}

fn Hold.new(spans: [Span], whole: Span, party: Party, parallelism: [Parallelism]) -> Hold {
  proved require are_of(spans, whole.stage_count) and parallelism.size == whole.stage_count
  claim result.party == party and result.length == whole.blame_on(party)

  length = whole.blame_on(party)
  holder = Suspect { party, blamed: length }
  var work = Map<Party, Length>()
  for other in whole.parties() {
    var time = if other == party { length } else { time_at_work(spans, whole, holder, other) }

    // A threaded stage that has time to spare never shows its top speed, but that has a limit.
    if other is :stage(index) {
      cpu = while_blamed(spans, party, :stage(index, :cpu))
      time = max(time, cpu / parallelism[index])
    }

    if time > 0 { work[other] = min(time, length) }
  }

  Hold { party, length, work }
}

// Returns how long the hold would last, and who'd be to blame for it.
fn Hold.at(self, speeds: Speeds) -> Suspect {
  spec own = speeds.for_party(@party).time_for(@length)
  claim own <= result.blamed <= @length
  claim every party, work in @work {
    party is :relay or speeds.for_party(party).time_for(work) <= result.blamed
  }

  // Whoever sets the new length gets the blame, which stays on a tie.
  claim if result.blamed == own {
    result.party == @party
  } else {
    result.party is not :relay
      and @work.get(result.party) is some(work)
      and result.blamed == speeds.for_party(result.party).time_for(work)
  }

  var slowest = Suspect { party: @party, blamed: speeds.for_party(@party).time_for(@length) }

  // Nobody worked for longer than the whole hold, and most holds aren't of a faster stage.
  if slowest.blamed == @length { return slowest }
  for party, work in @work {
    time = speeds.for_party(party).time_for(work)
    if party is not :relay and time > slowest.blamed { slowest = Suspect { party, blamed: time } }
  }

  slowest
}

pub fn Basis.saving(self, speeds: Speeds) -> Length {
  claim result == @holds.sum(hold => hold.length - hold.at(speeds).blamed)

  // It's no more than the time for which the faster stages held things up.
  claim 0 <= result <= @holds.sum(hold => {
    if speeds.for_party(hold.party) == :times(unchanged) { 0 } else { hold.length }
  })

  add_up(@holds, hold => hold.length - hold.at(speeds).blamed)
}

pub proof fn faster_never_saves_less(basis: Basis, faster: Speeds, slower: Speeds) {
  require every party: Party { faster.for_party(party).is_at_least(slower.for_party(party)) }
  claim if basis.saving(faster) returns more and basis.saving(slower) returns less { more >= less }

  prove every hold in basis.holds { hold.at(faster).blamed <= hold.at(slower).blamed } by {
    hold_is_no_longer(hold, faster, slower)
  }
}

proof fn hold_is_no_longer(hold: Hold, faster: Speeds, slower: Speeds) {
  require every party: Party { faster.for_party(party).is_at_least(slower.for_party(party)) }
  claim hold.at(faster).blamed <= hold.at(slower).blamed

  setter = hold.at(faster).party
  speed.faster_takes_no_longer(
    faster.for_party(setter),
    slower.for_party(setter),
    hold.work.get(setter) else 0,
  )
}

// Judges the forecast run by the usual rules.
pub fn Basis.verdict(self, speeds: Speeds) -> Verdict {
  claim is_party(result.leader.party, @stage_count)
  claim every rival in result.rivals { is_party(rival.party, @stage_count) }

  var blame = Map<Party, Length>()
  for hold in @holds {
    slowest = hold.at(speeds)
    increase(edit blame, slowest.party, slowest.blamed)
  }

  suspects = @parties.map(party => Suspect { party, blamed: blame.get(party) else 0 })
  leader = suspects.max_by(suspect => suspect.blamed) else panic("there's a suspect")
  var busy = Map<Party, Length>()
  for hold in @holds {
    if hold.at(speeds).party != leader.party { continue }
    for party, work in hold.work {
      increase(edit busy, party, speeds.for_party(party).time_for(work))
    }
  }

  verdict.decide(leader, suspects.map(suspect => Rival {
    party: suspect.party,
    blamed: suspect.blamed,
    busy: busy.get(suspect.party) else 0,
  }))
}

fn increase(edit totals: Map<Party, Length>, party: Party, time: Length) {
  totals[party] = bounded((totals.get(party) else 0) + time)
}
