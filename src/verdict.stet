// Names the bottleneck of a stretch of the run, and says whether the evidence is close.
must only panic explicitly

import ./meanwhile { while_blamed }
import ./span { Length, Measure, Micros, Party, Span, add_up, are_of, have_stage, is_party }

// Anything shorter is mostly programs starting up, and has too few samples to judge by.
pub const shortest_judged: Micros = 200_000

pub data Suspect { party: Party, blamed: Length }

// `busy` is how much of the leader's time the party spent at work, and not waiting for anyone.
pub data Rival { party: Party, blamed: Length, busy: Micros }

// The evidence is close unless `rivals` is empty.
pub data Verdict { leader: Suspect, rivals: List<Rival> }

// Returns the leader and its rivals, with the stages in order before any other party.
pub fn Verdict.parties(self) -> List<Party> {
  claim every party in result {
    party == @leader.party or any rival in @rivals { party == rival.party }
  }

  (@rivals.map(rival => rival.party) + [@leader.party]).sorted_by(party => party.rank())
}

// Returns none if the spans are too short to judge.
pub fn judge(spans: [Span]) -> Verdict? {
  require spans.size > 0
  proved require have_stage(spans, 0)
  claim if result is some(found) {
    is_party(found.leader.party, spans[0].stage_count)
      and every rival in found.rivals { is_party(rival.party, spans[0].stage_count) }
  }

  // Nobody has more blame than the leader, and a clear verdict leaves nobody with two thirds of it.
  claim (result is none) == (span.total(spans).length < 200_000)
  claim if result is some(found) {
    every party: Party {
      blamed = span.total(spans).blame_on(party)
      most = span.total(spans).blame_on(found.leader.party)
      blamed <= most
        and (party == found.leader.party or 3 * blamed < 2 * most or found.rivals.size > 0)
    }
  }

  whole = span.total(spans)
  if whole.length < shortest_judged { return none }
  leader = most_blamed(whole)
  decide(leader, whole.parties().map(party => Rival {
    party,
    blamed: whole.blame_on(party),
    busy: time_at_work(spans, whole, leader, party),
  }))
}

fn most_blamed(whole: Span) -> Suspect {
  claim is_party(result.party, whole.stage_count) and result.blamed == whole.blame_on(result.party)
  claim every party: Party { whole.blame_on(party) <= result.blamed }

  suspects = whole.parties().map(party => Suspect { party, blamed: whole.blame_on(party) })
  suspects.max_by(suspect => suspect.blamed) else panic("there's a suspect")
}

pub fn decide(leader: Suspect, candidates: [Rival]) -> Verdict {
  claim result.leader == leader

  // A verdict is only clear if the leader has over half as much blame again as anyone else, and
  // everyone else had over 15% of its time to spare.
  claim if result.rivals.is_empty() {
    every other in candidates {
      other.party == leader.party
        or (3 * other.blamed < 2 * leader.blamed and 100 * other.busy < 85 * leader.blamed)
    }
  }

  // Nor is it clear if another worked beside the leader for most of its time, and as long in all.
  claim if result.rivals.is_empty() {
    every other in candidates {
      other.party == leader.party
        or 3 * other.busy < 2 * leader.blamed
        or 100 * (other.busy + other.blamed) < 85 * leader.blamed
    }
  }

  // A close call isn't made up.
  claim every rival in result.rivals {
    candidates.has(rival)
      and rival.party != leader.party
      and (3 * rival.blamed >= 2 * leader.blamed
        or (3 * rival.busy >= 2 * leader.blamed
          and 100 * (rival.busy + rival.blamed) >= 85 * leader.blamed))
  }

  rivals = candidates.filter(other => {
    other.party != leader.party and (other.shares_blame(leader) or other.is_as_busy(leader))
  })

  Verdict { leader, rivals }
}

pub fn Rival.shares_blame(self, leader: Suspect) -> Bool { 3 * @blamed >= 2 * leader.blamed }

// Once the pipes have filled, the slower of two stages gets all the blame, even if it's only slower
// by a hair. What gives that away is that the other one hardly waits. If they work side by side,
// the time that it held things up counts too, since one starts a batch earlier and the other ends
// later.
fn Rival.is_as_busy(self, leader: Suspect) -> Bool {
  3 * @busy >= 2 * leader.blamed and 100 * (@busy + @blamed) >= 85 * leader.blamed
}

// Returns how much of the leader's time a party spent at work. Samples alone would put that too
// low, since a fast stage may run dry while we take one, and a threaded stage may keep one
// thread waiting for input while the rest work flat out. So its processor time counts too.
pub fn time_at_work(spans: [Span], whole: Span, leader: Suspect, party: Party) -> Micros {
  proved require are_of(spans, whole.stage_count) and is_party(party, whole.stage_count)

  match party {
    :stage(index) => {
      sampled = while_blamed(spans, leader.party, :stage(index, :busy))
      cpu = while_blamed(spans, leader.party, :stage(index, :cpu))
      processors = top_speed(whole, index) else return sampled
      max(sampled, (F64(cpu) / processors).to_int_clamped(0, leader.blamed))
    }
    :relay => while_blamed(spans, leader.party, :copying)
    :output => while_blamed(spans, leader.party, :output_blocked)  // at the least
    :input => 0                                                    // We can't see what it does.
  }
}

// Returns how many processors the stage uses when it works flat out, if that's known. A threaded
// stage only shows it while it's holding things up, by computing.
fn top_speed(whole: Span, stage: Size) -> F64? {
  proved require stage < whole.stage_count

  tally = whole.stages[stage]
  if 10 * tally.threaded <= tally.alive { return 1.0 }
  blamed = whole.blame_on(:stage(stage))
  if 10 * blamed < whole.length or 2 * tally.blamed_cpu < blamed { return none }
  F64(tally.blamed_cpu) / F64(blamed)
}
