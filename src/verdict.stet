// Names the bottleneck of a stretch of the run, and says whether the evidence is close.
import ./span { Micros, Party, Span }

// Anything shorter is mostly programs starting up, and has too few samples to judge by.
pub const shortest_judged: Micros = 200_000

pub data Suspect { party: Party, blamed: Micros }

// `busy` is how much of the leader's time the party spent at work, and not waiting for anyone.
pub data Rival { party: Party, blamed: Micros, busy: Micros }

// The evidence is close unless `rivals` is empty.
pub data Verdict { leader: Suspect, rivals: List<Rival> }

// Returns none if the spans are too short to judge.
pub fn judge(spans: [Span]) -> Verdict? {
  whole = span.total(spans)
  if whole.length < shortest_judged { return none }
  parties = whole.parties()
  leader = most_blamed(parties.map(party => Suspect { party, blamed: whole.blame_on(party) }))
  decide(leader, parties.map(party => Rival {
    party,
    blamed: whole.blame_on(party),
    busy: while_blamed(spans, leader.party, span => span.busy(party)),
  }))
}

fn most_blamed(suspects: [Suspect]) -> Suspect {
  require suspects.size > 0
  claim suspects.has(result)
  claim every suspect in suspects { suspect.blamed <= result.blamed }

  suspects.max_by(suspect => suspect.blamed) else panic("there's a suspect")
}

fn decide(leader: Suspect, candidates: [Rival]) -> Verdict {
  claim result.leader == leader

  // A verdict is only clear if the leader has over half as much blame again as anyone else, and
  // everyone else had over 15% of its time to spare.
  claim if result.rivals.is_empty() {
    every other in candidates {
      other.party == leader.party
        or (3 * other.blamed < 2 * leader.blamed and 100 * other.busy < 85 * leader.blamed)
    }
  }

  // A close call isn't made up.
  claim every rival in result.rivals {
    candidates.has(rival)
      and rival.party != leader.party
      and (3 * rival.blamed >= 2 * leader.blamed or 100 * rival.busy >= 85 * leader.blamed)
  }

  rivals = candidates.filter(other => {
    other.party != leader.party and (other.shares_blame(leader) or other.is_as_busy(leader))
  })

  Verdict { leader, rivals }
}

pub fn Rival.shares_blame(self, leader: Suspect) -> Bool { 3 * @blamed >= 2 * leader.blamed }

// Once the pipes have filled, the slower of two stages gets all the blame, even if it's only slower
// by a hair. What gives that away is that the other one hardly waits.
fn Rival.is_as_busy(self, leader: Suspect) -> Bool { 100 * @busy >= 85 * leader.blamed }

// Adds up a measure over the time for which `party` was blamed. Where a span's blame is shared, the
// measure is taken to be spread evenly over it.
pub fn while_blamed(spans: [Span], party: Party, measure: fn(Span) -> Int) -> Int {
  var sum = 0
  for span in spans {
    if span.length == 0 { continue }
    sum += Int(i128(measure(span)) * span.blame_on(party) / span.length)
  }

  sum
}
