// Names the bottleneck of a stretch of the run, and says whether the evidence is close.
import ./span { Micros, Party, Span }

// Anything shorter is mostly programs starting up, and has too few samples to judge by.
pub const shortest_judged: Micros = 200_000

pub data Suspect { party: Party, blamed: Micros }

// The evidence is close unless `rivals` is empty.
pub data Verdict { leader: Suspect, rivals: List<Suspect> }

// Returns none if the spans are too short to judge.
pub fn judge(spans: [Span]) -> Verdict? {
  whole = span.total(spans)
  if whole.length < shortest_judged { return none }
  decide(whole.blame.map((party, blamed) => Suspect { party, blamed }))
}

fn decide(suspects: [Suspect]) -> Verdict {
  require suspects.size > 0

  // Nobody was blamed for longer than the leader.
  claim suspects.has(result.leader)
  claim every suspect in suspects { suspect.blamed <= result.leader.blamed }

  // A verdict is only clear if the leader has over half as much blame again as anyone else.
  claim if result.rivals.is_empty() {
    every suspect in suspects {
      suspect.party == result.leader.party or 3 * suspect.blamed < 2 * result.leader.blamed
    }
  }

  // A close call isn't made up.
  claim every rival in result.rivals {
    suspects.has(rival)
      and rival.party != result.leader.party
      and shares_blame(rival, result.leader)
  }

  leader = suspects.max_by(suspect => suspect.blamed) else panic("there's a suspect")
  rivals =
    suspects.filter(suspect => suspect.party != leader.party and shares_blame(suspect, leader))
  Verdict { leader, rivals }
}

pub fn shares_blame(suspect: Suspect, leader: Suspect) -> Bool {
  3 * suspect.blamed >= 2 * leader.blamed
}

// Adds up a measure over the time for which `party` was blamed. Where a span's blame is shared, the
// measure is taken to be spread evenly over it.
pub fn while_blamed(spans: [Span], party: Party, measure: fn(Span) -> Int) -> Int {
  var sum = 0
  for span in spans {
    if span.length == 0 { continue }
    sum += Int(i128(measure(span)) * span.blame_on(party) / span.length)
  }

  sum
}
