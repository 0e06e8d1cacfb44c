// How much faster some stages are supposed to be.
must only panic explicitly

import ./span { Length, Party }

// A factor is kept in billionths, so this one changes nothing.
pub const unchanged = 1_000_000_000

pub type Factor = Int where unchanged <= it <= 1000 * unchanged

pub type Speed = times(Factor) | instant

pub const twice: Speed = :times(2 * unchanged)

// A stage that isn't listed keeps its speed, as the other parties always do.
pub data Speeds { by_stage: Map<Size, Speed> }

pub fn Speeds.only(stage: Size, speed: Speed) -> Speeds {
  Speeds { by_stage: Map.of_pairs([(stage, speed)]) }
}

pub fn Speeds.for_party(self, party: Party) -> Speed {
  claim if party is :stage(index) and @by_stage.get(index) is some(given) {
    result == given
  } else {
    result == :times(unchanged)
  }

  :stage(index) = party else return :times(unchanged)
  @by_stage.get(index) else :times(unchanged)
}

// Returns how long some work would take. It rounds down, so that four times as fast saves a full
// 75%, which the report rounds up.
pub fn Speed.time_for(self, work: Length) -> Length {
  claim result <= work
  claim if self is :times(factor) {
    result * factor <= work * unchanged < (result + 1) * factor
  } else {
    result == 0
  }

  match self {
    :times(factor) => Int(i128(work) * unchanged / factor)
    :instant => 0
  }
}

pub spec fn Speed.is_at_least(self, other: Speed) -> Bool {
  self is :instant or (self is :times(factor) and other is :times(lesser) and factor >= lesser)
}

pub proof fn faster_takes_no_longer(faster: Speed, slower: Speed, work: Length) {
  require faster.is_at_least(slower)
  claim faster.time_for(work) <= slower.time_for(work)
}

expect twice.time_for(7) == 3 and Speed.instant.time_for(7) == 0
expect Speed.times(2_500_000_000).time_for(1 << 52) == (1 << 53) / 5
