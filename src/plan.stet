// A plan, such as 1=4,6=2.5, gives a factor to each of some stages.
must only panic explicitly

import ./speed { Factor, Speed, Speeds, unchanged }

pub type Plan { pub readonly typed: Text, pub readonly speeds: Speeds }

pub table Mistake | message: LogLine {
  malformed       | "--faster takes a plan such as 1=4,6=2.5"
  bad_factor      | "a factor in --faster must be a decimal number from 1 to 1000"
  no_such_stage   | "--faster names a stage that doesn't exist"
  repeated        | "--faster names a stage twice in one plan"
}

pub fn parse(typed: Str, stage_count: Size) -> Plan {
  var by_stage = Map<Size, Speed>()
  for item in typed.split(',') {
    (digits, some(decimal)) = item.cut('=') else fail Mistake.malformed
    number = digits.parse_digits(10) else fail Mistake.malformed
    if not (1 <= number <= stage_count) { fail Mistake.no_such_stage }
    if by_stage.has(number - 1) { fail Mistake.repeated }
    by_stage[number - 1] = :times(parse_factor(decimal) else fail Mistake.bad_factor)
  }

  Plan { typed, speeds: Speeds { by_stage } }
}

// Returns the plan that makes each of the stages twice as fast.
pub fn doubling(stages: [Size]) -> Plan {
  Plan {
    typed: stages.map(stage => "{stage + 1}=2").join(","),
    speeds: Speeds { by_stage: Map.of(stages, stage => (stage, speed.twice)) },
  }
}

fn parse_factor(decimal: Str) -> Factor? {
  (before_point, after_point) = decimal.cut('.')
  whole = try before_point.parse_digits(10)
  places = after_point else "0"
  if places.is_empty() or not places.bytes.all(byte => byte.is_digit()) { return none }

  // A place that's too small to keep can still put the factor over the limit.
  if whole > 1000 or (whole == 1000 and places.bytes.any(byte => byte != '0')) { return none }
  billionths = try places.first_bytes(9).pad_end(9, '0').parse_digits(10)
  Factor.of(try billionths.checked_add(whole * unchanged))
}
