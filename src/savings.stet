// The report's section on what faster stages would save.
must only panic explicitly

import ./explain { party_name }
import ./forecast { Basis }
import ./outcome
import ./phases { Phase }
import ./pipeline { Run }
import ./plan { Plan }
import ./span { Length, Span, are_of, have_stage, is_party, length_of }
import ./speed { Speeds }
import ./verdict { Verdict }
import ./words

// Anything shorter is shown as 0.00s.
const shortest_shown = 10_000

pub fn section(commands: [Text], run: Run, found: [Phase], plans: [Plan]) -> Text {
  proved require are_of(run.spans, commands.size) and run.parallelism.size == commands.size
  proved require found.size > 0 and every phase in found { are_of(phase.spans, commands.size) }

  basis = Basis(found, run.parallelism)
  length = length_of(run.spans)
  var text = table_by_stage(commands, basis, length)
  for one in plans { text.add(plan_lines(commands, basis, length, one)) }
  if plan_for_close_call(run.spans) is some(one) {
    text.add(plan_lines(commands, basis, length, one))
  }

  if run.interruption is not none or outcome.exit_code(run.outcomes) != 0 {
    text.add("The forecasts cover only the part that ran.\n")
  }

  text
}

// If several stages are in a close call, speeding just one of them may save nothing.
fn plan_for_close_call(spans: [Span]) -> Plan? {
  proved require spans.size > 0 and have_stage(spans, 0)

  stages = (try verdict.judge(spans)).parties().filter_map(party => {
    if party is :stage(index) { index } else { none }
  })

  if stages.size >= 2 { plan.doubling(stages) } else { none }
}

fn table_by_stage(commands: [Text], basis: Basis, length: Length) -> Text {
  proved require basis.stage_count == commands.size

  var rows: List<List<Text>> = [
    ["If faster", "Twice as fast saves", "Instant saves", "Bottleneck then"],
  ]

  for stage, command in commands {
    instant = Speeds.only(stage, :instant)
    saved = basis.saving(instant)
    rows.push([
      "{stage + 1} {words.program_name(command)}",
      words.time(basis.saving(Speeds.only(stage, speed.twice))),
      words.time(saved),
      if length - saved < shortest_shown {
        "-"
      } else {
        bottleneck(commands, basis.verdict(instant))
      },
    ])
  }

  words.table_of_numbers(rows)
}

fn bottleneck(commands: [Text], then: Verdict) -> Text {
  proved require is_party(then.leader.party, commands.size)

  if then.rivals.is_empty() { party_name(commands, then.leader.party) } else { "close call" }
}

fn plan_lines(commands: [Text], basis: Basis, length: Length, one: Plan) -> Text {
  proved require basis.stage_count == commands.size

  saved = basis.saving(one.speeds)
  names = basis.verdict(one.speeds).parties().map(party => party_name(commands, party))
  then = if names is [name] {
    "{name} is the bottleneck"
  } else {
    "it's a close call: {names.join(", ")}"
  }

  """
    With {one.typed}: about {words.rough_percent(saved, length)} saved, and then {then}.
      The run would take {words.time(length - saved)} in place of {words.time(length)}.

    """
}
