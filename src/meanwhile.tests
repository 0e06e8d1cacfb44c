import ./examples { AnyRun, repeated, run_of, sampled_run_of, span_length }
import ./hindsight

test "a measure is only counted while the party is blamed" {
  spans = run_of([(10, "><"), (30, ">>")])
  expect while_blamed(spans, :stage(1), :stage(0, :backed_up)) == 500_000
  expect while_blamed([span.total(spans)], :stage(1), :stage(0, :backed_up)) == 500_000
}

test "a turn keeps each gauge apart" (drawn: AnyRun) {
  whole = span.total(drawn.spans())
  var gauges: List<Gauge> = [:copying, :output_blocked]
  for index in 0..drawn.stage_count {
    for activity in Activity.all { gauges.push(:stage(index, activity)) }
  }

  for party, turn in turns_in(whole) {
    var twice = copy turn
    twice.add(turn)
    for gauge in gauges {
      part = whole.share(amount(whole, gauge), party)
      expect turn.amount(gauge) == part and twice.amount(gauge) == 2 * part
    }
  }
}

// The two stages take turns for five minutes, and neither works in the other's time.
fn taking_turns() -> List<Span> {
  var cycle = sampled_run_of([(6, "<", "Rr"), (4, ">", "wS")])
  for edit span in cycle[..6] { span.add_cpu(0, span_length) }
  repeated(cycle, times: 600)
}

test "a long run still knows what each stage did in whose time" {
  spans = hindsight.revise(taking_turns())
  activity: Activity = each(:busy, :running, :cpu)
  expect while_blamed(spans, :stage(0), :stage(0, activity)) == 180_000_000
  expect while_blamed(spans, :stage(1), :stage(0, activity)) == 0
  expect while_blamed(spans, :stage(1), :stage(1, :asleep)) == 120_000_000
  expect while_blamed(spans, :stage(0), :stage(1, :busy)) == 0
}

test "work that's only found later goes into the time that the stage had left" {
  var whole = span.total(taking_turns().filter(one => one.is_settled()))
  whole.stages[0].infer_running(whole.blame_on(:stage(1)))
  party: Party = :stage(each(0, 1))
  expect while_blamed([whole], party, :stage(0, :busy)) == whole.blame_on(party)
}

test "however many stages take turns, a span keeps only the longest few" {
  flows = List.filled_by(20, holder => ">".repeat(holder).pad_end(19, '<'))
  var cycle = List<Span>()
  for holder, symbols in flows {
    examples.add_spans(edit cycle, 1, symbols, "", length: 1000 + holder)
  }

  var whole = Span(0, 20)
  for edit one in cycle {
    one.turns = turns_in(one)
    whole.absorb(one)
  }

  expect Set.of(whole.turns.keys()) == Set.of(List<Party>.filled_by(8, index => :stage(12 + index)))
}

test "blame that's taken from a stage takes its processor time along, but not its `blamed_cpu`" {
  var cycle = sampled_run_of([(1, "<", "Rr")])
  cycle[0].add_cpu(0, span_length)
  cycle[0].copying = span_length
  times = each(10, 5000)
  spans = hindsight.revise(repeated(cycle, times))
  expect while_blamed(spans, :stage(0), :stage(0, :cpu)) == 0
  expect span.total(spans).stages[0].blamed_cpu == times * span_length
}
