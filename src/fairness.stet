// What a correction to the blame may do to a span. Only claims use this module.
import ./span { Span }

// The stage waited at its joints for all the time that it was alive, and no sample found it doing
// anything else, or waiting for an end of the pipeline.
pub spec fn only_waited(span: Span, stage: Int) -> Bool {
  if not (0 <= stage < span.stage_count) { return false }
  tally = span.stages[stage]
  tally.backed_up >= 0
    and tally.starved + tally.backed_up >= tally.alive
    and tally.running == 0
    and tally.on_disk == 0
    and tally.asleep == 0
    and (tally.flat_out == 0 or tally.threaded == 0)
    and (stage > 0 or span.input_blocked == 0)
    and (stage < span.stage_count - 1 or span.output_blocked == 0)
}

// The span has the same place in the run, and the same timings at its joints.
pub spec fn is_same_time(before: Span, after: Span) -> Bool {
  after.start == before.start
    and after.length == before.length
    and after.step == before.step
    and after.stage_count == before.stage_count
    and after.joints == before.joints
}

// Blame has only moved among the stages, and not to one that only waited. There's no new evidence
// against anyone who has none, so one such correction can follow another.
pub spec fn is_fair(before: Span, after: Span) -> Bool {
  is_same_time(before, after)
    and after.blame_on(:input) == before.blame_on(:input)
    and after.blame_on(:output) == before.blame_on(:output)
    and after.blame_on(:relay) == before.blame_on(:relay)
    and after.input_dry <= before.input_dry
    and after.output_full <= before.output_full
    and after.input_blocked == before.input_blocked
    and after.output_blocked == before.output_blocked
    and after.copying == before.copying
    and every stage: Size {
      if only_waited(before, stage) {
        only_waited(after, stage)
          and after.blame_on(:stage(stage)) <= before.blame_on(:stage(stage))
      }
    }
}

pub spec fn are_fair(before: [Span], after: [Span]) -> Bool {
  after.size == before.size and every index, span in after { is_fair(before[index], span) }
}

// Nobody has gained blame without evidence against them.
pub spec fn is_deserved(measured: Span, revised: Span) -> Bool {
  revised.blame_on(:input) <= measured.blame_on(:input) + max(measured.input_dry, 0)
    and revised.blame_on(:output) <= measured.blame_on(:output) + max(measured.output_full, 0)
    and (revised.blame_on(:relay) == measured.blame_on(:relay)
      or 100 * measured.copying >= 80 * measured.length)
    and every stage: Size {
      if only_waited(measured, stage) {
        revised.blame_on(:stage(stage)) <= measured.blame_on(:stage(stage))
      }
    }
}

// Nor is there new evidence against anyone, which the corrections at the end could go by.
pub spec fn is_fairly_settled(measured: Span, settled: Span) -> Bool {
  is_same_time(measured, settled)
    and is_deserved(measured, settled)
    and settled.blame_on(:input) <= measured.blame_on(:input)
    and settled.blame_on(:output) <= measured.blame_on(:output)
    and settled.input_dry <= measured.input_dry
    and settled.output_full <= measured.output_full
    and every stage: Size {
      if only_waited(measured, stage) { only_waited(settled, stage) }
    }
}
