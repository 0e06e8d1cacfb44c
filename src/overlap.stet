// Corrects the blame for a stage that computes on one batch while it reads the next. Its joint
// waits for data meanwhile, but more data wouldn't make it finish any sooner.
must only panic explicitly

import ./fairness { are_fair, is_fair }
import ./span { Measure, Micros, Span, add_up, bounded, have_stage }
import ./stretches

pub fn revise(edit spans: [Span], stage: Size) {
  proved require have_stage(spans, stage)
  claim are_fair(old spans, spans)

  // Computing is only known to be work if a backlog comes of it. After the last one, the stage may
  // just be burning a processor.
  end = end_of_last_backlog(spans, stage)
  known_end = end_of_work_while_reading(spans, stage)
  for stretch in stretches.nearly_unbroken(spans[..end], span => span.stages[stage].flat_out) {
    edit during = spans[stretch.start..stretch.end]
    if stretches.is_significant(during, span => backlog(span, stage)) {
      for edit span in during { blame_overlap(edit span, stage) }
    }
  }

  for edit span in spans[..known_end] { count_work_while_reading(edit span, stage) }
}

// Returns how long the stage surely held things up by computing.
fn backlog(span: Span, stage: Size) -> Measure {
  proved require stage < span.stage_count

  tally = span.stages[stage]
  blamed = span.blame_on(:stage(stage))

  // The first stage has no joint before it, so only its posture shows that it isn't reading. The
  // posture helps for the last stage too, whose output may have blocked while another was blamed.
  by_joint = if stage == 0 { 0 } else { blamed - span.output_wait(stage) }
  held_up = max(by_joint, min(blamed, tally.running - tally.inferred))
  max(held_up - (span.length - tally.flat_out), 0)
}

// Returns the index after the last spans in which the stage was behind, or 0 if it never was.
fn end_of_last_backlog(spans: [Span], stage: Size) -> Size {
  proved require have_stage(spans, stage)
  claim result <= spans.size

  stretches.end_of_last_spell(spans, span => backlog(span, stage))
}

// The same for resting while it's backed up, which a stage that only burns a processor never does.
pub fn end_of_last_rest(spans: [Span], stage: Size) -> Size {
  proved require have_stage(spans, stage)
  claim result <= spans.size

  stretches.end_of_last_spell(spans, span => span.room_wait(stage) - span.stages[stage].flat_out)
}

// Returns the index after the last spans in which the stage was surely behind, or rested.
fn end_of_work_while_reading(spans: [Span], stage: Size) -> Size {
  proved require have_stage(spans, stage)
  claim result <= spans.size

  // One sample that finds the first stage between two reads shows no backlog.
  last_backlog = stretches.end_of_last_sure_spell(
    spans,
    span => backlog(span, stage),
    doubt: span => if stage == 0 { span.input_dry } else { 0 },
  )

  max(last_backlog, end_of_last_rest(spans, stage))
}

// Whatever feeds the stage keeps just the blame for the stage's breaks.
fn blame_overlap(edit span: Span, stage: Size) {
  proved require stage < span.stage_count
  claim is_fair(old span, span)

  breaks = span.time_besides(span.stages[stage].flat_out_beside_another())
  span.excuse_feeders(stage, except: breaks)
  if stage == 0 { span.input_dry = min(span.input_dry, breaks) }
}

// The stage was running and not starved, though one of its threads waited for input.
fn count_work_while_reading(edit span: Span, stage: Size) {
  proved require stage < span.stage_count
  claim is_fair(old span, span)

  worked = max(span.stages[stage].flat_out_beside_another() - span.room_wait(stage), 0)
  edit tally = span.stages[stage]
  tally.infer_running(max(worked - tally.running, 0))
  tally.starved = bounded(min(tally.starved, tally.alive - tally.backed_up - worked))
}
