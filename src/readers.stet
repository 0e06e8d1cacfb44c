// Corrects the blame where a reader is behind for a while, but the stages before it carry on. Its
// joint waits for room meanwhile, but a faster reader wouldn't make them finish any sooner.
import ./span { Micros, Span }
import ./stretches

pub fn revise(edit spans: [Span], stage: Size) {
  end = end_of_known_work(spans, stage)
  for edit span in spans[..end] { count_as_work(edit span, stage) }
}

fn wait_for_room(span: Span, stage: Size) -> Micros {
  span.stages[stage].backed_up + span.output_wait(stage)
}

// A stage that only burns a processor does so for as long as it's backed up. One that's working
// gives itself away: it runs out of work and rests, or its reader catches up and waits for more.
// Returns the index after the last spans that show either.
fn end_of_known_work(spans: [Span], stage: Size) -> Size {
  last_wait = spans.last_where(span => wait_for_room(span, stage) > 0)?.start else return 0
  stretches.end_of_last_spell(
    spans,
    span => rest(span, stage) + (if span.start < last_wait { delay(span, stage) } else { 0 }),
    // The last stage's waits are only sampled, so they need twice the time.
    doubt: span => if stage == span.joints.size { delay(span, stage) / 2 } else { 0 },
  )
}

// Returns how long the stage surely waited for room without computing.
fn rest(span: Span, stage: Size) -> Micros {
  max(wait_for_room(span, stage) - span.stages[stage].flat_out, 0)
}

// Returns how long the stage surely kept its reader waiting.
fn delay(span: Span, stage: Size) -> Micros {
  max(span.blame_on(:stage(stage)) - span.input_wait(stage) - span.output_wait(stage), 0)
}

// The stage was running and not backed up, though one of its threads waited for room.
fn count_as_work(edit span: Span, stage: Size) {
  if wait_for_room(span, stage) == 0 { return }
  edit tally = span.stages[stage]
  tally.overlapped = max(min(tally.flat_out, tally.threaded) - tally.running, 0)
  tally.running += tally.overlapped
  tally.backed_up = max(tally.backed_up - tally.overlapped, 0)
}
