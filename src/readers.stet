// Corrects the blame where a reader is behind for a while, but the stages before it carry on. Its
// joint waits for room meanwhile, but a faster reader wouldn't make them finish any sooner.
must only panic explicitly

import ./fairness { are_fair, is_fair }
import ./overlap
import ./span { Length, Measure, Micros, Span, add_up, bounded, have_stage }
import ./stretches

pub fn revise(edit spans: [Span], stage_count: Size) {
  proved require have_stage(spans, stage_count - 1)
  claim are_fair(old spans, spans)

  for stage in 0..stage_count {
    end = end_of_work_while_writing(spans, stage)
    for edit span in spans[..end] { count_work_while_writing(edit span, stage) }
  }

  for stage in 0..stage_count { revise_blame(edit spans, stage) }
}

fn revise_blame(edit spans: [Span], stage: Size) {
  proved require have_stage(spans, stage)
  claim are_fair(old spans, spans)

  // After its reader last caught up, whatever the stage wrote may only have joined a queue.
  caught_up = stretches.end_of_last_spell(spans, span => starvation(span, stage))

  // The joint doesn't know what the stage was doing, and the samples catch a fast stage blocked by
  // a relay's pause. Either may show that it carried on, but the larger in each span would
  // overstate.
  excuse_readers(edit spans[..caught_up], stage, :timed)
  excuse_readers(edit spans[..caught_up], stage, :sampled)
}

// Computing while backed up is known to be work if the stage later rests. Or else it has to hold
// things up later, and its reader has to catch up while there's more to write.
fn end_of_work_while_writing(spans: [Span], stage: Size) -> Size {
  proved require have_stage(spans, stage)
  claim result <= spans.size

  last_wait = spans.find_last_where(span => span.room_wait(stage) > 0) else return 0

  // The last stage's waits are only sampled, so there it takes twice the time.
  caught_up = stretches.end_of_last_sure_spell(
    spans[..last_wait],
    span => starvation(span, stage),
    doubt: span => if stage == span.joints.size { starvation(span, stage) / 2 } else { 0 },
  )

  held_up = stretches.end_of_last_spell(spans, span => delay(span, stage))
  max(overlap.end_of_last_rest(spans, stage), min(held_up, caught_up))
}

// Returns how long the stage surely held things up itself.
fn delay(span: Span, stage: Size) -> Measure {
  span.blame_on(:stage(stage)) - span.input_wait(stage) - span.output_wait(stage)
}

// The stage was running and not backed up, though one of its threads waited for room.
fn count_work_while_writing(edit span: Span, stage: Size) {
  proved require stage < span.stage_count
  claim is_fair(old span, span)

  if span.room_wait(stage) == 0 { return }
  edit tally = span.stages[stage]
  uncounted = max(tally.flat_out_beside_another() - tally.running, 0)
  tally.infer_running(uncounted)
  tally.overlapped = bounded(tally.overlapped + uncounted)
  tally.backed_up = max(tally.backed_up - uncounted, 0)
}

// Returns how long the stage's reader waited for it, or for anything before it.
fn starvation(span: Span, stage: Size) -> Measure {
  var blamed: Micros = 0
  for party, time in span.blame {
    if party is :stage(index) and index <= stage { blamed = bounded(blamed + time) }
  }

  max(blamed - span.output_wait(stage), 0)
}

// These two return how long the stage wasn't stopped by its reader.
fn timed_progress(span: Span, stage: Size) -> Measure {
  proved require stage < span.stage_count

  tally = span.stages[stage]
  tally.alive - tally.backed_up - max(span.output_wait(stage) - tally.overlapped, 0)
}

fn sampled_progress(span: Span, stage: Size) -> Measure {
  proved require stage < span.stage_count

  max(span.stages[stage].busy(), span.input_wait(stage))
}

type Evidence = timed | sampled

fn progress(span: Span, stage: Size, evidence: Evidence) -> Measure {
  proved require stage < span.stage_count

  match evidence {
    :timed => timed_progress(span, stage)
    :sampled => sampled_progress(span, stage)
  }
}

fn stops(span: Span, stage: Size, evidence: Evidence) -> Length {
  proved require stage < span.stage_count

  span.time_besides(progress(span, stage, evidence))
}

// Where the stage hardly stopped, readers with time to spare keep just the blame for its stops.
fn excuse_readers(edit spans: [Span], stage: Size, evidence: Evidence) {
  proved require have_stage(spans, stage)
  claim are_fair(old spans, spans)

  for stretch in stretches.nearly_unbroken(spans, span => progress(span, stage, evidence)) {
    edit during = spans[stretch.start..stretch.end]
    if not stretches.is_significant(during, span => starvation(span, stage)) { continue }
    for reader in blamed_after(during, stage) {
      has_time = stretches.is_significant(during, span => span.length - span.stages[reader].busy())
      for edit span in during {
        // Even a busy last stage gives up the blame that it only holds for our own reader.
        own = if has_time { 0 } else { span.blame_on(:stage(reader)) - span.output_wait(reader) }
        pass_back(edit span, reader, stage, except: max(own, stops(span, stage, evidence)))
      }
    }

    excuse_ends(edit during, stage, evidence)
  }
}

// The ends' blame is still part of the first and last stages', so this only limits their evidence.
fn excuse_ends(edit spans: [Span], stage: Size, evidence: Evidence) {
  proved require have_stage(spans, stage)
  claim are_fair(old spans, spans)

  // We can't see our own reader wait. If the stage mostly stops when it's blocked, that reader may
  // have no time to spare.
  stopped = add_up(spans, span => stops(span, stage, evidence))
  if 2 * stopped < add_up(spans, span => span.output_wait(stage)) {
    for edit span in spans {
      span.output_full = min(span.output_full, stops(span, stage, evidence))
    }
  }

  // An input that keeps up mustn't inherit the blame for the first stage's computing.
  if stage == 0 and stretches.is_significant(spans, span => span.length - span.input_blocked) {
    for edit span in spans {
      span.input_dry = min(span.input_dry, span.time_besides(span.stages[0].overlapped))
    }
  }
}

fn blamed_after(spans: [Span], stage: Size) -> Set<Size> {
  claim every reader in result {
    reader > stage and any span in spans { reader < span.stage_count }
  }

  var later = Set<Size>()
  for span in spans {
    for party, time in span.blame {
      if party is :stage(index) and index > stage and time > 0 { later.add(index) }
    }
  }

  later
}

// Gives a reader's blame to the nearest stages, from `stage` back, that weren't starved meanwhile.
fn pass_back(edit span: Span, reader: Size, stage: Size, except: Int) {
  proved require stage < reader < span.stage_count and except >= 0
  claim is_fair(old span, span)

  for earlier in reverse 0..=stage {
    excess = span.blame_on(:stage(reader)) - except
    if excess <= 0 { return }
    unstarved = timed_progress(span, earlier) - span.stages[earlier].starved
    at_work = max(unstarved, sampled_progress(span, earlier))
    time = min(excess, at_work - span.blame_on(:stage(earlier)))
    if time <= 0 { continue }

    span.move_blame(:stage(reader), :stage(earlier), time)
    span.recount_blamed_cpu(earlier)
    unblamed = span.length - span.blame_on(:stage(earlier))
    span.stages[earlier].backed_up = min(span.stages[earlier].backed_up, unblamed)
    for between in earlier + 1..reader { count_as_starved(edit span, between, time) }
  }
}

// A stage that waited for both its neighbors was really waiting for the one that's to blame.
fn count_as_starved(edit span: Span, stage: Size, limit: Micros) {
  proved require 0 < stage < span.stage_count
  claim is_fair(old span, span)

  awaiting_data = span.joints[stage - 1].awaiting_data
  edit tally = span.stages[stage]
  time = min(limit, min(tally.backed_up, awaiting_data - tally.starved))
  tally.backed_up = bounded(tally.backed_up - time)
  tally.starved = bounded(tally.starved + time)
}
