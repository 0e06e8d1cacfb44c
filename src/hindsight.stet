// Corrects the blame where the waits at the joints are known to mislead. It only ever moves blame
// from one party to another.
must only panic explicitly

import ./backlog
import ./fairness { are_fair, is_deserved, is_fair, is_fairly_settled, is_same_time }
import ./meanwhile
import ./overlap
import ./readers
import ./span { Party, Span, bounded, have_stage }

pub fn revise(take spans: List<Span>) -> List<Span> {
  require spans.size > 0
  proved require have_stage(spans, 0)
  claim terminates
  claim never panics except [bounded]
  claim result.size == (old spans).size
  claim every index, revised in result {
    is_same_time((old spans)[index], revised) and is_deserved((old spans)[index], revised)
  }

  first_new = settled_count(spans)
  revise_stages(edit spans, first_new)
  for edit span in spans[first_new..] { blame_relay(edit span) }
  for edit span in spans { blame_ends(edit span) }
  spans
}

// The corrections need the detail that merging loses. So this makes them in the first `count` spans
// as far as they're known by now, and leaves those so that `revise` can still add to them.
pub fn settle(edit spans: [Span], count: Size) {
  require 0 < spans.size, count <= spans.size
  proved require have_stage(spans, 0)
  claim terminates
  claim never panics except [bounded]
  claim every index, settled in spans { is_fairly_settled((old spans)[index], settled) }

  start = settled_count(spans)
  if start >= count { return }
  var revised = copy spans[start..]
  revise_stages(edit revised, first_new: 0)
  for index in start..count { spans[index] = settled(revised[index - start]) }
}

// The settled spans come first. A correction that goes by one span's own evidence needs its detail,
// so it's made just once, while the span is new. Only those that go by later evidence are repeated.
fn settled_count(spans: [Span]) -> Size {
  claim result <= spans.size

  (spans.find_last_where(span => span.is_settled()) else -1) + 1
}

// The ends' blame stays with the first and last stages for now, since a later correction may move
// it.
fn settled(take span: Span) -> Span {
  claim is_fairly_settled(old span, result)

  blame_relay(edit span)
  narrow_evidence_against_ends(edit span)
  var final = copy span
  blame_ends(edit final)
  span.turns = meanwhile.turns_in(final)
  span
}

// An end only counts as dry or full while its stage had the blame. Once the span is merged, any
// other time could be set against that stage's blame in another part of it.
fn narrow_evidence_against_ends(edit span: Span) {
  span.output_full = min(span.output_full, span.blame_on(:stage(span.joints.size)))

  // A lone stage's blame goes to the output first.
  for_output = if span.joints.is_empty() { span.output_full } else { 0 }
  span.input_dry = min(span.input_dry, span.blame_on(:stage(0)) - for_output)
}

// Moves blame from one stage to another.
fn revise_stages(edit spans: [Span], first_new: Size) {
  require spans.size > 0, first_new <= spans.size
  proved require have_stage(spans, 0)
  claim are_fair(old spans, spans)

  stage_count = spans[0].stages.size
  for edit span in spans[first_new..] { blame_blocked_output(edit span) }
  for stage in 0..stage_count {
    if stage > 0 { backlog.revise(edit spans, stage, first_new) }
    overlap.revise(edit spans, stage)
  }

  // This comes second, or a feeder that's flat out could take the blame of a slower batch worker.
  readers.revise(edit spans, stage_count)
}

// A full output counts as a full joint does, even if the last stage has room for more input. The
// last stage holds this blame until `blame_ends` passes it on.
fn blame_blocked_output(edit span: Span) {
  claim is_fair(old span, span)

  span.excuse_feeders(span.joints.size, except: span.time_besides(span.output_blocked))
}

// When the stages are faster than we can copy, they're all waiting for us, whatever the joints say.
fn blame_relay(edit span: Span) {
  claim span.differs_only_in_blame(old span)
  claim every party: Party {
    party == :relay or span.blame_on(party) <= (old span).blame_on(party)
  }

  claim span.blame_on(:relay) == (old span).blame_on(:relay) or 5 * span.copying >= 4 * span.length

  if 100 * span.copying < 80 * span.length { return }
  for stage in 0..span.stages.size {
    span.move_blame(:stage(stage), :relay, span.blame_on(:stage(stage)))
  }
}

// No joint shows that the first stage is starved, or that the last is backed up.
fn blame_ends(edit span: Span) {
  claim is_same_time(old span, span) and span.blame_on(:relay) == (old span).blame_on(:relay)
  claim span.blame_on(:input) <= (old span).blame_on(:input) + (old span).input_dry
  claim span.blame_on(:output) <= (old span).blame_on(:output) + (old span).output_full
  claim every stage: Size {
    span.blame_on(:stage(stage)) <= (old span).blame_on(:stage(stage))
  }

  last = span.joints.size
  backed_up = min(span.output_full, span.blame_on(:stage(last)))
  span.move_blame(:stage(last), :output, backed_up)
  edit tally = span.stages[last]
  tally.backed_up = bounded(tally.backed_up + min(backed_up, span.length - tally.overlapped))

  starved = min(span.input_dry, span.blame_on(:stage(0)))
  span.move_blame(:stage(0), :input, starved)
  span.stages[0].starved = bounded(span.stages[0].starved + starved)
}
