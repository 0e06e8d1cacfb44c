// Corrects the blame where the waits at the joints are known to mislead. It only ever moves blame
// from one party to another.
must only panic explicitly

import ./fairness { are_fair, is_deserved, is_fair, is_fairly_settled, is_same_time }
import ./joint { chunk_bytes }
import ./meanwhile
import ./overlap
import ./readers
import ./span { Length, Micros, Party, Span, bounded, have_stage }
import ./stretches { shortest_spell }

// The most that passes through a joint in a microsecond while a backlog can hide in its pipe, as a
// number of bytes. At higher rates a backlog fills the pipe at once, and the relay sees it.
const trickle_rate = 2

// Now and then a sample misreads a stage that's at work, so one lone sample isn't a break.
const longest_misreading: Micros = 100_000
const time_between_misreadings: Micros = 1_000_000

pub fn revise(take spans: List<Span>) -> List<Span> {
  require spans.size > 0
  proved require have_stage(spans, 0)
  claim terminates
  claim never panics except [bounded]
  claim result.size == (old spans).size
  claim every index, revised in result {
    is_same_time((old spans)[index], revised) and is_deserved((old spans)[index], revised)
  }

  revise_stages(edit spans)
  for edit span in spans { blame_others(edit span) }
  spans
}

// The corrections need the detail that merging loses. So this makes them in the first `count` spans
// as far as they're known by now, and leaves those so that `revise` can still add to them.
pub fn settle(edit spans: [Span], count: Size) {
  require 0 < spans.size, count <= spans.size
  proved require have_stage(spans, 0)
  claim terminates
  claim never panics except [bounded]
  claim every index, settled in spans { is_fairly_settled((old spans)[index], settled) }

  start = (spans.find_last_where(span => span.is_settled()) else -1) + 1
  if start >= count { return }
  var revised = copy spans[start..]
  revise_stages(edit revised)
  for index in start..count { spans[index] = settled(revised[index - start]) }
}

// The ends' blame stays with the first and last stages for now, but its amount is fixed.
fn settled(take span: Span) -> Span {
  claim is_fairly_settled(old span, result)

  blame_relay(edit span)
  var final = copy span
  blame_ends(edit final)
  span.input_dry = final.blame_on(:input)
  span.output_full = final.blame_on(:output)
  span.turns = meanwhile.turns_in(final)
  span
}

// Moves blame from one stage to another.
fn revise_stages(edit spans: [Span]) {
  require spans.size > 0
  proved require have_stage(spans, 0)
  claim are_fair(old spans, spans)

  stage_count = spans[0].stages.size
  for edit span in spans { blame_blocked_output(edit span) }
  for stage in 0..stage_count {
    if stage > 0 { blame_hidden_backlog(edit spans, stage) }
    overlap.revise(edit spans, stage)
  }

  // This comes second, or a feeder that's flat out could take the blame of a slower batch worker.
  readers.revise(edit spans, stage_count)
}

// Moves blame from the stages to the other parties.
fn blame_others(edit span: Span) {
  claim is_same_time(old span, span) and is_deserved(old span, span)

  if not span.is_settled() { blame_relay(edit span) }
  blame_ends(edit span)
}

// A full output counts as a full joint does, even if the last stage has room for more input. The
// last stage holds this blame until `blame_ends` passes it on.
fn blame_blocked_output(edit span: Span) {
  claim is_fair(old span, span)

  if span.is_settled() { return }
  span.excuse_feeders(span.joints.size, except: span.time_besides(span.output_blocked))
}

// A pipe takes 64 kB before it's full, so if little data flows, a slow stage looks starved while
// work piles up in front of it. It was the real cause for as long as it had been working without a
// break when its backlog came to light. A stage that caught up again had cost the run nothing. If
// it worked to its end and showed no backlog, it may not be the cause, but nor was it starved.
fn blame_hidden_backlog(edit spans: [Span], stage: Size) {
  proved require stage > 0 and have_stage(spans, stage)
  claim are_fair(old spans, spans)

  // These are about the time that follows the span.
  var is_unbroken = true, backlog: Micros = 0, next_break: Length? = none
  for edit span in reverse spans {
    if span.length == 0 { continue }
    input = span.joints[stage - 1]
    tally = span.stages[stage]
    busy = tally.busy() - tally.inferred
    is_at_work = 100 * (busy + span.output_wait(stage)) >= 95 * span.length
    idle = tally.alive - busy - max(span.output_wait(stage), tally.writing)

    var has_caught_up = false
    if 100 * idle > 5 * span.length {
      has_caught_up = idle > longest_misreading
        or (next_break is some(start) and start - span.start < time_between_misreadings)
      next_break = span.start
    }

    // A filter may fill the pipe in one batch, however brief the span is.
    is_trickle = input.bytes <= trickle_rate * span.length + chunk_bytes
    has_backlog = is_at_work and 100 * input.awaiting_data <= 5 * span.length
    if has_backlog {
      is_unbroken = true
      backlog = bounded(backlog + span.length)
    } else if has_caught_up or not is_trickle {
      is_unbroken = false
      backlog = 0
    } else if backlog < shortest_spell {
      backlog = 0
    }

    // If such a span is settled, any blame that its feeders have was passed back to them since.
    if not (is_unbroken and is_at_work) or (has_backlog and span.is_settled()) { continue }
    span.stages[stage].starved = 0
    if backlog >= shortest_spell { span.excuse_feeders(stage) }
  }
}

// When the stages are faster than we can copy, they're all waiting for us, whatever the joints say.
fn blame_relay(edit span: Span) {
  claim span.differs_only_in_blame(old span)
  claim every party: Party {
    party == :relay or span.blame_on(party) <= (old span).blame_on(party)
  }

  claim span.blame_on(:relay) == (old span).blame_on(:relay) or 5 * span.copying >= 4 * span.length

  if 100 * span.copying < 80 * span.length { return }
  for stage in 0..span.stages.size {
    span.move_blame(:stage(stage), :relay, span.blame_on(:stage(stage)))
  }
}

// No joint shows that the first stage is starved, or that the last is backed up.
fn blame_ends(edit span: Span) {
  last = span.joints.size
  backed_up = min(span.output_full, span.blame_on(:stage(last)))
  span.move_blame(:stage(last), :output, backed_up)
  edit tally = span.stages[last]
  tally.backed_up = bounded(tally.backed_up + min(backed_up, span.length - tally.overlapped))

  starved = min(span.input_dry, span.blame_on(:stage(0)))
  span.move_blame(:stage(0), :input, starved)
  span.stages[0].starved = bounded(span.stages[0].starved + starved)
}
