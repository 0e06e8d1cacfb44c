// Corrects the blame for a slow stage on a trickle of data. A pipe takes 64 kB before it's full, so
// such a stage looks starved while work piles up in front of it.
must only panic explicitly

import ./fairness { are_fair }
import ./joint { chunk_bytes }
import ./span { Length, Measure, Micros, Span, bounded, have_stage }
import ./stretches { shortest_spell }

// The most that passes through a joint in a microsecond while a backlog can hide in its pipe, as a
// number of bytes. At higher rates a backlog fills the pipe at once, and the relay sees it.
const trickle_rate = 2

// The share of a span that's too small to count.
const negligible_percent = 5

// Now and then a sample misreads a stage that's at work, so one lone sample isn't a break.
const longest_misreading: Micros = 100_000
const time_between_misreadings: Micros = 1_000_000

// What one span shows of a stage.
type Sign =
  | behind     // It was at work, and its pipe was full or its input had ended.
  | caught_up  // It took a break, or too much data flowed for a backlog to hide.
  | unclear

// The stage was the real cause for as long as it had been working without a break when its backlog
// came to light. A stage that caught up again had cost the run nothing. If it worked to its end and
// showed no backlog, it may not be the cause, but nor was it starved.
//
// The spans before `first_new` have been corrected for what they show themselves, so they only
// change for what came to light later.
pub fn revise(edit spans: [Span], stage: Size, first_new: Size) {
  proved require stage > 0 and have_stage(spans, stage)
  claim are_fair(old spans, spans)

  signs = signs_in(spans, stage)
  var ahead: Length? = 0
  for index, edit span in reverse spans {
    if span.length == 0 { continue }
    ahead = backlog_ahead(signs[index], span.length, later: ahead)
    backlog = ahead else continue
    is_corrected = index < first_new and signs[index] is :behind
    if is_corrected or not is_at_work(span, stage) { continue }

    span.stages[stage].starved = 0
    if backlog >= shortest_spell { span.excuse_feeders(stage) }
  }
}

// Returns how long the stage is seen to be behind from a span on, or none if it catches up first.
// `later` is the same for the next span. A spell of being behind that's too short doesn't count.
fn backlog_ahead(sign: Sign, length: Length, later: Length?) -> Length? {
  match sign {
    :behind => bounded((later else 0) + length)
    :caught_up => none
    :unclear => if (try later) < shortest_spell { 0 } else { later }
  }
}

fn signs_in(spans: [Span], stage: Size) -> List<Sign> {
  proved require stage > 0 and have_stage(spans, stage)
  claim result.size == spans.size

  var signs = List.filled(spans.size, Sign.unclear), next_pause: Length? = none
  for index, span in reverse spans {
    idle = idle_time(span, stage)
    is_pause = not is_negligible(idle, span)
    if is_behind(span, stage) {
      signs[index] = :behind
    } else if not is_trickle(span, stage) or (is_pause and is_break(idle, span, next_pause)) {
      signs[index] = :caught_up
    }

    if is_pause { next_pause = span.start }
  }

  signs
}

// Whether a pause is real, and not one misread sample.
fn is_break(idle: Measure, span: Span, next_pause: Length?) -> Bool {
  idle > longest_misreading
    or (next_pause is some(start) and start - span.start < time_between_misreadings)
}

fn is_behind(span: Span, stage: Size) -> Bool {
  proved require 0 < stage < span.stage_count

  is_at_work(span, stage) and is_negligible(span.joints[stage - 1].awaiting_data, span)
}

// A filter may fill the pipe in one batch, however brief the span is.
fn is_trickle(span: Span, stage: Size) -> Bool {
  proved require 0 < stage < span.stage_count

  span.joints[stage - 1].bytes <= trickle_rate * span.length + chunk_bytes
}

// The last stage holds the blame for our reader, so its wait for that counts as work.
fn is_at_work(span: Span, stage: Size) -> Bool {
  proved require stage < span.stage_count

  is_negligible(span.length - span.stages[stage].seen_busy() - span.output_wait(stage), span)
}

// Returns how long the stage was seen neither working nor writing.
fn idle_time(span: Span, stage: Size) -> Measure {
  proved require stage < span.stage_count

  tally = span.stages[stage]
  tally.alive - tally.seen_busy() - max(span.output_wait(stage), tally.writing)
}

fn is_negligible(time: Measure, span: Span) -> Bool {
  100 * time <= negligible_percent * span.length
}
