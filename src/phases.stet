// Divides the run into phases that are judged separately. A phase ends when the pipeline moves to
// its next step, or when the blame moves to someone else and stays there.
must only panic explicitly

import ./joint { chunk_bytes }
import ./span { Micros, Span, are_of, bounded, have_stage, length_of }
import ./verdict { shortest_judged }

// `spans` may include brief steps on either side of the main one.
pub data Phase { spans: List<Span> } where spans.size > 0

// The phases' spans, one phase after another.
pub spec fn joined(phases: [Phase]) -> [Span] { phases.flat_map(phase => phase.spans) }

pub fn divide(spans: [Span]) -> List<Phase> {
  proved require have_stage(spans, 0)
  require spans.size > 0

  // The phases cover the run exactly once, in order.
  claim identical(joined(result), spans)
  claim every phase in result { are_of(phase.spans, spans[0].stage_count) }

  run_length = length_of(spans)
  steps = by_step(spans, shortest: max(shortest_judged, run_length / 100))
  var phases = List<Phase>()
  for phase in steps {
    phases.append(by_blame(phase.spans, cost: max(shortest_judged, run_length / 40)))
  }

  phases
}

// A step that's shorter than `shortest` joins the phase before it, or else the first phase.
fn by_step(spans: [Span], shortest: Micros) -> List<Phase> {
  require spans.size > 0
  claim identical(joined(result), spans)

  // Each step that's long enough has a phase of its own.
  claim result.size == max(long_steps(spans.chunks_by(span => span.step), shortest), 1)

  var phases = List<Phase>(), opening = List<Span>()
  groups = spans.chunks_by(span => span.step)
  for at, group in groups {
    invariant phases.size == 0 or opening.size == 0
    invariant identical(joined(phases) + opening, groups[..at].flat_map(done => done))
    invariant phases.size == long_steps(groups[..at], shortest)

    if length_of(group) >= shortest {
      phases.push(Phase { spans: replace(edit opening, []) + group })
    } else if edit phases.last() is some(last) {
      last.spans.extend(group)
    } else {
      opening.extend(group)
    }
  }

  if phases.is_empty() { [Phase { spans: opening }] } else { phases }
}

spec fn long_steps(steps: [[Span]], shortest: Int) -> Int {
  steps.count(step => step.sum(span => span.length) >= shortest)
}

fn by_blame(spans: [Span], cost: Micros) -> List<Phase> {
  require spans.size > 0, cost >= 0
  claim identical(joined(result), spans)

  var phases = List<Phase>(), start = 0
  shifts = blame_shifts(spans, cost)
  for end in shifts {
    phases.push(Phase { spans: copy spans[start..end] })
    start = end
  }

  phases.push(Phase { spans: copy spans[start..] })
  phases
}

// Whether cutting a list of this size at each of the indexes leaves no part empty.
spec fn are_cuts(indexes: [Int], size: Int) -> Bool {
  every at, index in indexes { 0 < index < size and (at == 0 or indexes[at - 1] < index) }
}

// Returns the indexes of the spans at which the bottleneck changes, in order. By Viterbi's method,
// it picks a party for each span so that those picked have the most blame, less `cost` for each
// change. So a brief stall or a quick back and forth doesn't begin a phase.
fn blame_shifts(spans: [Span], cost: Micros) -> List<Int> {
  require spans.size > 0, cost >= 0
  claim are_cuts(result, spans.size)

  parties = spans[0].parties()

  // For each party, the best choice so far that ends with it.
  var choices = List.filled(parties.size, Choice {})
  for index, span in spans {
    invariant every choice in choices { are_cuts(choice.shifts, index) }
    invariant index > 0 or every choice in choices { choice.score == 0 }

    best = copy (choices.max_by(choice => choice.score) else panic("there's a party"))
    for position, edit choice in choices {
      if best.score - cost > choice.score {
        choice = Choice { score: best.score - cost, shifts: best.shifts + [index] }
      }

      choice.score = bounded(choice.score + span.blame_on(parties[position]))
    }
  }

  (choices.max_by(choice => choice.score) else panic("there's a party")).shifts
}

data Choice { score: Micros = 0, shifts: List<Int> = [] }

// Returns one span for the step that takes up the most of the phase.
pub fn Phase.main_part(self) -> Span {
  proved require have_stage(@spans, 0)
  claim result.stage_count == @spans[0].stage_count

  parts = @spans.chunks_by(span => span.step).map(group => span.total(group))
  parts.max_by(part => part.length) else panic("a phase has a span")
}

// Returns the first stage that was taking data in during the main part, and let none out.
pub fn Phase.gatherer(self) -> Size? {
  proved require have_stage(@spans, 0)
  claim if result is some(stage) { stage < @spans[0].stage_count }

  main = @main_part()

  // Until the step's stage writes, those after it are waiting for it, whatever their joints
  // counted.
  end = if main.step.is_writing { main.joints.size } else { main.step.stage }
  for stage in 1..end {
    if was_reading(main, stage) and not main.joints[stage].was_written_to() { return stage }
  }

  none
}

// Whether a stage's input was open for most of the span, and passed data that didn't just fill the
// pipe.
fn was_reading(span: Span, stage: Size) -> Bool {
  proved require 0 < stage < span.stage_count

  input = span.joints[stage - 1]
  unread = if input.awaiting_room > input.awaiting_data { chunk_bytes } else { 0 }
  2 * (input.awaiting_data + input.awaiting_room) > span.length and input.bytes > unread
}
