// Divides the run into phases that are judged separately. A phase ends when the pipeline moves to
// its next step, or when the blame moves to someone else and stays there.
import ./joint { chunk_bytes }
import ./span { Micros, Span }
import ./verdict { shortest_judged }

// `spans` may include brief steps on either side of the main one.
pub data Phase { spans: List<Span> }

pub fn divide(spans: [Span]) -> List<Phase> {
  run_length = spans.sum(span => span.length)
  var phases = List<Phase>()
  for phase in by_step(spans, shortest: max(shortest_judged, run_length / 100)) {
    var start = 0
    for end in blame_shifts(phase.spans, cost: max(shortest_judged, run_length / 40))
        + [phase.spans.size] {
      phases.push(Phase { spans: copy phase.spans[start..end] })
      start = end
    }
  }

  phases
}

// A step that's shorter than `shortest` joins the phase before it, or else the first phase.
fn by_step(spans: [Span], shortest: Micros) -> List<Phase> {
  var phases = List<Phase>(), opening = List<Span>()
  for group in spans.chunks_by(span => span.step) {
    if group.sum(span => span.length) >= shortest {
      phases.push(Phase { spans: replace(edit opening, []) + group })
    } else if edit phases.last() is some(last) {
      last.spans.extend(group)
    } else {
      opening.extend(group)
    }
  }

  if phases.is_empty() { [Phase { spans: opening }] } else { phases }
}

// Returns the indexes of the spans at which the bottleneck changes, in order. By Viterbi's method,
// it picks a party for each span so that those picked have the most blame, less `cost` for each
// change. So a brief stall or a quick back and forth doesn't begin a phase.
fn blame_shifts(spans: [Span], cost: Micros) -> List<Int> {
  parties = spans[0].parties()

  // For each party, the best choice so far that ends with it.
  var choices = List.filled(parties.size, Choice {})
  for index, span in spans {
    best = copy (choices.max_by(choice => choice.score) else panic("there's a party"))
    for position, edit choice in choices {
      if best.score - cost > choice.score {
        choice = Choice { score: best.score - cost, shifts: best.shifts + [index] }
      }

      choice.score += span.blame_on(parties[position])
    }
  }

  (choices.max_by(choice => choice.score) else panic("there's a party")).shifts
}

data Choice { score: Micros = 0, shifts: List<Int> = [] }

// Returns one span for the step that takes up the most of the phase.
pub fn Phase.main_part(self) -> Span {
  parts = @spans.chunks_by(span => span.step).map(group => span.total(group))
  parts.max_by(part => part.length) else panic("a phase has a span")
}

// Returns the first stage that was taking data in during the main part, and let none out.
pub fn Phase.gatherer(self) -> Size? {
  main = @main_part()

  // Until the step's stage writes, those after it are waiting for it, whatever their joints
  // counted.
  end = if main.step.is_writing { main.joints.size } else { main.step.stage }
  for stage in 1..end {
    if was_reading(main, stage) and not main.joints[stage].was_written_to() { return stage }
  }

  none
}

// Whether a stage's input was open for most of the span, and passed data that didn't just fill the
// pipe.
fn was_reading(span: Span, stage: Size) -> Bool {
  input = span.joints[stage - 1]
  unread = if input.awaiting_room > input.awaiting_data { chunk_bytes } else { 0 }
  2 * (input.awaiting_data + input.awaiting_room) > span.length and input.bytes > unread
}
