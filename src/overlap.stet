// Corrects the blame for a stage that computes on one batch while it reads the next. Its joint
// waits for data meanwhile, but more data wouldn't make it finish any sooner.
import ./span { Micros, Span }

// A shorter backlog may be a stage that's exiting, or a reader in line for a processor.
const shortest_backlog: Micros = 75_000

// A stage that takes quick turns at reading and computing can look flat out for a few samples.
const shortest_stretch: Micros = 1_000_000

pub fn revise(edit spans: [Span], stage: Size) {
  // Computing is only known to be work if a backlog comes of it. After the last one, the stage may
  // just be burning a processor.
  end = end_of_last_backlog(spans, stage)
  for stretch in flat_out_stretches(spans[..end], stage) {
    edit during = spans[stretch.start..stretch.end]
    if is_behind(during, stage) {
      for edit span in during { blame_overlap(edit span, stage) }
    }
  }

  for edit span in spans[..end] { count_as_work(edit span, stage) }
}

// Returns how long the stage surely computed beside another thread, with room for its output.
fn overlap(span: Span, stage: Size) -> Micros {
  tally = span.stages[stage]
  max(min(tally.flat_out, tally.threaded) - tally.backed_up - span.output_wait(stage), 0)
}

// Returns how long the stage surely held things up by computing.
fn backlog(span: Span, stage: Size) -> Micros {
  tally = span.stages[stage]

  // The first stage has no joint before it, so only its posture shows that it isn't reading.
  computing = if stage == 0 { min(tally.flat_out, tally.running) } else { tally.flat_out }
  max(span.blame_on(:stage(stage)) - span.output_wait(stage) - (span.length - computing), 0)
}

// Whether the stage left its feeder enough time to spare for the call not to be close.
fn is_behind(spans: [Span], stage: Size) -> Bool {
  100 * spans.sum(span => backlog(span, stage)) >= 15 * spans.sum(span => span.length)
}

// Returns the index after the last spans in which the stage was behind, or 0 if it never was.
fn end_of_last_backlog(spans: [Span], stage: Size) -> Size {
  var end = spans.size, time = 0
  for index, span in reverse spans {
    if not is_behind(spans[index..index + 1], stage) {
      end = index
      time = 0
      continue
    }

    // One sample that finds the first stage between two reads shows no backlog.
    time += max(backlog(span, stage) - (if stage == 0 { span.input_dry } else { 0 }), 0)
    if time >= shortest_backlog { return end }
  }

  0
}

// A range of spans, by their indexes.
data Stretch { start: Size, end: Size }

// Finds each second in which the stage was at least 85% flat out, and joins those that meet.
fn flat_out_stretches(spans: [Span], stage: Size) -> List<Stretch> {
  var stretches = List<Stretch>()
  for start, first in spans {
    last =
      spans[start..].find_where(span => span.end() >= first.start + shortest_stretch) else break
    end = start + last + 1
    flat_out = spans[start..end].sum(span => span.stages[stage].flat_out)
    if 100 * flat_out < 85 * (spans[end - 1].end() - first.start) { continue }
    if edit stretches.last() is some(previous) and previous.end >= start {
      previous.end = end
    } else {
      stretches.push(Stretch { start, end })
    }
  }

  stretches
}

// Whatever feeds the stage keeps just the blame for the stage's breaks.
fn blame_overlap(edit span: Span, stage: Size) {
  breaks = span.length - overlap(span, stage)
  span.excuse_feeders(stage, except: breaks)
  if stage == 0 { span.input_dry = min(span.input_dry, breaks) }
}

// The stage was running and not starved, though one of its threads waited for input.
fn count_as_work(edit span: Span, stage: Size) {
  worked = overlap(span, stage)
  edit tally = span.stages[stage]
  tally.running = max(tally.running, worked)
  tally.starved = min(tally.starved, tally.alive - tally.backed_up - worked)
}
