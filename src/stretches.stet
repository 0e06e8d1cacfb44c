// Finds the parts of a run in which something went on for long enough to count as evidence. Each
// `measure` returns how long it went on in a span.
must only panic explicitly

import ./span { Measure, Micros, Span, add_up, length_of }

// A shorter spell may be a stage that's exiting, or one that's in line for a processor.
pub const shortest_spell: Micros = 75_000

// A stage that takes quick turns at computing and waiting can look flat out for a few samples.
const shortest_stretch: Micros = 1_000_000

// Whether it takes 15% of the time, which leaves another stage too much to spare for a close call.
pub inline fn is_significant(spans: [Span], measure: fn(Span) -> Measure) -> Bool {
  100 * add_up(spans, measure) >= 15 * length_of(spans)
}

// Returns the index after the last spell in which the measure was significant, or 0 if there's
// none.
pub inline fn end_of_last_spell(spans: [Span], measure: fn(Span) -> Measure) -> Size {
  end_of_last_sure_spell(spans, measure, doubt: _ => 0)
}

// The same where a part of the measure, `doubt`, may be an accident of sampling.
pub inline fn end_of_last_sure_spell(
  spans: [Span],
  measure: fn(Span) -> Measure,
  doubt: fn(Span) -> Measure,
) -> Size {
  var end = spans.size, time = 0
  for index, span in reverse spans {
    if not is_significant(spans[index..index + 1], measure) {
      end = index
      time = 0
      continue
    }

    time += max(measure(span) - doubt(span), 0)
    if time >= shortest_spell { return end }
  }

  0
}

// A range of spans, by their indexes.
pub data Stretch { start: Size, end: Size } where start <= end

// Finds each second that's at least 85% taken up by the measure, and joins those that meet.
pub inline fn nearly_unbroken(spans: [Span], measure: fn(Span) -> Measure) -> List<Stretch> {
  stretches_of(spans, times: spans.map(measure))
}

fn stretches_of(spans: [Span], times: [Measure]) -> List<Stretch> {
  require times.size == spans.size
  claim every stretch in result { stretch.end <= spans.size }

  var stretches = List<Stretch>()
  for start, first in spans {
    last =
      spans[start..].find_where(span => span.end() >= first.start + shortest_stretch) else break
    end = start + last + 1
    if 100 * add_up(times[start..end], time => time) < 85 * (spans[end - 1].end() - first.start) {
      continue
    }

    if edit stretches.last() is some(previous) and previous.end >= start {
      previous.end = end
    } else {
      stretches.push(Stretch { start, end })
    }
  }

  stretches
}
