// The whole run, as a bounded number of spans. They get coarser as the run gets longer.
import ./hindsight
import ./span { Micros, Span }

pub type Detail = Int where 1 <= it <= 1 << 20

// `detail` is how many spans to aim for. It only reaches twice that if the run has very many steps,
// since spans of different steps are kept apart.
pub type History {
  pub readonly spans: List<Span> = [],
  pub readonly stage_count: Size,
  pub readonly detail: Detail,
}
  // The limit doesn't depend on how long the run is.
  claim @spans.size <= 2 * @detail + 2 * @stage_count
  claim span.is_run(@spans, @stage_count) and has_ordered_steps(@spans)

pub spec fn has_ordered_steps(spans: [Span]) -> Bool {
  every index in 1..spans.size {
    spans[index - 1].step.position() <= spans[index].step.position()
  }
}

pub fn History.new(stage_count: Size, detail: Detail = 1000) -> History {
  claim result.spans.is_empty() and result.stage_count == stage_count and result.detail == detail

  History { stage_count, detail }
}

// Whether the span is one that can come next.
pub spec fn History.leads_to(self, next: Span) -> Bool {
  next.stage_count == @stage_count
    and next.start == span.end_of(@spans)
    and (@spans.size == 0 or @spans[@spans.size - 1].step.position() <= next.step.position())
}

pub fn History.push(edit self, take next: Span) {
  proved require @leads_to(next)
  claim @stage_count == old @stage_count and @detail == old @detail

  // However coarse it gets, the history reaches the end of the run.
  claim @spans.size > 0 and span.end_of(@spans) == (old next).start + (old next).length
  claim @spans[@spans.size - 1].step == (old next).step

  @spans.push(next)
  if @spans.size < 2 * @detail { return }
  hindsight.settle(edit @spans, @spans.size - newest_count(@detail))
  coarsen(edit @spans, @detail)
}

// How a run ends tells whether its stages were working, so the newest spans keep their detail.
fn newest_count(detail: Detail) -> Size { detail / 5 }

fn coarsen(edit spans: List<Span>, detail: Detail) {
  require spans.size >= 2 * detail
  proved require span.is_run(spans, spans[0].stage_count) and has_ordered_steps(spans)
  claim 0 < spans.size <= 2 * detail + 2 * (old spans)[0].stage_count
  claim span.is_run(spans, (old spans)[0].stage_count) and has_ordered_steps(spans)
  claim span.end_of(spans) == span.end_of(old spans)
  claim spans[spans.size - 1].step == (old spans)[(old spans).size - 1].step

  // Afterward any two neighbors are longer than this together, so about `detail` spans are left.
  longest = 2 * spans[spans.size - 1].end().ceil_div(detail)

  proof span.ends_in_order(spans, spans[0].stage_count, spans.size - newest_count(detail))
  newest = spans.split_off(spans.size - newest_count(detail))
  spans = merged(replace(edit spans, []), longest)
  proof few_fit(spans.size - 1 - spans[spans.size - 1].step.position(), detail, longest)
  spans.append(newest)
}

// Joins neighbors of the same step, as long as that makes no span longer than `longest`.
fn merged(take spans: List<Span>, longest: Micros) -> List<Span> {
  proved require spans.size > 0 and longest >= 0
  proved require span.is_run(spans, spans[0].stage_count) and has_ordered_steps(spans)
  claim is_merger(result, old spans, longest)

  var kept = List<Span>()
  for index, next in take spans {
    invariant if index == 0 {
      kept.size == 0
    } else {
      is_merger(kept, (old spans)[..index], longest)
    }

    if edit kept.last() is some(last)
        and last.step == next.step
        and last.length + next.length <= longest {
      last.absorb(next)
    } else {
      kept.push(next)
    }
  }

  kept
}

// Each span that's kept begins a step, or else takes over `longest` together with the one before.
spec fn is_merger(kept: [Span], spans: [Span], longest: Int) -> Bool {
  if kept.size == 0 or spans.size == 0 { return false }
  last = kept[kept.size - 1]
  span.is_run(kept, spans[0].stage_count)
    and has_ordered_steps(kept)
    and span.end_of(kept) == span.end_of(spans)
    and last.step == spans[spans.size - 1].step
    and (kept.size - 1 - last.step.position()) * (longest + 1) <= 2 * last.start + last.length
}

proof fn few_fit(pairs: Int, detail: Int, longest: Int) {
  require detail >= 0, longest >= 0, pairs * (longest + 1) <= detail * longest
  claim pairs <= detail
}
