// The whole run, as a bounded number of spans. They get coarser as the run gets longer.
import ./span { Span }

// `detail` is how many spans to aim for. It only reaches twice that if the run has very many steps,
// since spans of different steps are kept apart.
pub type History { pub readonly spans: List<Span> = [], detail: Size }

pub fn History.new(detail: Size = 1000) -> History { History { detail } }

pub fn History.push(edit self, take span: Span) {
  @spans.push(span)
  if @spans.size >= 2 * @detail { @coarsen() }
}

fn History.coarsen(edit self) {
  // Afterward any two neighbors are longer than this together, so about `detail` spans are left.
  longest = 2 * @spans[@spans.size - 1].end().ceil_div(@detail)

  // How a run ends tells whether its stages were working, so the newest spans keep their detail.
  newest = @spans.split_off(@spans.size - @detail / 5)
  for span in take replace(edit @spans, []) {
    if edit @spans.last() is some(last)
        and last.step == span.step
        and last.length + span.length <= longest {
      last.absorb(span)
    } else {
      @spans.push(span)
    }
  }

  @spans.append(newest)
}
