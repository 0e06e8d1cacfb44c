// Draws the run as rows of characters, with time going from left to right.
must only panic explicitly

import unicode
import ./phases { Phase }
import ./span { Length, Micros, Party, Span, are_of, have_stage, is_party }
import ./words

const legend = "# holding up   + partly   = backed up   . starved   - at work"

type Width = Int where 1 <= it <= 256

// One character's worth of the run, from `start` up to `end`.
data Column { start: Micros, end: Micros }

pub fn draw(commands: [Text], spans: [Span], found: [Phase], width: Width = 64) -> Text {
  proved require are_of(spans, commands.size)

  whole = span.total(spans)
  columns = List.filled_by(width, index => {
    Column { start: whole.length * index / width, end: whole.length * (index + 1) / width }
  })

  end_time = words.time(whole.length)
  var rows: List<List<Text>> = [["Timeline", "0{end_time.pad_start(width - 1)}"]]
  if found.size > 1 and whole.length > 0 {
    rows.push(["Phase", phase_ruler(found, whole.length, width)])
  }

  for party in whole.parties() {
    var symbols = ""
    for column in columns { symbols.push(column.symbol(spans, party)) }
    if party is :stage(_) or not symbols.is_blank() {
      rows.push([label(commands, party), symbols.trim_end()])
    }
  }

  rows.push(["", legend])
  unicode.format_table(rows, [])
}

fn label(commands: [Text], party: Party) -> Text {
  proved require is_party(party, commands.size)

  match party {
    :stage(index) => "{index + 1} {words.program_name(commands[index])}"
    :input => "Input"
    :output => "Output"
    :relay => "Profiler"
  }
}

// Puts each phase's number where it begins, unless the one before is in the way.
fn phase_ruler(found: [Phase], length: Length, width: Width) -> Text {
  require length > 0

  var ruler = ""
  for index, phase in found {
    position = (phase.spans[0].start * width + length / 2) / length
    if position >= ruler.size { ruler = "{ruler.pad_end(position)}|{index + 1}" }
  }

  ruler
}

fn Column.symbol(self, spans: [Span], party: Party) -> u8 {
  proved require if party is :stage(stage) { have_stage(spans, stage) }
  claim result < 128

  blamed = @average(spans, span => span.blame_on(party))
  if blamed >= 0.65 { return '#' }
  if blamed >= 0.25 { return '+' }
  :stage(stage) = party else return ' '
  alive = @average(spans, span => span.stages[stage].alive)
  if alive < 0.5 { return ' ' }
  backed_up = @average(spans, span => span.stages[stage].backed_up)
  starved = @average(spans, span => span.stages[stage].starved)
  if backed_up + starved < alive / 2.0 { '-' } else if backed_up >= starved { '=' } else { '.' }
}

// Returns the fraction of the column that a measured time takes up.
inline fn Column.average(self, spans: [Span], measure: fn(Span) -> Micros) -> F64 {
  var sum = 0.0
  for span in spans[spans.partition_point(earlier => earlier.end() <= @start)..] {
    if span.start >= @end { break }
    overlap = min(span.end(), @end) - max(span.start, @start)
    if overlap > 0 { sum += F64(measure(span)) / F64(span.length) * F64(overlap) }
  }

  sum / F64(@end - @start)
}
