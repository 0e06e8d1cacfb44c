// The report, as text.
must only panic explicitly

import printf
import ./explain
import ./outcome
import ./phases { Phase }
import ./pipeline { Run }
import ./plan { Plan }
import ./savings
import ./span { Span, are_of }
import ./timeline
import ./verdict
import ./words { percent }

pub fn render(commands: [Text], run: Run, plans: [Plan]) -> Text {
  proved require are_of(run.spans, commands.size) and run.outcomes.size == commands.size
  proved require run.parallelism.size == commands.size
  claim terminates
  claim never panics except [span.bounded, span.JointTally.add_bytes]

  whole = span.total(run.spans)
  found = phases.divide(run.spans)
  is_too_short = whole.length < verdict.shortest_judged
  sections = [
    summary(commands, run, whole),
    paragraph(explain.sentences(commands, run.spans)),
    if is_too_short { "" } else { timeline.draw(commands, run.spans, found) },
    phase_list(commands, found),
    if is_too_short { "" } else { savings.section(commands, run, found, plans) },
    stage_table(commands, whole),
    joint_table(whole),
  ]

  sections.filter(section => not section.is_empty()).join("\n")
}

// Every line but the first is indented.
fn paragraph(lines: [Text]) -> Text { "{lines.join("\n  ")}\n" }

// Says how long the run took, and names everything that didn't end in the usual way.
fn summary(commands: [Text], run: Run, whole: Span) -> Text {
  proved require run.outcomes.size == commands.size

  var text =
    "holdup ran {commands.size.with_noun("stage", "stages")} in {words.time(whole.length)}.\n"
  if run.interruption is some(signal) {
    text.add(
      "The run was INTERRUPTED by {outcome.signal_name(signal.number)}, so its output may be incomplete.\n"
    )
  }

  if run.suspended > 0s {
    text.add(
      "That leaves out {words.time(span.bounded(run.suspended.micros()))} for which it was suspended.\n"
    )
  }

  for index, ending in run.outcomes {
    if ending is :finished { continue }
    text.add("Stage {index + 1} ({words.program_name(commands[index])}) {ending.describe()}.\n")
  }

  if run.has_leftovers {
    text.add("Background processes outlived the stages, and are still connected.\n")
  }

  text
}

// A run with one phase has had its verdict already.
fn phase_list(commands: [Text], found: [Phase]) -> Text {
  proved require every phase in found { are_of(phase.spans, commands.size) }

  if found.size == 1 { return "" }
  var paragraphs = List<Text>()
  for index, phase in found {
    whole = span.total(phase.spans)
    times = "{words.time(whole.start)} to {words.time(whole.end())}"
    title = "Phase {index + 1}, {times}: {explain.activity(commands, phase)}"
    paragraphs.push(paragraph([title] + explain.sentences(commands, phase.spans)))
  }

  paragraphs.join("\n")
}

fn stage_table(commands: [Text], whole: Span) -> Text {
  proved require whole.stage_count == commands.size

  var rows: List<List<Text>> = [["Stage", "Holding up", "Starved", "Backed up", "CPU time"]]
  for index, tally in whole.stages {
    rows.push([
      "{index + 1} {words.shorten(commands[index], 32)}",
      percent(whole.blame_on(:stage(index)), whole.length),
      percent(tally.starved, whole.length),
      percent(tally.backed_up, whole.length),
      words.time(tally.cpu),
    ])
  }

  for party in whole.parties() {
    if party is :stage(_) or 200 * whole.blame_on(party) <= whole.length { continue }
    rows.push([explain.party_name(commands, party), percent(whole.blame_on(party), whole.length)])
  }

  words.table_of_numbers(rows)
}

fn joint_table(whole: Span) -> Text {
  if whole.joints.is_empty() { return "" }
  var rows: List<List<Text>> = [["Joint", "Passed", "Waiting for data", "Waiting for next stage"]]
  for index, tally in whole.joints {
    rows.push([
      "{index + 1} > {index + 2}",
      printf.format_size(tally.bytes, :decimal),
      words.time(tally.awaiting_data),
      words.time(tally.awaiting_room),
    ])
  }

  words.table_of_numbers(rows)
}
