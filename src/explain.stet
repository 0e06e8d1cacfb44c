// Puts a verdict into sentences.
must only panic explicitly

import ./meanwhile { while_blamed }
import ./phases { Phase }
import ./span { Party, Span, are_of, have_stage, is_party, length_of }
import ./verdict { Suspect }
import ./words { percent }

pub fn party_name(commands: [Text], party: Party) -> Text {
  proved require is_party(party, commands.size)

  match party {
    :stage(index) => "stage {index + 1} ({words.program_name(commands[index])})"
    :input => "the pipeline's input"
    :output => "the reader of the pipeline's output"
    :relay => "this profiler's own copying"
  }
}

// Says what the pipeline was doing in a phase.
pub fn activity(commands: [Text], phase: Phase) -> Text {
  proved require are_of(phase.spans, commands.size)

  if phase.gatherer() is some(stage) {
    return "{party_name(commands, :stage(stage))} is reading, and writes nothing"
  }

  main = phase.main_part()
  stage = main.step.stage
  name = party_name(commands, :stage(stage))
  if 2 * main.stages[stage].alive < main.length { return "{name} has ended" }
  if commands.size == 1 { return "{name} is running" }
  if stage == 0 {
    if not main.step.is_writing { return "{name} hasn't written yet" }
    is_flowing = main.joints.any(joint => joint.bytes > 0)
    return if is_flowing { "data is flowing" } else { "no data is flowing" }
  }

  "{name} has all its input, and {output_activity(main)}"
}

// Says what the step's stage was doing about its output.
fn output_activity(main: Span) -> Str {
  stage = main.step.stage
  is_blocked = 2 * (main.stages[stage].backed_up + main.stages[stage].overlapped) > main.length

  // The last stage has no joint after it, so it's only seen to write when it has to wait.
  output = main.joints.get(stage) else return if is_blocked { "is writing" } else { "is finishing" }
  if not main.step.is_writing and not is_blocked { return "isn't writing yet" }
  if output.was_written_to() { "is writing" } else { "has stopped writing" }
}

// Returns a headline about the spans, and then its supporting sentences.
pub fn sentences(commands: [Text], spans: [Span]) -> List<Text> {
  proved require are_of(spans, commands.size)

  found = verdict.judge(spans) else return ["Too short to judge."]
  length = length_of(spans)
  leader = found.leader
  label = if found.rivals.is_empty() { "Bottleneck" } else { "Close call" }
  var lines: List<Text> = [
    "{label}: {party_name(commands, leader.party)} held things up for {percent(leader.blamed, length)} of the time.",
  ]

  if leader.party is :stage(index) { lines.push(cause(spans, leader, index)) }
  for rival in found.rivals {
    name = party_name(commands, rival.party)
    lines.push(
      if rival.shares_blame(leader) {
        "But {name} held things up for {percent(rival.blamed, length)}."
      } else {
        "But {name} was busy for {percent(rival.busy, leader.blamed)} of that time too, so it may be nearly as slow."
      }
    )
  }

  // The joints say nothing about who waits for the relay, since it isn't keeping up with them.
  if leader.party is :relay { lines } else { lines + victims(commands, spans, leader) }
}

// Says what the stage was doing while it held things up.
fn cause(spans: [Span], leader: Suspect, stage: Size) -> Text {
  proved require have_stage(spans, stage)

  cpu = while_blamed(spans, leader.party, :stage(stage, :cpu))
  running = while_blamed(spans, leader.party, :stage(stage, :running))
  on_disk = while_blamed(spans, leader.party, :stage(stage, :on_disk))
  asleep = while_blamed(spans, leader.party, :stage(stage, :asleep))
  usage = "{percent(cpu, leader.blamed)} CPU"
  if 4 * cpu >= 3 * leader.blamed { return "It was computing, at {usage}." }
  if 2 * on_disk > leader.blamed { return "It was mostly waiting for a disk, at {usage}." }
  if 2 * asleep > leader.blamed { return "It was mostly asleep, at {usage}." }
  if 4 * running >= 3 * leader.blamed and 3 * cpu < 2 * running {
    return "It was competing for a processor, and got {usage}."
  }

  "It ran at {usage}."
}

// Names the stages that waited for the leader for a good part of its time.
fn victims(commands: [Text], spans: [Span], leader: Suspect) -> List<Text> {
  proved require are_of(spans, commands.size)

  var backed_up = List<Text>(), starved = List<Text>()
  for index in 0..commands.size {
    if leader.party == :stage(index) { continue }
    is_upstream = match leader.party {
      :stage(position) => index < position
      :input | :relay => false
      :output => true
    }

    waited = while_blamed(
      spans,
      leader.party,
      :stage(index, if is_upstream { :backed_up } else { :starved }),
    )
    if 3 * waited < leader.blamed { continue }
    edit names = if is_upstream { backed_up } else { starved }
    names.push(party_name(commands, :stage(index)))
  }

  var lines = List<Text>()
  if not backed_up.is_empty() { lines.push("Backed up behind it: {backed_up.join(", ")}.") }
  if not starved.is_empty() { lines.push("Starved by it: {starved.join(", ")}.") }
  lines
}
