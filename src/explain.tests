import ./hindsight
import ./progress { Step }
import ./examples { run_of, sampled_run_of, sort_run }

const commands: List<Text> = ["zcat reads.gz", "awk -f filter", "gzip"]

expect sentences(commands, run_of([(95, "><"), (5, "<<")])) == [
  "Bottleneck: stage 2 (awk) held things up for 95% of the time.",
  "It ran at 0% CPU.",
  "Backed up behind it: stage 1 (zcat).",
  "Starved by it: stage 3 (gzip).",
]

expect sentences(commands, run_of([(55, ">>"), (45, "<<")])) == [
  "Close call: stage 3 (gzip) held things up for 55% of the time.",
  "It ran at 0% CPU.",
  "But stage 1 (zcat) held things up for 45%.",
  "Backed up behind it: stage 1 (zcat), stage 2 (awk).",
]

expect sentences(commands, run_of([(1, "<<")])) == ["Too short to judge."]

expect sentences(commands, sampled_run_of([(19, "><", "RRr"), (1, "><", "wRr")]))[2]
  == "But stage 1 (zcat) was busy for 95% of that time too, so it may be nearly as slow."

fn cause_of(postures: Str, cpu_per_span: Int) -> Text {
  var spans = sampled_run_of([(10, "><", postures)])
  for edit span in spans { span.stages[1].cpu = cpu_per_span }
  sentences(commands, spans)[1]
}

expect cause_of("wRr", 190_000) == "It was computing, at 380% CPU."
expect cause_of("wRr", 20_000) == "It was competing for a processor, and got 40% CPU."
expect cause_of("wDr", 5_000) == "It was mostly waiting for a disk, at 10% CPU."
expect cause_of("wSr", 0) == "It was mostly asleep, at 0% CPU."

expect phases.divide(sort_run("<<", "x>")).map(phase => activity(["zcat", "sort", "gzip"], phase))
  == [
    "stage 2 (sort) is reading, and writes nothing",
    "stage 2 (sort) has all its input, and isn't writing yet",
    "stage 2 (sort) has all its input, and is writing",
  ]

expect title_of(Step { is_writing: true }, "<<", [0, 0]) == "no data is flowing"

type SpanCount = Int where 1 <= it <= 12
type FilterCount = Int where 0 <= it <= 2

// A stage that pauses and then writes, and the filters that pass its data on. All but the first of
// these stages are sorts.
data Section { pausing: SpanCount, writing: SpanCount, filters: FilterCount, is_backed_up: Bool }

type Sections = List<Section> where 1 <= it.size <= 4

// Returns the run, and what was happening in each of its spans.
fn narrated_run(sections: Sections) -> (List<Span>, List<Text>) {
  joint_count = sections.sum(section => 1 + section.filters)
  var spans = List<Span>(), happenings = List<Text>(), stage = 0
  for section in sections {
    reader = stage + 1 + section.filters
    subject = "stage {stage + 1} (x)"
    (pausing, writing) = if stage == 0 {
      ("{subject} hasn't written yet", copy "data is flowing")
    } else {
      (
        "{subject} has all its input, and isn't writing yet",
        "{subject} has all its input, and is writing",
      )
    }

    for _ in 0..section.pausing {
      examples.add_spans(edit spans, 1, "x".repeat(stage).pad_end(joint_count, '<'), "")
      spans[spans.size - 1].step = Step { stage }
      happenings.push(pausing)
    }

    // The write that ends the pause is counted in its last span.
    spans[spans.size - 1].joints[stage].bytes = 4096
    flows = "x".repeat(stage).pad_end(reader, if section.is_backed_up { '>' } else { '<' })
    for _ in 0..section.writing {
      examples.add_spans(edit spans, 1, flows.pad_end(joint_count, '<'), "")
      edit added = spans[spans.size - 1]
      added.step = Step { stage, is_writing: true }
      for edit joint in added.joints[stage..reader] { joint.bytes = 1_000_000 }
      happenings.push(
        if reader < joint_count {
          "stage {reader + 1} (x) is reading, and writes nothing"
        } else {
          writing
        }
      )
    }

    stage = reader
  }

  (spans, happenings)
}

test "a phase's title says what was happening for the longest part of it" (sections: Sections) {
  (spans, happenings) = narrated_run(sections)
  names = List<Text>.filled(spans[0].stages.size, "x")
  var start = 0
  for phase in phases.divide(spans) {
    during = happenings[start..start + phase.spans.size]
    expect activity(names, phase) == during.max_by(one => during.count(other => other == one))
    start += phase.spans.size
  }
}

// Returns the title of a phase in which each joint stays in one state, and passes so many bytes.
fn title_of(step: Step, flows: Str, bytes: [Int]) -> Text {
  var spans = run_of([(10, flows)])
  for edit span in spans { span.step = step }
  for joint, count in bytes { spans[0].joints[joint].bytes = count }
  activity(List<Text>.filled(flows.size + 1, "x"), phases.divide(spans)[0])
}

test "a sort's pause keeps its title, whatever the stages around it last did" {
  pause = "stage 3 (x) has all its input, and isn't writing yet"
  expect title_of(Step { stage: 2 }, "xx<<<", [0, 0, 0, 80, 0]) == pause  // A later one's header.
  expect title_of(Step { stage: 2 }, "xx<<<", [80, 0, 0, 0, 0]) == pause  // A head's last input.
}

test "a stage is said to be writing just while it writes, or waits to" {
  step = Step { stage: 1, is_writing: true }
  expect title_of(step, "x<", [0, 0]) == "stage 2 (x) has all its input, and has stopped writing"
  expect title_of(each(step, Step { stage: 1 }), "x>", [0, 0])
    == "stage 2 (x) has all its input, and is writing"
}

test "the last stage is writing while it waits for our own reader" {
  var spans = run_of([(10, "xx")])
  for edit span in spans {
    span.step = Step { stage: 2 }
    span.output_full = span.length
  }

  expect activity(commands, phases.divide(hindsight.revise(spans))[0])
    == "stage 3 (gzip) has all its input, and is writing"
}

test "a stage that computes while its output is blocked is still writing" {
  (flows, stage) = each(("x>", 1), ("xx", 2))
  var spans = sampled_run_of([(10, flows, "?WW"), (2, flows, "?ww")])
  for edit span in spans {
    span.step = Step { stage }
    span.output_full = span.length
    span.output_blocked = span.length
  }

  expect activity(commands, phases.divide(hindsight.revise(spans))[0]).ends_with("and is writing")
}

test "a sort that has closed its output, to write to a file, is still seen to be reading" {
  var spans = run_of([(10, "<x")])
  for edit span in spans {
    span.step = Step { stage: 2 }
    span.joints[0].bytes = 1000
  }

  expect activity(commands, phases.divide(spans)[0])
    == "stage 2 (awk) is reading, and writes nothing"
}

test "a stage isn't reading just because its pipe has filled" {
  expect title_of(Step { is_writing: true }, "><", [60_000, 0]) == "data is flowing"
}
