import unix
import ./examples { AnyRun }
import ./hindsight
import ./outcome { Outcome }
import ./plan

// How a run ended, and what happened to it on the way.
data Ending {
  outcomes: [Outcome; 4],
  suspended_ms: u32?,
  has_leftovers: Bool,
  interruption: unix.SignalKind?,
}

fn ended(drawn: AnyRun, ending: Ending) -> Run {
  Run {
    spans: hindsight.revise(drawn.spans()),
    suspended: Duration.from_ms(ending.suspended_ms else 0),
    outcomes: copy ending.outcomes[..drawn.stage_count],
    parallelism: List.filled(drawn.stage_count, 2),
    has_leftovers: ending.has_leftovers,
    interruption: ending.interruption,
  }
}

test "any run gets a whole report" (drawn: AnyRun, ending: Ending, commands: [Text; 4]) {
  run = ended(drawn, ending)
  plans = [plan.parse("{drawn.stage_count}=2.5", drawn.stage_count)]
  text = render(commands[..drawn.stage_count], run, plans)
  lines = text.lines()
  notes = run.outcomes.count(outcome => outcome is not :finished)
    + [run.suspended > 0s, run.has_leftovers, run.interruption is not none].count(has => has)
  headline = lines[notes + 2]
  expect ["Bottleneck: ", "Close call: ", "Too short"].any(label => headline.starts_with(label))
  count = drawn.stage_count
  expect lines.any(line => line.starts_with("With {count}=2.5: about "))
    == not headline.starts_with("Too short")
  expect lines.any(line => line.starts_with("Stage "))
  expect count == 1 or lines[lines.size - 1].starts_with("{count - 1} > {count} ")
}

test "a report opens with all that went wrong, and nothing else" (drawn: AnyRun, ending: Ending) {
  run = ended(drawn, ending)
  text = render(List<Text>.filled(drawn.stage_count, "x"), run, [])
  (opening, _) = text.cut_text("\n\n")
  expect opening.contains("The run was INTERRUPTED by SIG") == (run.interruption is not none)
  expect opening.contains("for which it was suspended") == (run.suspended > 0s)
  expect opening.contains("Background processes outlived") == run.has_leftovers
  for index, outcome in run.outcomes {
    name = "Stage {index + 1} (x) "
    match outcome {
      :finished => expect not opening.contains(name)
      :quit_early => expect opening.contains("{name}quit before its input ended.")
      :cut_off => expect opening.contains("{name}was cut off when its reader quit.")
      :failed(failure) => match failure.status {
        :exited(code) => expect opening.contains("{name}FAILED with exit code {code}.")
        :killed(_) => expect opening.contains("{name}FAILED, killed by ")
      }
    }
  }
}

test "forecasts come before the table of stages, and say if the run was cut short" (
  drawn: AnyRun,
  ending: Ending,
) {
  run = ended(drawn, ending)
  text = render(List<Text>.filled(drawn.stage_count, "x"), run, [])
  sections = text.split_text("\n\n").list()
  at = sections.find_where(section => section.starts_with("If faster "))
  expect (at is none) == (span.length_of(run.spans) < 200_000)
  is_partial = run.interruption is not none or run.outcomes.any(outcome => outcome is :failed(_))
  expect text.contains("\nThe forecasts cover only the part that ran.\n\nStage ")
    == (at is not none and is_partial)
  if at is some(index) { expect sections[index + 1].starts_with("Stage ") }
}
