import ./blame { Flow }
import ./examples { span_of }
import ./posture { Sighting }
import ./progress { Step }
import ./span { Snapshot, StageTally }

data Pass { is_running: [Bool; 3], sightings: [Sighting; 3], flows: [Flow; 2], elapsed: u16 }

fn measured(tally: StageTally) -> StageTally {
  StageTally {
    ..tally,
    running: tally.running - tally.inferred,
    starved: 0,
    backed_up: 0,
    inferred: 0,
    overlapped: 0,
  }
}

test "a coarse history adds up to the same as one long span" (passes: List<Pass>) {
  var history = History.new(stage_count: 3, detail: 3), whole = Span(0, 3)
  var recorded: List<Span> = [whole]
  history.push(whole)
  for pass in passes {
    snapshot = Snapshot {
      is_running: copy pass.is_running[..],
      sightings: copy pass.sightings[..],
      flows: copy pass.flows[..],
    }

    var next = Span(whole.end(), 3)
    next.record(snapshot, Int(pass.elapsed) + 1)
    whole.record(snapshot, Int(pass.elapsed) + 1)
    recorded.push(next)
    history.push(next)
  }

  expect history.spans.size < 6
  expect span.total(merged(recorded, longest: 100_000)) == whole

  // Settling corrects the blame and the times that follow it, and leaves what was measured.
  kept = span.total(history.spans)
  expect kept.length == whole.length and kept.joints == whole.joints
  expect kept.stages.map(tally => measured(tally)) == whole.stages.map(tally => measured(tally))
  expect whole.blame.values().sum() == whole.length
}

test "a whole afternoon is kept in a bounded number of even spans" {
  var history = History.new(stage_count: 1, detail: 100)
  for index in 0..20_000 {
    history.push(span_of(index * 1_000_000, 1_000_000, stage_count: 1))
    expect history.spans.size < 200
  }

  expect history.spans.all(kept => kept.length <= 2 * 200_000_000)
}

test "wherever a run ends, its last spans are as they were recorded" {
  var history = History.new(stage_count: 1, detail: 20)
  for index in 0..1000 {
    history.push(span_of(index * 1000, 1000, stage_count: 1))
    expect history.spans.last_items(4).all(kept => kept.length == 1000)
  }
}

test "however long the run, a short step keeps its own span" {
  var history = History.new(stage_count: 2, detail: 10)
  for index in 0..1000 {
    step = Step { stage: if index < 500 { 0 } else { 1 }, is_writing: index != 500 }
    history.push(span_of(index * 1000, 1000, stage_count: 2, step))
  }

  expect history.spans.filter(kept => not kept.step.is_writing).map(kept => kept.length) == [1000]
}
