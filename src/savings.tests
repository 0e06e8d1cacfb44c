import ./examples { sampled_run_of }

const commands: List<Text> = ["gzip -dc r.gz", "zstd -5"]

fn lines_for(spans: [Span], plans: [Str] = []) -> List<Text> {
  run = Run {
    spans,
    suspended: 0s,
    outcomes: [:finished, :finished],
    parallelism: [1, 1],
    has_leftovers: false,
    interruption: none,
  }

  section(commands, run, phases.divide(spans), plans.map(typed => plan.parse(typed, 2)))
    .lines()
    .map(line => copy line)
}

expect lines_for(sampled_run_of([(40, "<", "RR"), (60, "<", "Rr")])) == [
  "If faster  Twice as fast saves  Instant saves  Bottleneck then",
  "1 gzip                   2.50s          3.00s   stage 2 (zstd)",
  "2 zstd                   0.00s          0.00s   stage 1 (gzip)",
]

expect lines_for(sampled_run_of([(100, "<", "RR")]))[1..] == [
  "1 gzip                   0.00s          0.00s   stage 2 (zstd)",
  "2 zstd                   0.00s          0.00s   stage 1 (gzip)",
  "With 1=2,2=2: about 50% saved, and then it's a close call: stage 1 (gzip), stage 2 (zstd).",
  "  The run would take 2.50s in place of 5.00s.",
]

test "nobody is the bottleneck if no time is left" {
  (cpu, ending) = each((0, " -"), (9_999, " -"), (10_000, " stage 2 (zstd)"))
  var spans = sampled_run_of([(100, "<", "Rr")])
  spans[0].add_cpu(1, cpu)
  expect lines_for(spans)[1].ends_with(ending)
}

test "the table says if what's left is a close call" {
  var spans = sampled_run_of([(40, "<", "RR"), (60, "<", "Rr")])
  for edit span in spans[..38] { span.output_blocked = span.length }
  expect lines_for(spans)[1].ends_with(" 3.00s       close call")
}

test "each plan gets two lines, in the order given and as it was typed" {
  spans = sampled_run_of([(40, "<", "RR"), (60, "<", "Rr")])
  expect lines_for(spans, ["2=9,1=2.0", "1=10", "2=1000", "1=2.5"])[3..] == [
    "With 2=9,1=2.0: about 50% saved, and then stage 1 (gzip) is the bottleneck.",
    "  The run would take 2.50s in place of 5.00s.",
    "With 1=10: about 60% saved, and then stage 2 (zstd) is the bottleneck.",
    "  The run would take 2.00s in place of 5.00s.",
    "With 2=1000: about 0% saved, and then stage 1 (gzip) is the bottleneck.",
    "  The run would take 5.00s in place of 5.00s.",
    "With 1=2.5: about 60% saved, and then it's a close call: stage 1 (gzip), stage 2 (zstd).",
    "  The run would take 2.00s in place of 5.00s.",
  ]
}

test "four times as fast saves about 80%, whatever the run's length" (extra: u16) {
  spans = [examples.span_of(0, 200_000 + Int(extra), 2)]
  expect lines_for(spans, ["1=4"])[3].starts_with("With 1=4: about 80% saved,")
}

test "a close call lists its stages in order, before any other party" {
  var spans = sampled_run_of([(40, ">", "RR"), (60, ">", "wR")])
  for edit span in spans[..42] { span.output_blocked = span.length }
  expect lines_for(spans, ["2=2.5"])[3].ends_with(
    "it's a close call: stage 1 (gzip), stage 2 (zstd), the reader of the pipeline's output."
  )
}

fn plans_in(lines: [Text]) -> List<Text> {
  lines.filter_map(line => line.strip_prefix("With ").map(rest => copy rest.cut(':').0))
}

test "a close call between stages gets one more plan, last, with the stages in order" {
  spans = sampled_run_of([(100, ">", "RR")])
  expect plans_in(lines_for(spans, ["2=3", "1=2,2=2"])) == ["2=3", "1=2,2=2", "1=2,2=2"]
}

test "a close call with only one stage in it gets no more plans" {
  var spans = sampled_run_of([(100, "<", "Rr")])
  for edit span in spans { span.output_blocked = span.length }
  expect verdict.judge(spans)?.parties() == [:stage(0), :output]
  expect plans_in(lines_for(spans)).is_empty()
}

test "a close call in just one phase gets no more plans" {
  spans = sampled_run_of([(100, "<", "Rr"), (20, ">", "RR")])
  expect phases.divide(spans).size == 2 and plans_in(lines_for(spans)).is_empty()
}
