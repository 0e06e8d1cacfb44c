import ./examples { sampled_run_of }
import ./span { Span }

const commands: List<Text> = ["gzip -dc r.gz", "zstd -5"]

fn lines_for(spans: [Span]) -> List<Text> {
  run = Run {
    spans,
    suspended: 0s,
    outcomes: [:finished, :finished],
    parallelism: [1, 1],
    has_leftovers: false,
    interruption: none,
  }

  section(commands, run, phases.divide(spans)).lines().map(line => copy line)
}

expect lines_for(sampled_run_of([(40, "<", "RR"), (60, "<", "Rr")])) == [
  "If faster  Twice as fast saves  Instant saves  Bottleneck then",
  "1 gzip                   2.50s          3.00s   stage 2 (zstd)",
  "2 zstd                   0.00s          0.00s   stage 1 (gzip)",
]

expect lines_for(sampled_run_of([(100, "<", "RR")]))[1..] == [
  "1 gzip                   0.00s          0.00s   stage 2 (zstd)",
  "2 zstd                   0.00s          0.00s   stage 1 (gzip)",
]

test "nobody is the bottleneck if no time is left" {
  (cpu, ending) = each((0, " -"), (9_999, " -"), (10_000, " stage 2 (zstd)"))
  var spans = sampled_run_of([(100, "<", "Rr")])
  spans[0].add_cpu(1, cpu)
  expect lines_for(spans)[1].ends_with(ending)
}

test "the table says if what's left is a close call" {
  var spans = sampled_run_of([(40, "<", "RR"), (60, "<", "Rr")])
  for edit span in spans[..38] { span.output_blocked = span.length }
  expect lines_for(spans)[1].ends_with(" 3.00s       close call")
}
