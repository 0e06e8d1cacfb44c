import ./examples { run_of, sort_run }

fn drawing(commands: [Text], spans: [Span]) -> List<Text> {
  lines = draw(commands, spans, phases.divide(spans), width: 20).lines()
  lines[..lines.size - 1].map(line => copy line)
}

expect drawing(["zcat", "sort", "gzip"], sort_run("<<", "x>")) == [
  "Timeline  0              5.00s",
  "Phase     |1      |2  |3",
  "1 zcat    ########",
  "2 sort    ........####========",
  "3 gzip    ............########",
]

test "shared blame is drawn as partial, and an end only gets a row if it's blamed" {
  var spans = [span.total(run_of([(10, "<"), (10, ">")]))]
  spans[0].move_blame(:stage(1), :output, 500_000)
  expect drawing(["zcat", "gzip"], spans) == [
    "Timeline  0              1.00s",
    "1 zcat    ++++++++++++++++++++",
    "2 gzip    ....................",
    "Output    ++++++++++++++++++++",
  ]
}
