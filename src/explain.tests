import ./progress { Step }
import ./examples { run_of, sampled_run_of, sort_run }

const commands: List<Text> = ["zcat reads.gz", "awk -f filter", "gzip"]

expect sentences(commands, run_of([(95, "><"), (5, "<<")])) == [
  "Bottleneck: stage 2 (awk) held things up for 95% of the time.",
  "It ran at 0% CPU.",
  "Backed up behind it: stage 1 (zcat).",
  "Starved by it: stage 3 (gzip).",
]

expect sentences(commands, run_of([(55, ">>"), (45, "<<")])) == [
  "Close call: stage 3 (gzip) held things up for 55% of the time.",
  "It ran at 0% CPU.",
  "But stage 1 (zcat) held things up for 45%.",
  "Backed up behind it: stage 1 (zcat), stage 2 (awk).",
]

expect sentences(commands, run_of([(1, "<<")])) == ["Too short to judge."]

expect sentences(commands, sampled_run_of([(19, "><", "RRr"), (1, "><", "wRr")]))[2]
  == "But stage 1 (zcat) was busy for 95% of that time too, so it may be nearly as slow."

fn cause_of(postures: Str, cpu_per_span: Int) -> Text {
  var spans = sampled_run_of([(10, "><", postures)])
  for edit span in spans { span.stages[1].cpu = cpu_per_span }
  sentences(commands, spans)[1]
}

expect cause_of("wRr", 190_000) == "It was computing, at 380% CPU."
expect cause_of("wRr", 20_000) == "It was competing for a processor, and got 40% CPU."
expect cause_of("wDr", 5_000) == "It was mostly waiting for a disk, at 10% CPU."
expect cause_of("wSr", 0) == "It was mostly asleep, at 0% CPU."

expect phases.divide(sort_run("<<", "x>")).map(phase => activity(["zcat", "sort", "gzip"], phase))
  == [
    "stage 2 (sort) is reading, and writes nothing",
    "stage 2 (sort) has all its input, and isn't writing yet",
    "stage 2 (sort) has all its input, and is writing",
  ]

expect activity(commands, Phase { step: Step { is_writing: true }, spans: run_of([(10, "<<")]) })
  == "no data is flowing"
