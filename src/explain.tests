import ./examples { run_of }

const commands: List<Text> = ["zcat reads.gz", "awk -f filter", "gzip"]

expect sentences(commands, run_of([(95, "><"), (5, "<<")])) == [
  "Bottleneck: stage 2 (awk) held things up for 95% of the time.",
  "Backed up behind it: stage 1 (zcat).",
  "Starved by it: stage 3 (gzip).",
]

expect sentences(commands, run_of([(55, ">>"), (45, "<<")])) == [
  "Close call: stage 3 (gzip) held things up for 55% of the time.",
  "But stage 1 (zcat) did so for 45%.",
  "Backed up behind it: stage 1 (zcat), stage 2 (awk).",
]

expect sentences(commands, run_of([(1, "<<")])) == ["Too short to judge."]
