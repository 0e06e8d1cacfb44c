# Reviews

## 2027-01-07, at 3e04c87
Two bugs were found: one in the blame, and a small one in `--report`.

**What was tried.** Pipelines of gzip, sort, xz, bzip2, zstd and xargs, and stages with a known pace,
from a trickle to 600 MB. A slow input, a slow reader, and holdup piped into itself. A run of over
four minutes, whose memory leveled off at about 4.5 MB, and one of 301 stages. Ctrl-C, Ctrl-Z, Ctrl-\
and a hangup on a terminal, nohup, closed streams, low ulimits, and what a stage inherits. For
`--report`: odd and long names, links, pipes, terminals, a folder that's moved or removed, a save
that fails, and eight runs that save to one file. Not tried: a file that's mounted by itself, or a
user other than root.

### Bug 1. A slow stage after a filter such as grep is called starved, and its feeder gets the blame
    holdup 'for i in $(seq 300); do sleep 0.014; printf "%099d\n" $i; done' \
      'grep 0' 'while read l; do sleep 0.02; echo $l; done' > /dev/null

**Right answer:** stage 3 is the bottleneck, for about 90% of the time. It gets its first lines after
0.65 s of a 7.1 s run, and always has more waiting from then on. In a shell, an instant stage 1 saves
0.65 s, and an instant stage 3 saves 2.45 s. SPEC.md wants the blame on the real cause, and NOTES.md
says that "a stage that falls behind on a trickle of data is blamed though its pipe never filled".

**What it did,** in 8 of 10 runs on an idle machine (the other two were right):

    Close call: stage 1 (for) held things up for 66% of the time.
      It was mostly asleep, at 10% CPU.
      But stage 3 (while) was busy for 85% of that time too, so it may be nearly as slow.
      Starved by it: stage 2 (grep), stage 3 (while).

With `grep --line-buffered 0`, all 10 runs blame stage 3. It also happens with `cut` as the filter,
and with a last stage that computes. One that used 18.0 s of processor time on a single thread, in a
run of 18.4 s, was shown as 92% starved. Where the lines come every 15 ms and take 20 ms each, and
there are 200, the first phase isn't even a close call. It says "Bottleneck: stage 1 … 100%".

### Bug 2. `--report` naming the pipe that's holdup's own input hangs the run, or loses the report
    echo hi | holdup --report /dev/stdin cat 'wc -l'

**Right answer:** exit with 2 and name `--report`, before any stage starts, as it does for /dev/stdout
on a pipe, and for /dev/stdin on a file. The ticket asks that of a file that can't be used. Nor may
it hang, by rule 3 of NOTES.md.

**What it did:** it printed nothing, and was still running when it was stopped after 10 s. No report
came then either. `holdup --report f cat < f` hangs too, where f is a named pipe. With `head -n 1` in
place of `cat`, it exits with 0, and the report is neither printed nor saved where anyone can read it.

### For the owner to decide
Each of these was seen, and follows the ticket, README.md or NOTES.md, but could hurt a user.
- **A slip in `--report` destroys reads or results, with exit code 0.** `holdup --report r.gz
  'gzip -dc r.gz' 'wc -l'` replaces the reads with the report. So does `--report in cat < in`, and
  `--report o.gz 'seq 1000' 'gzip > o.gz'` replaces the result. Should holdup refuse its own input,
  or spare a file that changed during the run or isn't an earlier report?
- **An old report outlives a run that gives none.** After a relay was killed, holdup exited with 125
  and the file still held its earlier text. A report has no date to give that away.
- **A forecast can be half the real saving when a backlog fits in the pipes.** With 200 short lines
  that come every 10 ms and take 20 ms each, "twice as fast" for the reader is forecast to save 0.99 s
  of 4.02 s. It really saves 1.98 s. That follows the rule, but isn't among README.md's limits.
- **A stage that sleeps between tries at its input hides nearly all of a saving.** Behind a feeder
  that alone set the pace of a 2.2 s run, one made the verdict a close call, and an instant feeder
  was forecast to save 0.03 s. README.md says only that this hides "some of the saving".
- **An early quit on a small input isn't reported,** as in `holdup 'seq 5000' 'sleep 1; head -n 1'`,
  though SPEC.md says that it must be.
- **A report pipe that's never read holds holdup until SIGKILL.** With 401 stages, so that the report
  overfills the pipe, SIGTERM and SIGINT did nothing.
