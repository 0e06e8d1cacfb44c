# Reviews

## 2027-01-07, at 3e04c87
Two bugs were found: one in the blame, and a small one in `--report`.

**What was tried.** Pipelines of gzip, sort, xz, bzip2, zstd and xargs, and stages with a known pace,
from a trickle to 600 MB. A slow input, a slow reader, and holdup piped into itself. A run of over
four minutes, whose memory leveled off at about 4.5 MB, and one of 301 stages. Ctrl-C, Ctrl-Z, Ctrl-\
and a hangup on a terminal, nohup, closed streams, low ulimits, and what a stage inherits. For
`--report`: odd and long names, links, pipes, terminals, a folder that's moved or removed, a save
that fails, and eight runs that save to one file. Not tried: a file that's mounted by itself, or a
user other than root.

### Bug 1. A slow stage after a filter such as grep is called starved, and its feeder gets the blame
    holdup 'for i in $(seq 300); do sleep 0.014; printf "%099d\n" $i; done' \
      'grep 0' 'while read l; do sleep 0.02; echo $l; done' > /dev/null

**Right answer:** stage 3 is the bottleneck, for about 90% of the time. It gets its first lines after
0.65 s of a 7.1 s run, and always has more waiting from then on. In a shell, an instant stage 1 saves
0.65 s, and an instant stage 3 saves 2.45 s. SPEC.md wants the blame on the real cause, and NOTES.md
says that "a stage that falls behind on a trickle of data is blamed though its pipe never filled".

**What it did,** in 8 of 10 runs on an idle machine (the other two were right):

    Close call: stage 1 (for) held things up for 66% of the time.
      It was mostly asleep, at 10% CPU.
      But stage 3 (while) was busy for 85% of that time too, so it may be nearly as slow.
      Starved by it: stage 2 (grep), stage 3 (while).

With `grep --line-buffered 0`, all 10 runs blame stage 3. It also happens with `cut` as the filter,
and with a last stage that computes. One that used 18.0 s of processor time on a single thread, in a
run of 18.4 s, was shown as 92% starved. Where the lines come every 15 ms and take 20 ms each, and
there are 200, the first phase isn't even a close call. It says "Bottleneck: stage 1 … 100%".

### Bug 2. `--report` naming the pipe that's holdup's own input hangs the run, or loses the report
    echo hi | holdup --report /dev/stdin cat 'wc -l'

**Right answer:** exit with 2 and name `--report`, before any stage starts, as it does for /dev/stdout
on a pipe, and for /dev/stdin on a file. The ticket asks that of a file that can't be used. Nor may
it hang, by rule 3 of NOTES.md.

**What it did:** it printed nothing, and was still running when it was stopped after 10 s. No report
came then either. `holdup --report f cat < f` hangs too, where f is a named pipe. With `head -n 1` in
place of `cat`, it exits with 0, and the report is neither printed nor saved where anyone can read it.

### For the owner to decide
Each of these was seen, and follows the ticket, README.md or NOTES.md, but could hurt a user.
- **A slip in `--report` destroys reads or results, with exit code 0.** `holdup --report r.gz
  'gzip -dc r.gz' 'wc -l'` replaces the reads with the report. So does `--report in cat < in`, and
  `--report o.gz 'seq 1000' 'gzip > o.gz'` replaces the result. Should holdup refuse its own input,
  or spare a file that changed during the run or isn't an earlier report?
- **An old report outlives a run that gives none.** After a relay was killed, holdup exited with 125
  and the file still held its earlier text. A report has no date to give that away.
- **A forecast can be half the real saving when a backlog fits in the pipes.** With 200 short lines
  that come every 10 ms and take 20 ms each, "twice as fast" for the reader is forecast to save 0.99 s
  of 4.02 s. It really saves 1.98 s. That follows the rule, but isn't among README.md's limits.
- **A stage that sleeps between tries at its input hides nearly all of a saving.** Behind a feeder
  that alone set the pace of a 2.2 s run, one made the verdict a close call, and an instant feeder
  was forecast to save 0.03 s. README.md says only that this hides "some of the saving".
- **An early quit on a small input isn't reported,** as in `holdup 'seq 5000' 'sleep 1; head -n 1'`,
  though SPEC.md says that it must be.
- **A report pipe that's never read holds holdup until SIGKILL.** With 401 stages, so that the report
  overfills the pipe, SIGTERM and SIGINT did nothing.

## 2027-01-07, at 66d74ed
Five more bugs were found: three in the blame or the forecasts, a hang, and a wrong processor time.
The code hasn't changed since the review above, so its two bugs are still open.

**What was tried.** Two runs of 20 minutes, beside short runs of the same pipelines. Stages in Python,
Node, Go and Java, and ones that call a server. Named pipes at both ends and between stages, `>(…)`,
`timeout`, two sorts in a row, and a sort as the first or last stage. Early quits behind a source
that goes quiet. Nothing was wrong with commands, variables or file names that aren't UTF-8, empty
stages, an ignored SIGCHLD, blocked signals or a full nonblocking standard error. The bytes matched
in 400 repeats of two round trips.

### Bug 1. A stage that waits for its server with curl, or with a timeout, is called starved
With any server on port 8765 that takes 140 ms to answer:

    holdup 'for i in $(seq 40); do sleep 0.1; echo $i; done' \
      'while read l; do curl -s http://127.0.0.1:8765/140; done' > /dev/null

**Right answer:** stage 2 is the bottleneck throughout. In a shell the run takes 6.30 s, and 6.21 s
with an instant stage 1. README.md says that the time for which a stage waits for its server, "by
splice or in any other way", is its own, and that it counts as work in a forecast.

**What it did,** in 6 of 6 runs: "Bottleneck: stage 1 (for) held things up for 65% of the time", with
stage 2 "starved by it". An instant stage 1 was forecast to save about 3.7 s, and really saves 0.1 s.

A Python stage that calls `urlopen(url, timeout=30)` for each line is misjudged in the same way, and
is judged rightly without `timeout`. Nor does it take a trickle. With 100 lines of 64 kB, one every
50 ms, and a server that takes 44 ms, 4 of 4 runs gave a clear "Bottleneck: stage 1 … 99%" and
forecast 4.6 to 4.9 s saved of 5.3 s. The real saving is 0.4 s. Without `timeout` it's a close call,
as rule 11 asks, with 0.28 s saved.

### Bug 2. The forecasts go wrong as a run gets long, where stages take turns
A sort that spills to disk takes turns with its feeder. Here r.bz2 is 43 MB of reads, as 20 copies of
20,000 lines:

    holdup 'bzip2 -dc $(yes r.bz2 | head -n 400)' 'sort -u -k2,2 -S20M --parallel=1' 'wc -l'

**Right answer:** an instant sort saves about a quarter of the run, or 5 minutes of 20m12s. The
report itself has bzip2 blocked for 4m52s, and using 15m11s of processor time. With 4 copies in place
of 400, a shell saves 25%, and holdup forecasts 23%. README.md's rule only counts what another stage
worked *meanwhile*, and its limit for stages that take turns is that they save less, not more.

**What it did:** it forecast 1m25s, which is 7%. It also said that bzip2 held things up "at 76% CPU",
where the short run says 97%. SPEC.md's runs take all afternoon, so this is the usual length. Each
long run was made once. This one needs no data, and little processor time:

    holdup "for i in \$(seq $n); do sleep 0.3; head -c 1000000 /dev/zero; done" \
      "for i in \$(seq $n); do head -c 500000; sleep 0.2; head -c 500000; done" > /dev/null

| Instant saves | In a shell, n=20 | Forecast, n=20 (10 s) | Forecast, n=2400 (20 minutes) |
|-|-|-|-|
| stage 1 | 60% | 55% | 36% |
| stage 2 | 40% | 36% | 17% |

### Bug 3. An idle xz is blamed for a slow input or reader, if that's a named pipe
    mkfifo f
    for i in $(seq 30); do sleep 0.1; seq 4000; done > f &
    holdup 'xz -0' 'wc -c' < f

**Right answer:** the pipeline's input is the bottleneck, by rule 4. That's what holdup says with `|`
in place of the named pipe, or with `cat` or `zstd` in place of `xz`.

**What it did,** in 5 of 5 runs: "Bottleneck: stage 1 (xz) held things up for 100% of the time. It ran
at 0% CPU", and an instant xz was forecast to save the whole 3.14 s. A Node stage gets the same, and
so does a last stage `xz -dc` that writes to a named pipe with a slow reader. Two first stages are
blamed for 100% even behind a slow `|`: bash's `while read -t 60 l; do echo $l; done`, which is
innocent without `-t 60`, and a Perl loop that calls `select` before each read.

### Bug 4. A pipeline that ends in a shell hangs, after an early quit behind a quiet source
    seq 20000 > log
    holdup 'tail -n +1 -f log' cat 'sleep 1; head -n 1'

**Right answer:** it ends after a second, as it does in sh every time. Rule 3 says that a pipeline
that would end in the shell ends here too, and SPEC.md that an early quit mustn't hang the others.

**What it did:** it printed `1`, and was still running when it was stopped after 60 s. It hung in
every try with logs of 73 to 157 kB, and in some at 187 kB, all of which end in sh. At 229 kB it
ends. It also hangs with `grep --line-buffered .` in the middle. With `python3 -c "print(input())"` as
the last stage, and no sleep, it hung in 10 of 10 runs, and sh in none.

### Bug 5. A stage that computes in `>(…)` is said to use almost no processor
    holdup --shell bash 'seq 1000000' 'tee >(sort | xz -T1 > s.xz)' 'wc -l'

**Right answer:** stage 2 was computing, at about 100% CPU, and used about 3.6 s. The run waits for
that sort and xz, and the report blames stage 2 for their time. It does count them while tee lasts.

**What it did,** in 3 of 3 runs: it blamed stage 2 for 99% or more of 3.5 s, but said "It ran at 9%
CPU" (or 8%), with a CPU time of 0.3 s. On 6 MB of reads it said 0% and 0.02 s, for 6 s of computing.

### For the owner to decide
Each of these was seen, and follows README.md or NOTES.md, but could hurt a user.
- **A Node, Go or `multiprocessing` stage that only just keeps up makes no close call.** One that
  computes for 46 ms on a line that comes every 50 ms leaves a clear "Bottleneck: stage 1". For Node,
  an instant feeder was forecast to save 4.1 s of 5.3 s, and really saves 0.5 s. Java and plain Python
  get the close call. README.md has this limit under stages that compute while they read, where the
  author of a plain Node loop wouldn't look.
- **A `cat |` inside a stage moves the blame to its feeder.** On bug 1's trickle, the Python stage
  without `timeout` gets 100% of the blame, but as `'cat | python3 ask.py'` it gets 36%. README.md
  says that work which uses no processor isn't seen while the stage also reads.
- **A stage that's backed up on a named pipe counts as busy.** In `'bzip2 -dc r.bz2'
  'tee f > /dev/null' 'xz -1 -T1 < f'`, tee used 0.13 s of 6 s, and "may be nearly as slow" as xz.
- **Stopping holdup alone counts as a suspension.** After `kill -STOP` and `kill -CONT` 3 s apart, a
  run whose stages went on for 5.1 s was reported as 2.09 s.
