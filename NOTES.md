# Notes

## Rules that must always hold
Where a rule says that it's limited, the cases that it doesn't cover are under "Limits" in README.md.

1. My output is byte for byte what the plain pipeline would have produced.
2. Whatever the stages and the reader of my output do, a run that ends gives its report, which names
   each stage that failed or quit early. The exit code is that of the last stage that failed, so a
   failure never exits with 0. This is limited for an early quit on a small input, and for a report
   pipe that's never read.
3. A pipeline that would end in my shell ends here too, with the same output, however its stages
   move their data. A stage that would have carried on there still gets to finish, even after a
   failure: the neighbors just see the end of their input, or SIGPIPE. This is limited after an early
   quit, above all for a program that ignores SIGPIPE.
4. Blame lands on the real cause. A stage that's only backed up or starved isn't blamed, however it
   waits, and even if it keeps a pipe locked meanwhile. Nor is a feeder or a reader that easily keeps
   up, or an input that's always ready. A slow stage that always has input waiting isn't called
   starved. This is limited where a stage's work or its wait can't be told from outside, as with some
   polls and named pipes.
5. A stage that reads everything before it writes has its phases judged separately, and a phase's
   title says what was happening during it.
6. When the evidence is close, as it is for two stages that are about equally slow, the report says
   so. This is limited for a stage that only just keeps up while it reads ahead.
7. Profiling all afternoon takes no more memory than profiling for a few minutes.
8. Time is only left out of the report if the run really was suspended. This is limited when holdup
   alone is stopped.
9. A forecast never saves less than nothing, nor more than the time for which the faster stages held
   things up. Making any stage faster still never saves less.
10. A steady pipeline's forecasts are the same shares of the run, within five points, however long
    it lasts. This is limited for the few whose blame is corrected differently once it's merged.
11. A saved report holds the report and nothing else: no message from a stage, and nothing left from
    an earlier run.
12. A command line that's refused leaves the report's file as it was. A file that can't be used is
    refused before any stage starts, so the report never replaces holdup's own input. This is limited
    for a file that a stage or a feeder opens by its name.

## Other rules that a user would notice
- The first stage reads our own input, and the last writes our own output, with no relay. All the
  stages share our standard error.
- A stage has "quit before its input ended" if it stops reading while its joint is still open.
- When the reader of our own output quits, the last stage dies of SIGPIPE and we exit with 141.
- We wait for every stage, as a shell does, but not for what they leave in the background. If such
  processes still use a joint, its relay is left running for them, and the report says so.
- Our input and our output each have a lookout if they're pipes. Lookouts and relays are copies of
  holdup, which `ps` shows as /proc/self/exe. They ignore the signals that stop a run, and end when
  we do.
- At SIGINT, SIGTERM, SIGHUP or SIGQUIT the stages get half a second to end, then that signal, and
  five seconds later SIGKILL. We then report, and end by the same signal. That's so even while the
  stages are still being started. It goes for every process that a sample has found in a stage, even
  one in the background, or one whose parent has since ended.
- Another Ctrl-C in those five seconds brings the SIGKILL forward, and other signals are dropped. If
  a stage outlasts SIGKILL, as under sudo, a further signal ends us in ten seconds, with no report.
- A suspension of over two seconds, as by Ctrl-Z, is left out of the times. It's known by its
  SIGCONT. A freeze sends none, so that's only left out if it comes while we wait between samples.
- A phase ends when a stage has been given all its input, when it first writes after that, or when
  the blame moves and stays. One that would be shorter than 0.2 s or 1% of the run joins a neighbor.
  The title is then that of the longest part.
- The table of joints has the waits as they were timed. The blame may differ from them, since a
  stage that falls behind on a trickle of data is blamed though its pipe never filled, and so is
  a slow one that computes while it reads or writes. The timeline, the phases and the table of
  stages follow the blame.
- On a trickle, a stage has fallen behind if it works without a break until its pipe has been full,
  or its input has ended, for 75 ms. One odd sample in a second isn't a break, and nor is a write.
  If it's stopped or quits before then, it isn't called starved.
- A stage that waits for both its neighbors counts as starved if the blame is before it, and as
  backed up if it's after it.
- A feeder keeps the blame for the first batch, since its reader has nothing to work on until then.
  In the same way, a reader keeps the blame for the last batch.
- The last stage "is writing" only while it waits for the reader of our output. Otherwise, once it
  has all its input, it "is finishing".
- A joint that waits for a pipe's lock is waiting for the stage that holds it, just as it would for
  data or room.
- A stage that's blocked in splice, tee or sendfile waits for just one of its two streams. If that's
  a server, the wait is the stage's own. If it's the lock of our input or output, it's that end's.
  But a lone stage that splices our input straight to our output may keep the blame for their locks,
  since /proc doesn't always say which one it's waiting for.
- If our input isn't an unnamed pipe, a first stage's polls are its own waits unless it has made
  that input nonblocking.
- A select on nothing but the stage's input, as in `read -t`, counts as a plain read.
- Once a stage is seen waiting for our input or output, that end is blamed for five samples, or
  until it's seen to wait for the stage. That can only be seen of a pipe.
- An input that held data at this sample or the last is only blamed if the wait for it lasts 3 ms.
- holdup's own copying is that of all the relays together, but at most three times the busiest one's.
  A wait for a processor counts, unless the relay then finds little in its pipe. Time that goes on
  less than 1 kB at once doesn't, since a relay that fell behind would take more.
- In a close call, the reader of our output counts as busy while it blocks the last stage.
- Blaming the input or the output needs Linux 5.14, and the right to read `/proc/PID/syscall` of our
  own children. Without those, their blame stays on the first or last stage.
- /proc is sampled less often than usual if that would take over 5% of the time.
- A plan has only digits, `=`, `,` and a point between digits, so `1=+2`, `1=2.` and `1=1e2` are
  malformed. A factor may have any number of places, of which nine count.
- The plan that comes unasked is added even if the same one was asked for.
- In a forecast, a stage's threads are those of all its processes, apart from any that only waits
  for a child, and the most is that of the whole run. The machine's processors are those that holdup
  may use, so `taskset` makes them fewer.
- In a forecast, nobody worked for longer than the time in question, whatever its processor time. If
  two others tie for the new length, the earlier in the pipeline gets the blame.
- holdup's own copying can make a forecast run a close call.
- A forecast run is judged even if it's shorter than 0.2 s. In the table, "no time is left" if it
  would be shown as 0.00s.
- A stage that quits early, or is cut off by one that did, hasn't failed, so the forecasts don't say
  that they cover only a part.
- `--report` may name a terminal, even one that's our own input or output. It doesn't take `-`.
- A saved report replaces the old file in one step, so its folder has to be writable. The file keeps
  its permissions. A symbolic link is followed, and other hard links keep the old contents.
- `--report` may name a pipe, such as `>(cmd)`. As in a shell, a named pipe is opened before the
  stages start, which waits for its reader.
