# Notes

## Open questions about the spec
1. **Should each joint get a thread of its own?** A program that splices to or from a socket holds
   its pipe's lock as it waits, and that stops our one relay thread. If the socket's peer is itself
   waiting for another joint, the run hangs where a shell's would end, which breaks rule 3:
   `holdup cat 'python3 test/remote.py fetch' cat < big-file`.
   Threads would mend that, and lift the limit of 2 GB a second, but
   the relay and its timing would have to be rewritten.
2. **Should holdup be let open any file, in order to see every early quit?** One isn't reported if
   the rest of the input fitted into the stage's 64 kB pipe, as in
   `holdup 'seq 5000' 'sleep 1; head -n 1'`. Seeing it means opening that pipe again through /proc,
   which the limits in package.stet rule out.
3. **Should a verdict be a close call wherever useful work can't be told from outside?** README.md
   lists those cases. Today each gets a plain "Bottleneck", which can name the wrong stage. The
   alternative would also hedge the verdicts on threaded compressors, which are now right.
4. **Do any stages need `STET_` variables, or SIGPIPE to stay ignored?** The runtime passes on
   neither, so the output of such a stage would differ from the plain pipeline's.

## Rules that must always hold
1. My output is byte for byte what the plain pipeline would have produced.
2. A stage that fails or quits early is reported, and a failure never exits with 0.
3. A pipeline that would end in my shell ends here too.
4. A stage that's only backed up behind a slower one, or starved by one, isn't blamed.
5. A stage that reads everything before it writes has its phases judged separately.
6. When the evidence is close, the report says so.
7. Profiling all afternoon takes no more memory than profiling for a few minutes.
8. The exit code is that of the last stage that failed.
9. A failure doesn't stop the other stages. Its neighbors see what they would in a shell: the end of
   their input, or SIGPIPE.
10. A feeder that easily keeps a slower stage supplied isn't blamed for that stage's slowness.
11. Two stages that are about equally slow are a close call.
12. A phase's title says what was happening during that phase.
13. Whatever the stages and the reader of my output do, a run that ends gives its report and the
    right exit code.
14. A reader that easily keeps up isn't blamed for the slowness of a stage before it.
15. Time is only left out of the report if the run really was suspended.

## Other rules that a user would notice
- The first stage reads our own input, and the last writes our own output, with no relay. All the
  stages share our standard error.
- A stage has "quit before its input ended" if it stops reading while its joint is still open.
- When the reader of our own output quits, the last stage dies of SIGPIPE and we exit with 141.
- We wait for every stage, as a shell does, but not for what they leave in the background. If such
  processes still use a joint, a `cat` is left to relay for them, and the report says so.
- At SIGINT, SIGTERM, SIGHUP or SIGQUIT the stages get half a second to end, then that signal, and
  five seconds later SIGKILL. We then report, and end by the same signal. That's so even while the
  stages are still being started. It goes for every process that a sample has found in a stage, even
  one in the background, or one whose parent has since ended.
- Another Ctrl-C in those five seconds brings the SIGKILL forward, and other signals are dropped. If
  a stage outlasts SIGKILL, as under sudo, a further signal ends us in ten seconds, with no report.
- A suspension of over two seconds, as by Ctrl-Z, is left out of the times. It's known by its
  SIGCONT. A freeze sends none, so that's only left out if it comes while we wait between samples.
- A run that's shorter than 0.2 s is too short to judge.
- A phase ends when a stage has been given all its input, when it first writes after that, or when
  the blame moves and stays. One that would be shorter than 0.2 s or 1% of the run joins a neighbor.
  The title is then that of the longest part.
- The table of joints has the waits as they were timed. The blame may differ from them, since a
  stage that falls behind on a trickle of data is blamed though its pipe never filled, and so is
  a slow one that computes while it reads or writes. The timeline, the phases and the table of
  stages follow the blame.
- A stage that waits for both its neighbors counts as starved if the blame is before it, and as
  backed up if it's after it.
- A feeder keeps the blame for the first batch, since its reader has nothing to work on until then.
  In the same way, a reader keeps the blame for the last batch.
- The last stage "is writing" only while it waits for the reader of our output. Otherwise, once it
  has all its input, it "is finishing".
- Whoever holds a pipe's lock is blamed for the wait. While the relay waits for one, every joint
  counts as waiting for that stage.
- A stage that's blocked in splice, tee or sendfile waits for just one of its two streams. If that's
  a server, the wait is the stage's own. If it's the lock of our input or output, it's that end's.
  But a lone stage that splices our input straight to our output may keep the blame for their locks,
  since /proc doesn't always say which one it's waiting for.
- Once a stage is seen waiting for our input or output, that end is blamed for five samples, or
  until it's seen to wait for the stage. That can only be seen of a pipe.
- The relay's wait for a processor counts as copying, unless it then finds little in the pipes.
- In a close call, the reader of our output counts as busy while it blocks the last stage.
- Blaming the input or the output needs Linux 5.14, and the right to read `/proc/PID/syscall` of our
  own children. Without those, their blame stays on the first or last stage.
- /proc is sampled about 20 times a second, or less often if that would take over 5% of the time.
