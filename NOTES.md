# Notes

## Open questions about the spec
None.

## Rules that must always hold
1. My output is byte for byte what the plain pipeline would have produced.
2. A stage that fails or quits early is reported, and a failure never exits with 0.
3. A pipeline that would end in my shell ends here too.
4. A stage that's only backed up behind a slower one, or starved by one, isn't blamed.
5. A stage that reads everything before it writes has its phases judged separately.
6. When the evidence is close, the report says so.
7. Profiling all afternoon takes no more memory than profiling for a few minutes.
8. The exit code is that of the last stage that failed.
9. A failure doesn't stop the other stages. Its neighbors see what they would in a shell: the end of
   their input, or SIGPIPE.
10. A feeder that easily keeps a slower stage supplied isn't blamed for that stage's slowness.
11. Two stages that are about equally slow are a close call.
12. A phase's title says what was happening during that phase.
13. Whatever the stages and the reader of my output do, a run that ends gives its report and the
    right exit code.
14. A reader that easily keeps up isn't blamed for the slowness of a stage before it.

## Other rules that a user would notice
- The first stage reads our own input, and the last writes our own output, with no relay. All the
  stages share our standard error.
- A stage gets our environment, apart from variables that begin with `STET_`. It never starts with
  SIGPIPE ignored, even if we did. Both come from the runtime.
- A stage has "quit before its input ended" if it stops reading while its joint is still open. If
  all of its input had already fitted into its 64 kB pipe, that can't be seen, and isn't reported.
- When the reader of our own output quits, the last stage dies of SIGPIPE and we exit with 141.
- We wait for every stage, as a shell does, but not for what they leave in the background. If such
  processes still use a joint, a `cat` is left to relay for them, and the report says so.
- At SIGINT, SIGTERM, SIGHUP or SIGQUIT the stages get half a second to end, then that signal, and
  five seconds later SIGKILL. We then report, and end by the same signal. That's so even while the
  stages are still being started. It goes for every process that a sample has found in a stage, even
  one in the background, or one whose parent has since ended.
- Another Ctrl-C during those five seconds brings the SIGKILL forward, and other signals are dropped.
  If a stage outlasts SIGKILL, as under sudo, a further signal ends us within ten seconds, unreported.
- A suspension of over two seconds, as by Ctrl-Z, is left out of the times.
- A run that's shorter than 0.2 s is too short to judge.
- A phase ends when a stage has been given all its input, when it first writes after that, or when
  the blame moves and stays. One that would be shorter than 0.2 s or 1% of the run joins a neighbor.
  The title is then that of the longest part.
- The table of joints has the waits as they were timed. The blame may differ from them, since a
  stage that falls behind on a trickle of data is blamed though its pipe never filled, and so is
  a slow one that computes while it reads or writes. The timeline, the phases and the table of
  stages follow the blame.
- A stage that waits for both its neighbors counts as starved if the blame is before it, and as
  backed up if it's after it.
- A feeder keeps the blame for the first batch, since its reader has nothing to work on until then.
  In the same way, a reader keeps the blame for the last batch.
- The last stage "is writing" only while it waits for the reader of our output. Otherwise, once it
  has all its input, it "is finishing".
- In a close call, the reader of our output counts as busy while it blocks the last stage.
- Blaming the input or the output needs Linux 5.14, and the right to read `/proc/PID/syscall` of our
  own children. Without those, their blame stays on the first or last stage.
- /proc is sampled about 20 times a second, or less often if that would take over 5% of the time.
